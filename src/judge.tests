import ./model { counts_of, Dice, Sketch }

fn chain() -> Graph {
  graph.connect(3, [(0, 1), (1, 2)]) else panic("it's connected")
}

// Counts for a chain of three tables, by its two first joins.
fn counts(left: planner.Rows, right: planner.Rows) -> Counts {
  counts_of([(0b011, left), (0b110, right), (0b111, 100)])
}

test "wrong estimates cost nothing if they choose the right plan" {
  expect true_cost(chain(), counts(50, 7), counts(9000, 8000)) == 107
  expect best_correction(chain(), counts(50, 7), counts(9000, 8000)) is none
}

test "a plan is priced by the truth, however cheap it looked" {
  expect true_cost(chain(), counts(50, 7), [0; 256]) == 150
}

test "the correction is the one that mends the plan, and not the largest error" {
  // The estimate for all three tables is the furthest off, but every plan ends with that step.
  estimates = counts_of([(0b011, 40), (0b110, 60), (0b111, 9_000_000)])
  expect best_correction(chain(), counts(50, 7), estimates) == Correction { step: 0b110, cost: 107 }
}

test "a plan that needs two corrections gets none" {
  expect true_cost(chain(), counts(50, 7), counts(5, 6000)) == 150
  expect best_correction(chain(), counts(50, 7), counts(5, 6000)) is none
}

test "of two corrections that help equally, the earlier step is chosen" {
  expect best_correction(chain(), counts(50, 7), counts(20, 30))
    == Correction { step: 0b011, cost: 107 }
}

test "a correction that would make the plan worse isn't offered" {
  expect best_correction(chain(), counts(50, 7), counts(2, 1)) is none
}

test "it agrees with trying every correction on every order" (
  sketch: Sketch,
  true_dice: Dice,
  guessed_dice: Dice,
) {
  (graph, truth, estimates) = (sketch.graph(), true_dice.counts(), guessed_dice.counts())
  orders = sketch.orders()
  cost = model.true_cost(orders, truth, estimates)
  expect true_cost(graph, truth, estimates) == cost

  tries = graph.steps().map(step => {
    var mended = copy estimates
    mended[step] = truth[step]
    Correction { step, cost: model.true_cost(orders, truth, mended) }
  })

  helpful = tries.filter(each => each.cost < cost).sorted_by(each => each.cost)
  expect best_correction(graph, truth, estimates) == helpful.first()
}
