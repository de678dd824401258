import ./model { counts_of, Dice, Sketch, Sparse }

fn chain() -> Graph {
  graph.connect(3, [(0, 1), (1, 2)]) else panic("it's connected")
}

test "the smaller join goes first" {
  counts = counts_of([(0b011, 50), (0b110, 7), (0b111, 100)])
  expect cheapest_order(chain(), counts) == [1, 2, 0]
  expect cost(counts, [1, 2, 0]) == 107 and cost(counts, [0, 1, 2]) == 150
}

test "a tie goes to the tables that are listed first" {
  expect cheapest_order(chain(), [5; 256]) == [0, 1, 2]
}

test "a cheap first join isn't taken if it leads to a costly one" {
  line = graph.connect(4, [(0, 1), (1, 2), (2, 3)]) else panic("it's connected")
  counts = counts_of([(0b0011, 1), (0b0110, 9), (0b1100, 8), (0b0111, 99), (0b1110, 2)])
  expect cheapest_order(line, counts) == [2, 3, 1, 0]
}

test "eight tables may have the largest counts" {
  star = graph.connect(8, List.filled_by(7, leaf => (leaf, 7))) else panic("it's connected")
  counts: Counts = [1_000_000_000_000; 256]
  order = cheapest_order(star, counts)
  expect order == [0, 7, 1, 2, 3, 4, 5, 6] and cost(counts, order) == 7_000_000_000_000
}

test "it agrees with trying every order" (sketch: Sketch, dice: Dice) {
  counts = dice.counts()
  order = cheapest_order(sketch.graph(), counts)
  expect order == model.plan(sketch.orders(), counts)
  expect cost(counts, order) == model.cost(counts, order)
}

test "it agrees with trying every order of a large query" (sparse: Sparse, dice: Dice) {
  counts = dice.counts()
  expect cheapest_order(sparse.graph(), counts) == model.plan(sparse.orders(), counts)
}
