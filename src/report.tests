// A query that cost `before`, with a correction if `after` is less.
fn costing(before: Int, after: Int) -> QueryReport {
  advice = Advice {
    step: "",
    estimate: 0,
    true_count: 0,
    order: [],
    true_cost: after,
    saving: before - after,
  }

  QueryReport {
    name: "",
    order: [],
    estimated_cost: 0,
    true_cost: before,
    best_cost: 0,
    ratio: ratio.thousandths(before, 0),
    correction: if after < before { advice } else { none },
  }
}

test "there's nothing to fix first if no query has a correction, however bad its plan" {
  expect first_to_fix(each(Scoring.all), [costing(0, 0), costing(900, 900)]) is none
}

test "a sum contest goes by what a correction saves, and a ratio contest by what it divides by" {
  reports = [costing(9000, 9000), costing(5000, 4000), costing(9, 0)]
  expect first_to_fix(:sum, reports) == 1 and first_to_fix(:ratio, reports) == 2
}

test "of corrections that help equally, the earliest query's comes first" {
  expect first_to_fix(:sum, [costing(1, 0), costing(50, 45), costing(5, 0)]) == 1
  expect first_to_fix(:ratio, [costing(9, 8), costing(3, 1), costing(99, 49)]) == 1
}

test "the smallest difference between two corrections decides" {
  dearest = 7_000_000_000_000
  reports = [costing(dearest, dearest - 1), costing(dearest - 1, dearest - 2)]
  expect first_to_fix(:ratio, reports) == 1 and first_to_fix(:sum, reports) == 0
}
