import ./model

// The most that a plan can cost: seven joins of 10^12 rows.
const dearest = 7_000_000_000_000

test "a ratio is rounded up, so only a best plan shows 1000" {
  expect thousandths(5090, 790) == 6437
  expect thousandths(0, 0) == 1000 and thousandths(dearest, dearest) == 1000
  expect thousandths(dearest, dearest - 1) == 1001
}

test "a ratio that's a whole number of thousandths isn't rounded" {
  expect thousandths(2, 1) == 1500
  expect thousandths(dearest, 0) == 7_000_000_000_001_000
}

test "a mean is of the exact ratios, and is rounded up once" {
  expect mean([5090, 1_000_000], [790, 1_000_000]) == 2537
  expect mean([0, 7, 0], [0, 0, 0]) == 2000

  // 4/3 and 3 would show as 1334 and 3000, whose mean is over 2000.
  expect mean([3, 2], [2, 0]) == 2000
}

test "the smallest difference among the most and dearest queries still shows" {
  (free, dear) = (List.filled(50, 0), List.filled(50, dearest))
  nearly = dear[1..] + [dearest - 1]
  expect mean(dear, dear) == 1000 and mean(free, free) == 1000
  expect mean(dear, nearly) == 1001
  expect mean(dear, free) == 7_000_000_000_001_000
  expect mean(nearly, free) == 7_000_000_000_000_980
}

type Cost = Int where 0 <= it <= dearest
type CostPairs = List<(Cost, Cost)> where 1 <= it.size <= 50

test "the mean agrees with the model, and lies among the ratios" (pairs: CostPairs) {
  costs = pairs.map(((one, other)) => Int(max(one, other)))
  best_costs = pairs.map(((one, other)) => Int(min(one, other)))
  ratios = List.filled_by(pairs.size, at => model.ratio(costs[at], best_costs[at]))
  shown = mean(costs, best_costs)
  expect shown == model.mean(ratios)
  expect ratios.any(it => it.thousandths() <= shown) and ratios.any(it => it.thousandths() >= shown)
}
