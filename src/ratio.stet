// Compares a plan's true cost with the best plan's, as (cost + 1) / (best cost + 1). The 1 is added
// so that a cost of 0 needs no exception.
part proofs/ratio

import big { Integer, power }

// A ratio is shown in thousandths, so this is what a best plan shows.
pub const perfect = 1000

// Whether `shown` is the ratio in thousandths, rounded up.
pub spec fn is_ratio(cost: Int, best_cost: Int, shown: Int) -> Bool {
  (shown - 1) * (best_cost + 1) < 1000 * (cost + 1) <= shown * (best_cost + 1)
}

pub fn thousandths(cost: Int, best_cost: Int) -> Int {
  require 0 <= best_cost <= cost
  claim is_ratio(cost, best_cost, result)

  // No plan looks better than a best one, and no other plan looks as good.
  claim result >= 1000 and (result == 1000) == (cost == best_cost)

  (perfect * (cost + 1)).ceil_div(best_cost + 1)
}

// Every cost plus 1, multiplied together. So a team's ratios multiply to this for its own costs,
// over this for the best costs.
pub spec fn product_of(costs: [Int]) -> Int {
  last = costs.last() else return 1
  product_of(costs[..costs.size - 1]) * (last + 1)
}

// It can take over 2,000 bits, and a float would make ties of products that differ.
pub fn product(costs: [Int]) -> Integer {
  claim result.value() == product_of(costs)

  var so_far = Integer.from_int(1)
  for cost in costs { so_far = so_far.mul_int(cost + 1) }

  so_far
}

// Whether the ratios multiply to no more than they would if each were `shown` thousandths.
pub spec fn is_mean_at_most(costs: [Int], best_costs: [Int], shown: Int) -> Bool {
  power(1000, costs.size) * product_of(costs) <= power(shown, costs.size) * product_of(best_costs)
}

// Whether `shown` is the geometric mean of the ratios in thousandths, rounded up.
pub spec fn is_mean(costs: [Int], best_costs: [Int], shown: Int) -> Bool {
  shown > 0
    and is_mean_at_most(costs, best_costs, shown)
    and not is_mean_at_most(costs, best_costs, shown - 1)
}

// This searches among whole numbers, since a root taken in floats could round either way.
pub fn mean(costs: [Int], best_costs: [Int]) -> Int {
  require costs.size == best_costs.size > 0
  require every at, best_cost in best_costs { 0 <= best_cost <= costs[at] }
  claim is_mean(costs, best_costs, result)

  // No entry looks better than perfect estimates, and one with a worse plan never looks as good.
  claim result >= 1000 and (result == 1000) == (costs == best_costs)

  count = costs.size
  (top, bottom) = (Integer.from_int(perfect).pow(count).mul(product(costs)), product(best_costs))
  proof mean_is_above_999(costs, best_costs)
  proof only_best_costs_reach_1000(costs, best_costs)
  var too_low = perfect - 1, enough = perfect
  while not is_root_at_most(top, bottom, count, enough) {
    invariant 999 <= too_low < enough and not is_mean_at_most(costs, best_costs, too_low)
    invariant enough == 1000 or costs != best_costs

    (too_low, enough) = (enough, 2 * enough)
  }

  while enough - too_low > 1 {
    invariant 999 <= too_low < enough and not is_mean_at_most(costs, best_costs, too_low)

    // So the mean is always above `too_low`, and at most `enough`.
    invariant is_mean_at_most(costs, best_costs, enough)

    middle = (too_low + enough) / 2
    if is_root_at_most(top, bottom, count, middle) { enough = middle } else { too_low = middle }
  }

  enough
}

fn is_root_at_most(top: Integer, bottom: Integer, degree: Size, limit: Int) -> Bool {
  top.compare(Integer.from_int(limit).pow(degree).mul(bottom)) <= 0
}
