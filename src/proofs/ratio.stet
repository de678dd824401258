// How a product of ratios moves with its costs.
part of ratio

pub spec fn are_no_less(costs: [Int], best_costs: [Int]) -> Bool {
  costs.size == best_costs.size
    and every at, best_cost in best_costs { 0 <= best_cost <= costs[at] }
}

pub proof fn product_grows_with_costs(costs: [Int], best_costs: [Int]) {
  require are_no_less(costs, best_costs)
  claim 0 < product_of(best_costs) <= product_of(costs)
  claim if costs != best_costs { product_of(best_costs) < product_of(costs) }

  if costs.size > 0 {
    last = costs.size - 1
    product_grows_with_costs(costs[..last], best_costs[..last])
  }
}

proof fn power_grows(low: Int, high: Int, n: Int) {
  require 0 < low < high, n > 0
  claim power(low, n) < power(high, n)

  if n > 1 { power_grows(low, high, n - 1) }
}

proof fn mean_is_above_999(costs: [Int], best_costs: [Int]) {
  require are_no_less(costs, best_costs), costs.size > 0
  claim not is_mean_at_most(costs, best_costs, 999)

  product_grows_with_costs(costs, best_costs)
  power_grows(999, 1000, costs.size)
}

proof fn only_best_costs_reach_1000(costs: [Int], best_costs: [Int]) {
  require are_no_less(costs, best_costs)
  claim is_mean_at_most(costs, best_costs, 1000) == (costs == best_costs)

  product_grows_with_costs(costs, best_costs)
}

pub proof fn product_is_positive(costs: [Int]) {
  require every cost in costs { cost >= 0 }
  claim product_of(costs) > 0
}

pub proof fn mean_is_least(costs: [Int], best_costs: [Int], mean: Int, shown: Int) {
  require product_of(best_costs) > 0
  claim if is_mean(costs, best_costs, mean)
      and shown > 0
      and is_mean_at_most(costs, best_costs, shown) {
    mean <= shown
  }

  if 0 < shown < mean - 1 and costs.size > 0 { power_grows(shown, mean - 1, costs.size) }
}

pub proof fn changing_one_cost(costs: [Int], at: Int, cost: Int) {
  require 0 <= at < costs.size
  claim product_of(costs.with_item_at(at, cost)) * (costs[at] + 1) == product_of(costs) * (cost + 1)

  last = costs.size - 1
  if at < last { changing_one_cost(costs[..last], at, cost) }
}
