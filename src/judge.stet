// Prices the plan that a query's estimates choose, and finds the correction that would have helped
// most.
import ./graph { completes, Graph, Order, TableSet }
import ./planner { cheapest_order, cost_from, Counts }

// The true cost of the plan that the estimates choose.
pub fn true_cost(graph: Graph, truth: Counts, estimates: Counts) -> Int {
  claim never panics
  claim terminates
  claim result == cost_from(truth, 0, cheapest_order(graph, estimates))

  planner.cost(truth, cheapest_order(graph, estimates))
}

pub proof fn perfect_estimates_cost_the_least(graph: Graph, truth: Counts, order: Order) {
  require completes(graph, 0, order)
  claim true_cost(graph, truth, truth) <= cost_from(truth, 0, order)
}

pub proof fn nothing_beats_perfect_estimates(graph: Graph, truth: Counts, estimates: Counts) {
  claim true_cost(graph, truth, truth) <= true_cost(graph, truth, estimates)
}

// The estimates, with the one for `step` replaced by its true count.
pub fn corrected(truth: Counts, estimates: Counts, step: TableSet) -> Counts {
  claim every set: TableSet {
    result[set] == if set == step { truth[set] } else { estimates[set] }
  }

  var counts = estimates
  counts[step] = truth[step]
  counts
}

pub fn true_cost_after(graph: Graph, truth: Counts, estimates: Counts, step: TableSet) -> Int {
  true_cost(graph, truth, corrected(truth, estimates, step))
}

// `cost` is what the query would have cost with this step corrected.
pub data Correction { step: TableSet, cost: Int }

// Of corrections that help equally, this returns the one for the earliest step. It returns none if
// no single correction lowers the true cost, which can happen even when the plan isn't the best.
pub fn best_correction(graph: Graph, truth: Counts, estimates: Counts) -> Correction? {
  claim if result is some(best) {
    graph.steps().has(best.step)
      and best.cost == true_cost_after(graph, truth, estimates, best.step)
      and best.cost < true_cost(graph, truth, estimates)
  }

  claim if result is some(best) { best.cost >= true_cost(graph, truth, truth) }

  // This is about every set of tables, so that it doesn't rest on which of them `steps` lists.
  claim every set: TableSet {
    (result?.cost else true_cost(graph, truth, estimates))
      <= true_cost_after(graph, truth, estimates, set)
  }

  claim if result is some(best) and graph.steps().find(best.step) is some(chosen) {
    every earlier in graph.steps()[..chosen] {
      best.cost < true_cost_after(graph, truth, estimates, earlier)
    }
  }

  var best: Correction? = none, lowest = true_cost(graph, truth, estimates)
  steps = graph.steps()
  for at, step in steps {
    invariant lowest == (best?.cost else true_cost(graph, truth, estimates))
    invariant every i in 0..at { lowest <= true_cost_after(graph, truth, estimates, steps[i]) }

    cost = true_cost_after(graph, truth, estimates, step)
    if cost < lowest { (best, lowest) = (Correction { step, cost }, cost) }
  }

  prove every set: TableSet {
    if not steps.has(set) {
      true_cost_after(graph, truth, estimates, set) == true_cost(graph, truth, estimates)
    }
  } by {
    planner.only_steps_matter(graph, estimates, corrected(truth, estimates, set))
  }

  best
}
