// Scores a query's estimates, and finds the correction that would have helped them most.
import ./graph { completes, Graph, Order, TableSet }
import ./planner { cheapest_order, cost_from, Counts }

// The true cost of the plan that the estimates choose.
pub fn score(graph: Graph, truth: Counts, estimates: Counts) -> Int {
  claim never panics
  claim terminates
  claim result == cost_from(truth, 0, cheapest_order(graph, estimates))

  planner.cost(truth, cheapest_order(graph, estimates))
}

pub proof fn perfect_estimates_score_the_best_possible(graph: Graph, truth: Counts, order: Order) {
  require completes(graph, 0, order)
  claim score(graph, truth, truth) <= cost_from(truth, 0, order)
}

pub proof fn nothing_beats_perfect_estimates(graph: Graph, truth: Counts, estimates: Counts) {
  claim score(graph, truth, truth) <= score(graph, truth, estimates)
}

// The estimates, with the one for `step` replaced by its true count.
pub fn corrected(truth: Counts, estimates: Counts, step: TableSet) -> Counts {
  claim every set: TableSet {
    result[set] == if set == step { truth[set] } else { estimates[set] }
  }

  var counts = estimates
  counts[step] = truth[step]
  counts
}

pub fn score_after(graph: Graph, truth: Counts, estimates: Counts, step: TableSet) -> Int {
  score(graph, truth, corrected(truth, estimates, step))
}

// `cost` is what the query would have scored with this step corrected.
pub data Correction { step: TableSet, cost: Int }

// Of corrections that help equally, this returns the one for the earliest step. It returns none if
// no single correction lowers the score, which can happen even when the plan isn't the best.
pub fn best_correction(graph: Graph, truth: Counts, estimates: Counts) -> Correction? {
  claim if result is some(best) {
    graph.steps().has(best.step)
      and best.cost == score_after(graph, truth, estimates, best.step)
      and best.cost < score(graph, truth, estimates)
  }

  claim if result is some(best) { best.cost >= score(graph, truth, truth) }

  // This is about every set of tables, so that it doesn't rest on which of them `steps` lists.
  claim every set: TableSet {
    (result?.cost else score(graph, truth, estimates)) <= score_after(graph, truth, estimates, set)
  }

  claim if result is some(best) and graph.steps().find(best.step) is some(chosen) {
    every earlier in graph.steps()[..chosen] {
      best.cost < score_after(graph, truth, estimates, earlier)
    }
  }

  var best: Correction? = none, lowest = score(graph, truth, estimates)
  steps = graph.steps()
  for at, step in steps {
    invariant lowest == (best?.cost else score(graph, truth, estimates))
    invariant every i in 0..at { lowest <= score_after(graph, truth, estimates, steps[i]) }

    cost = score_after(graph, truth, estimates, step)
    if cost < lowest { (best, lowest) = (Correction { step, cost }, cost) }
  }

  prove every set: TableSet {
    if not steps.has(set) {
      score_after(graph, truth, estimates, set) == score(graph, truth, estimates)
    }
  } by {
    planner.only_steps_matter(graph, estimates, corrected(truth, estimates, set))
  }

  best
}
