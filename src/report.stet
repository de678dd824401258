// Tells a team how each of its queries was planned and priced, and what would have helped.
import json { Json }
import ./judge
import ./planner { cheapest_order, cost, Counts }
import ./query { Name, Query }

// `order` and `true_cost` are those of the plan that the corrected estimates would have chosen.
pub data Advice {
  step: Text,
  estimate: Int,
  true_count: Int,
  order: List<Name>,
  true_cost: Int,
  saving: Int,
}

pub data QueryReport {
  name: Text,
  order: List<Name>,
  estimated_cost: Int,
  true_cost: Int,
  best_cost: Int,
  correction: Advice?,
}

pub QueryReport is Json { writes_null = true }

pub fn report_on(query: Query, truth: Counts, estimates: Counts) -> QueryReport {
  claim result.true_cost >= result.best_cost

  // Following the advice never makes things worse, and it never promises more than is possible.
  claim if result.correction is some(advice) {
    0 < advice.saving <= result.true_cost - result.best_cost
  }

  order = cheapest_order(query.graph, estimates)
  true_cost = judge.score(query.graph, truth, estimates)
  var correction: Advice? = none
  if judge.best_correction(query.graph, truth, estimates) is some(best) {
    corrected = judge.corrected(truth, estimates, best.step)
    correction = Advice {
      step: query.step_name(best.step),
      estimate: estimates[best.step],
      true_count: truth[best.step],
      order: query.name_order(cheapest_order(query.graph, corrected)),
      true_cost: best.cost,
      saving: true_cost - best.cost,
    }
  }

  QueryReport {
    name: query.name,
    order: query.name_order(order),
    estimated_cost: cost(estimates, order),
    true_cost,
    best_cost: judge.score(query.graph, truth, truth),
    correction,
  }
}
