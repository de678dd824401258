// Tells a team how each of its queries was planned and priced, and what would have helped.
part proofs/report

import json { Json }
import ./graph { TableSet }
import ./judge
import ./planner { cheapest_order, cost, cost_from, Counts }
import ./query { Name, Query }
import ./ranking { measure_of, Scoring, total_of }
import ./ratio

// `order` and `true_cost` are those of the plan that the corrected estimates would have chosen.
pub data Advice {
  step: Text,
  estimate: Int,
  true_count: Int,
  order: List<Name>,
  true_cost: Int,
  saving: Int,
}

pub data QueryReport {
  name: Text,
  order: List<Name>,
  estimated_cost: Int,
  true_cost: Int,
  best_cost: Int,
  ratio: Int,
  correction: Advice?,
}

pub QueryReport is Json { writes_null = true }

// Whether the advice names this step, its two counts, and the plan that correcting it leads to.
pub spec fn Advice.corrects(
  self,
  query: Query,
  truth: Counts,
  estimates: Counts,
  step: TableSet,
) -> Bool {
  plan = cheapest_order(query.graph, judge.corrected(truth, estimates, step))
  @step == query.step_name(step)
    and @estimate == estimates[step]
    and @true_count == truth[step]
    and query.spells(@order, plan)
    and @true_cost == cost_from(truth, 0, plan)
    and @saving == judge.true_cost(query.graph, truth, estimates) - @true_cost
}

pub fn report_on(query: Query, truth: Counts, estimates: Counts) -> QueryReport {
  spec plan = cheapest_order(query.graph, estimates)
  claim result.name == query.name and query.spells(result.order, plan)
  claim result.estimated_cost == cost_from(estimates, 0, plan)
  claim result.true_cost == cost_from(truth, 0, plan)
  claim result.best_cost == judge.true_cost(query.graph, truth, truth)
  claim ratio.is_ratio(result.true_cost, result.best_cost, result.ratio)
  claim match (result.correction, judge.best_correction(query.graph, truth, estimates)) {
    (some(advice), some(best)) => advice.corrects(query, truth, estimates, best.step)
    (none, none) => true
    else => false
  }

  // No correction would have saved more than the one that's shown, or anything if none is.
  claim every set: TableSet {
    result.true_cost - judge.true_cost_after(query.graph, truth, estimates, set)
      <= (result.correction?.saving else 0)
  }

  claim result.true_cost >= result.best_cost

  // Following the advice never makes things worse, and it never promises more than is possible.
  claim if result.correction is some(advice) {
    0 < advice.saving <= result.true_cost - result.best_cost
  }

  order = cheapest_order(query.graph, estimates)
  true_cost = judge.true_cost(query.graph, truth, estimates)
  best_cost = judge.true_cost(query.graph, truth, truth)
  var correction: Advice? = none
  if judge.best_correction(query.graph, truth, estimates) is some(best) {
    corrected = judge.corrected(truth, estimates, best.step)
    correction = Advice {
      step: query.step_name(best.step),
      estimate: estimates[best.step],
      true_count: truth[best.step],
      order: query.name_order(cheapest_order(query.graph, corrected)),
      true_cost: best.cost,
      saving: true_cost - best.cost,
    }
  }

  QueryReport {
    name: query.name,
    order: query.name_order(order),
    estimated_cost: cost(estimates, order),
    true_cost,
    best_cost,
    ratio: ratio.thousandths(true_cost, best_cost),
    correction,
  }
}

pub fn reports_on(queries: [Query], truth: [Counts], estimates: [Counts]) -> List<QueryReport> {
  require truth.size == queries.size and estimates.size == queries.size
  claim result.size == queries.size
    and every at, query in queries { result[at] == report_on(query, truth[at], estimates[at]) }

  claim result.sum(it => it.true_cost) == total_of(queries, truth, estimates)
  claim result.sum(it => it.best_cost) == total_of(queries, truth, truth)

  var reports = List<QueryReport>()
  for at, query in queries {
    invariant reports.size == at
    invariant every i in 0..at { reports[i] == report_on(queries[i], truth[i], estimates[i]) }
    invariant reports.sum(it => it.true_cost)
      == range_list(0, at).sum(i => judge.true_cost(queries[i].graph, truth[i], estimates[i]))
    invariant reports.sum(it => it.best_cost)
      == range_list(0, at).sum(i => judge.true_cost(queries[i].graph, truth[i], truth[i]))

    reports.push(report_on(query, truth[at], estimates[at]))
  }

  reports
}

fn QueryReport.corrected_cost(self) -> Int { @correction?.true_cost else @true_cost }

// Whether correcting this query would improve a team's result more than correcting the other.
fn QueryReport.gains_more_than(self, other: QueryReport, scoring: Scoring) -> Bool {
  match scoring {
    :sum => @true_cost - @corrected_cost() > other.true_cost - other.corrected_cost()
    // The two fractions are cross-multiplied, so that nothing is rounded.
    :ratio => (i128(@true_cost) + 1) * (i128(other.corrected_cost()) + 1)
      > (i128(other.true_cost) + 1) * (i128(@corrected_cost()) + 1)
  }
}

// What the team would be ranked by if it had made the correction for the query at `fixed`.
pub spec fn measure_after(scoring: Scoring, reports: [QueryReport], fixed: Int) -> Int {
  corrected_cost = reports.get(fixed)?.corrected_cost() else 0
  measure_of(scoring, reports.map(it => it.true_cost).with_item_at(fixed, corrected_cost))
}

// Whether no other query's correction leads to a better result, and no earlier one's to as good a
// one.
pub spec fn is_first_to_fix(scoring: Scoring, reports: [QueryReport], chosen: Int) -> Bool {
  reports.get(chosen)?.correction is not none and every at, report in reports {
    if report.correction is not none {
      (after_chosen, after_this) =
        (measure_after(scoring, reports, chosen), measure_after(scoring, reports, at))
      if at < chosen { after_chosen < after_this } else { after_chosen <= after_this }
    }
  }
}

// Returns the position of the query whose correction would improve the team's result most.
pub fn first_to_fix(scoring: Scoring, reports: [QueryReport]) -> Int? {
  proved require every report in reports { 0 <= report.corrected_cost() <= report.true_cost }
  claim match result {
    some(chosen) => is_first_to_fix(scoring, reports, chosen)
    none => every report in reports { report.correction is none }
  }

  var chosen: Int? = none
  for at, report in reports {
    invariant match chosen {
      some(best) => is_best_before(scoring, reports, best, at)
      none => every i in 0..at { reports[i].correction is none }
    }

    if report.correction is none { continue }
    proof gaining_more_ends_better(scoring, reports, at, chosen else at)
    if chosen is some(earlier) and not report.gains_more_than(reports[earlier], scoring) {
      continue
    }

    chosen = at
  }

  chosen
}

pub fn name_to_fix(scoring: Scoring, reports: [QueryReport]) -> Text? {
  proved require every report in reports { 0 <= report.corrected_cost() <= report.true_cost }
  claim match result {
    some(name) => any at, report in reports {
      report.name == name and is_first_to_fix(scoring, reports, at)
    }
    none => every report in reports { report.correction is none }
  }

  first_to_fix(scoring, reports).map(at => reports[at].name)
}
