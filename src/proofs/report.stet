// Why comparing two corrections by themselves tells which leaves the whole result better.
part of report

spec fn is_best_before(scoring: Scoring, reports: [QueryReport], chosen: Int, end: Int) -> Bool {
  0 <= chosen < end <= reports.size
    and reports[chosen].correction is not none
    and every at in 0..end {
      if reports[at].correction is not none {
        (after_chosen, after_this) =
          (measure_after(scoring, reports, chosen), measure_after(scoring, reports, at))
        if at < chosen { after_chosen < after_this } else { after_chosen <= after_this }
      }
    }
}

proof fn gaining_more_ends_better(scoring: Scoring, reports: [QueryReport], one: Int, other: Int) {
  require 0 <= one < reports.size, 0 <= other < reports.size
  require every report in reports { 0 <= report.corrected_cost() <= report.true_cost }
  claim reports[one].gains_more_than(reports[other], scoring)
    == (measure_after(scoring, reports, one) < measure_after(scoring, reports, other))

  costs = reports.map(it => it.true_cost)
  if scoring is :ratio {
    ratio.product_is_positive(costs)

    // Each correction divides the whole product by what it divides its own ratio by.
    ratio.changing_one_cost(costs, one, reports[one].corrected_cost())

    // The same goes for the other query.
    ratio.changing_one_cost(costs, other, reports[other].corrected_cost())
    cross_multiplying(
      ratio.product_of(costs),
      measure_after(scoring, reports, one),
      reports[one].true_cost + 1,
      reports[one].corrected_cost() + 1,
      measure_after(scoring, reports, other),
      reports[other].true_cost + 1,
      reports[other].corrected_cost() + 1,
    )
  }
}

// x is `whole` divided by a / b, and y is `whole` divided by c / d.
proof fn cross_multiplying(whole: Int, x: Int, a: Int, b: Int, y: Int, c: Int, d: Int) {
  require whole > 0, a > 0, c > 0, x * a == whole * b, y * c == whole * d
  claim (a * d > c * b) == (x < y)
}
