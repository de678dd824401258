// Ranks the teams by their queries' true costs: by the sum of those, or in a ratio contest by the
// mean of their ratios. Only that mean is called a score.
import big { Integer }
import json { Json }
import ./judge
import ./planner { Counts }
import ./query { Query }
import ./ratio

// Whether a contest goes by the sum of a team's costs, or by the geometric mean of its ratios.
pub type Scoring = sum | ratio

// The sum of the queries' true costs, or -1 if a list has the wrong size.
pub spec fn total_of(queries: [Query], truth: [Counts], estimates: [Counts]) -> Int {
  if truth.size != queries.size or estimates.size != queries.size { return -1 }
  range_list(0, queries.size).sum(i => judge.true_cost(queries[i].graph, truth[i], estimates[i]))
}

// Each query's true cost, or nothing if a list has the wrong size.
pub spec fn costs_of(queries: [Query], truth: [Counts], estimates: [Counts]) -> [Int] {
  if truth.size != queries.size or estimates.size != queries.size { return [] }
  range_list(0, queries.size).map(i => judge.true_cost(queries[i].graph, truth[i], estimates[i]))
}

pub fn true_costs(queries: [Query], truth: [Counts], estimates: [Counts]) -> List<Int> {
  require truth.size == queries.size and estimates.size == queries.size
  claim result == costs_of(queries, truth, estimates)
  claim result.sum() == total_of(queries, truth, estimates)

  // No entry beats perfect estimates over a whole contest either.
  claim result.sum() >= total_of(queries, truth, truth)

  var costs = List<Int>()
  for at, query in queries {
    invariant costs
      == range_list(0, at).map(i => judge.true_cost(queries[i].graph, truth[i], estimates[i]))
    invariant costs.sum()
      >= range_list(0, at).sum(i => judge.true_cost(queries[i].graph, truth[i], truth[i]))

    proof judge.nothing_beats_perfect_estimates(query.graph, truth[at], estimates[at])
    costs.push(judge.true_cost(query.graph, truth[at], estimates[at]))
  }

  costs
}

// What a team is ranked by, lowest first. Every team's ratios have the same best costs below the
// line, so their means are in the order of what's above it.
pub spec fn measure_of(scoring: Scoring, costs: [Int]) -> Int {
  match scoring {
    :sum => costs.sum()
    :ratio => ratio.product_of(costs)
  }
}

pub proof fn nothing_ranks_above_perfect_estimates(
  scoring: Scoring,
  queries: [Query],
  truth: [Counts],
  estimates: [Counts],
) {
  require truth.size == queries.size and estimates.size == queries.size
  claim measure_of(scoring, costs_of(queries, truth, truth))
    <= measure_of(scoring, costs_of(queries, truth, estimates))

  (costs, best_costs) = (costs_of(queries, truth, estimates), costs_of(queries, truth, truth))

  // No query costs less than its best, and neither measure falls as a cost grows.
  prove every at, query in queries { 0 <= best_costs[at] <= costs[at] } by {
    judge.nothing_beats_perfect_estimates(query.graph, truth[at], estimates[at])
  }

  ratio.product_grows_with_costs(costs, best_costs)
}

// `score` is only for showing, since it's rounded. A sum contest has none.
pub data Total { team: Text, cost: Int, score: Int?, measure: Integer }

pub spec fn is_score(scoring: Scoring, costs: [Int], best_costs: [Int], shown: Int?) -> Bool {
  match scoring {
    :sum => shown is none
    :ratio => shown is some(mean)
      and ratio.is_mean(costs, best_costs, mean)
      and mean >= 1000
      and (mean == 1000) == (costs == best_costs)
  }
}

pub proof fn only_one_score(
  scoring: Scoring,
  queries: [Query],
  truth: [Counts],
  estimates: [Counts],
) {
  spec costs = costs_of(queries, truth, estimates)
  spec best_costs = costs_of(queries, truth, truth)
  claim every one: Int? {
    every other: Int? {
      if is_score(scoring, costs, best_costs, one) and is_score(scoring, costs, best_costs, other) {
        one == other
      }
    }
  } by {
    ratio.product_is_positive(best_costs)
    if one is some(a) and other is some(b) {
      ratio.mean_is_least(costs, best_costs, a, b)
      ratio.mean_is_least(costs, best_costs, b, a)
    }
  }
}

pub spec fn Total.is_of(self, scoring: Scoring, costs: [Int], best_costs: [Int]) -> Bool {
  @cost == costs.sum()
    and @measure.value() == measure_of(scoring, costs)
    and is_score(scoring, costs, best_costs, @score)
}

pub fn shown_score(scoring: Scoring, costs: [Int], best_costs: [Int]) -> Int? {
  claim is_score(scoring, costs, best_costs, result)

  match scoring {
    :sum => none
    :ratio => ratio.mean(costs, best_costs)
  }
}

pub fn total_for(team: Str, scoring: Scoring, costs: [Int], best_costs: [Int]) -> Total {
  claim result.team == team and result.is_of(scoring, costs, best_costs)

  cost = costs.sum()
  measure = match scoring {
    :sum => Integer.from_int(cost)
    :ratio => ratio.product(costs)
  }

  Total { team, cost, score: shown_score(scoring, costs, best_costs), measure }
}

pub data Standing { rank: Int, team: Text, cost: Int, score: Int? = none }

// `best_cost` is what perfect estimates would cost.
pub data Ranking { best_cost: Int, standings: List<Standing> }
pub Ranking is Json

pub spec fn Standing.shows(self, total: Total) -> Bool {
  @team == total.team and @cost == total.cost and @score == total.score
}

pub spec fn rank_among(totals: [Total], total: Total) -> Int {
  1 + totals.count(other => other.measure.value() < total.measure.value())
}

spec fn ranks_in_turn(standings: [Standing], totals: [Total]) -> Bool {
  standings.size == totals.size and every at, total in totals {
    standings[at].shows(total) and standings[at].rank == rank_among(totals, total)
  }
}

// Whether each total has a standing of its own, at its rank, and there's no other.
pub spec fn ranks_each(standings: [Standing], totals: [Total]) -> Bool {
  any unsorted: List<Standing> {
    is_permutation(standings, unsorted) and ranks_in_turn(unsorted, totals)
  }
}

// The harm that mustn't happen: being placed behind a team that did no better.
pub proof fn ranks_follow_measures(totals: [Total], one: Total, other: Total) {
  require totals.has(one), totals.has(other)
  claim (rank_among(totals, one) < rank_among(totals, other))
    == (one.measure.value() < other.measure.value())
}

fn standing_for(total: Total, totals: [Total]) -> Standing {
  claim result.shows(total) and result.rank == rank_among(totals, total)

  rank = 1 + totals.count(other => other.measure.compare(total.measure) < 0)
  Standing { rank, team: total.team, cost: total.cost, score: total.score }
}

// Teams that tie share a rank, as in 1, 1, 3, and are listed by name.
pub fn rank(totals: [Total]) -> List<Standing> {
  claim ranks_each(result, totals)

  standings = totals.map(total => standing_for(total, totals))
  standings.sorted_by(standing => (standing.rank, standing.team[..]))
}
