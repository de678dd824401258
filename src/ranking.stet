// Adds up a team's scores, and ranks the teams.
import json { Json }
import ./judge { score }
import ./planner { Counts }
import ./query { Query }

// The sum of the queries' scores, or -1 if a list has the wrong size.
pub spec fn total_of(queries: [Query], truth: [Counts], estimates: [Counts]) -> Int {
  if truth.size != queries.size or estimates.size != queries.size { return -1 }
  range_list(0, queries.size).sum(i => score(queries[i].graph, truth[i], estimates[i]))
}

pub fn total_score(queries: [Query], truth: [Counts], estimates: [Counts]) -> Int {
  require truth.size == queries.size and estimates.size == queries.size
  claim result == total_of(queries, truth, estimates)

  // No entry beats perfect estimates over a whole contest either.
  claim result >= total_of(queries, truth, truth)

  var total = 0
  for at, query in queries {
    invariant total == range_list(0, at).sum(i => score(queries[i].graph, truth[i], estimates[i]))
    invariant total >= range_list(0, at).sum(i => score(queries[i].graph, truth[i], truth[i]))

    proof judge.nothing_beats_perfect_estimates(query.graph, truth[at], estimates[at])
    total += score(query.graph, truth[at], estimates[at])
  }

  total
}

pub data Total { team: Text, cost: Int }
pub data Standing { rank: Int, team: Text, cost: Int }

// `best_cost` is what perfect estimates would score.
pub data Ranking { best_cost: Int, standings: List<Standing> }
pub Ranking is Json

pub spec fn lists_each(standings: [Standing], totals: [Total]) -> Bool {
  is_permutation(standings.map(it => Total { team: it.team, cost: it.cost }), totals)
}

pub spec fn are_ranked(standings: [Standing]) -> Bool {
  every standing in standings {
    standing.rank == 1 + standings.count(other => other.cost < standing.cost)
  }
}

// Teams that tie share a rank, as in 1, 1, 3, and are listed by name.
pub fn rank(totals: [Total]) -> List<Standing> {
  claim lists_each(result, totals)
  claim every standing in result {
    standing.rank == 1 + totals.count(other => other.cost < standing.cost)
  }

  claim are_ranked(result)

  // The harm that mustn't happen: being placed behind a team that did no better.
  claim every one in result {
    every other in result { (one.rank < other.rank) == (one.cost < other.cost) }
  }

  totals.sorted_by(total => (total.cost, total.team[..])).map(total => Standing {
    rank: 1 + totals.count(other => other.cost < total.cost),
    team: total.team,
    cost: total.cost,
  })
}
