// The routes that show every account what a contest hid until it closed: its ranking, each query's
// ranking and its true counts.
part proofs/results

import error
import json { Json }
import server/http { Request, SignedIn }
import server/verbs { Verbs }
import ./by_query { are_ranked, Plan, QueryRanking, QueryStanding }
import ./judge
import ./planner { Counts }
import ./query { Name, NamedCounts, Query }
import ./ranking { Ranking }
import ./reading
import ./report { report_on }
import ./state { State }

pub fn add_routes(edit router: http.Router<Text>) {
  router.read("GET /contests/:id/ranking", show_ranking)
  router.with(reading.may_wait, group => {
    group.read("GET /contests/:id/queries/:name/ranking", show_query_ranking)
    group.read("GET /contests/:id/truth", show_truth)
  })
}

fn show_ranking(caller: SignedIn<Text>, request: Request, id: Str) -> Ranking {
  reading.at_once(caller, request, state => state.ranking(id))
}

// Whether that team has an entry, and the standing has its name and says what its report does.
spec fn agrees_with_report(
  state: State,
  id: Str,
  team_id: Str,
  at: Int,
  standing: QueryStanding,
) -> Bool {
  opaque

  state.contests.row(id)?.queries.get(at) is some(query)
    and state.truth(id)?.get(at) is some(truth)
    and state.entry(id, team_id) is some(entry)
    and entry.estimates.get(at) is some(estimates)
    and standing.team == entry.team
    and if report_on(query, truth, estimates) returns own {
      standing.order == own.order
        and standing.true_cost == own.true_cost
        and standing.ratio == own.ratio
    }
}

// Whether there's a standing for each entry and no other, and each agrees with that team's report.
spec fn agree_with_reports(state: State, id: Str, at: Int, standings: [QueryStanding]) -> Bool {
  (any keys: List<(Text, Text)> {
    state.are_entries_of(id, keys) and keys.size == standings.size
  })
    and (every team_id: Text {
      if state.entry(id, team_id) is not none {
        any standing in standings { agrees_with_report(state, id, team_id, at, standing) }
      }
    })
    and every standing in standings {
      any team_id: Text { agrees_with_report(state, id, team_id, at, standing) }
    }
}

fn query_ranking(state: State, id: Str, name: Str) -> QueryRanking {
  claim succeeds
    == (state.contests.row(id) is some(contest)
      and contest.queries.any(query => query.name == name)
      and contest.is_closed
      and contest.open_results)

  claim if succeeds { result.name == name and are_ranked(result.standings) }

  claim if succeeds {
    state.contests.row(id) is some(contest)
      and contest.queries.find_where(query => query.name == name) is some(at)
      and state.truth(id)?.get(at) is some(truth)
      and result.best_cost == judge.true_cost(contest.queries[at].graph, truth, truth)
      and agree_with_reports(state, id, at, result.standings)
  }

  queries = state.contest(id).queries
  at = error.found(queries.find_where(query => query.name == name))
  plans = state.plans(id, at)
  truth = state.true_counts(id)[at]
  ranked = by_query.rank(queries[at], truth, plans)
  proof shown_plans_agree(state, id, at, queries[at], truth, plans, ranked.standings)
  ranked
}

fn show_query_ranking(
  caller: SignedIn<Text>,
  request: Request,
  id: Str,
  name: Str,
) -> QueryRanking {
  reading.in_turn(caller, request, id, state => query_ranking(state, id, name))
}

data QueryTruth { name: Text, true_counts: NamedCounts, best_order: List<Name>, best_cost: Int }
data Truth is Json { queries: List<QueryTruth> }

fn show_truth(caller: SignedIn<Text>, request: Request, id: Str) -> Truth {
  reading.in_turn(caller, request, id, state => {
    truth = state.true_counts(id)
    var queries = List<QueryTruth>()
    for at, query in state.contest(id).queries {
      best = planner.cheapest_order(query.graph, truth[at])
      queries.push(QueryTruth {
        name: query.name,
        true_counts: query.name_counts(truth[at]),
        best_order: query.name_order(best),
        best_cost: planner.cost(truth[at], best),
      })
    }

    Truth { queries }
  })
}
