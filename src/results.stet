// The routes that close a contest, and show what was hidden until then.
part proofs/results

import error
import json { Json }
import server/http { Request, Response, SignedIn, Staff }
import server/private_rows
import server/verbs { Verbs }
import ./by_query { are_ranked, Plan, QueryRanking, QueryStanding }
import ./contests
import ./entries { are_kept_as, NewEntry, read_estimates }
import ./judge { score }
import ./planner { Counts }
import ./query { Name, NamedCounts, Query }
import ./ranking {
  costs_of, is_score, only_one_score, Ranking, shown_score, Standing, total_of, true_costs,
}
import ./reading
import ./report { is_first_to_fix, name_to_fix, QueryReport, report_on, reports_on }
import ./state { Contest, database, standing_is_an_entry, State }

pub fn add_routes(edit router: http.Router<Text>) {
  // Ranking the largest contest takes about 0.2 s, or 2 s in a build that isn't optimized. A
  // contest can't be made smaller, so closing may compute for as long as a request may last.
  router.with(http.Options { cpu: 30s }, group => group.write("POST /contests/:id/close", close))
  router.read("GET /contests/:id/ranking", show_ranking)
  router.with(reading.may_wait, group => {
    group.read("GET /contests/:id/queries/:name/ranking", show_query_ranking)
    group.read("GET /contests/:id/report", show_report)
    group.read("GET /contests/:id/truth", show_truth)

    // A trial is a POST only for its body. As a `read`, it can't save anything.
    group.with(contests.large_bodies, large => large.read("POST /contests/:id/trial", show_trial))
  })
}

fn close(caller: Staff<Text>, request: Request, id: Str) -> Response {
  database.write(request, caller, (state, _) => {
    state.close(id)
    http.empty(204)
  })
}

fn show_ranking(caller: SignedIn<Text>, request: Request, id: Str) -> Ranking {
  reading.at_once(caller, request, state => state.ranking(id))
}

data Report is Json {
  team: Text,
  rank: Int,
  cost: Int,
  score: Int?,
  best_cost: Int,
  fix_first: Text??,  // It's null, and not left out, if there's nothing to fix.
  queries: List<QueryReport>,
}

// Whether no other entry in the contest goes by this team's name. server/members sees to that.
spec fn has_own_name(state: State, id: Str, team_id: Str) -> Bool {
  every other: Text {
    other == team_id or state.entry(id, other)?.team != state.entry(id, team_id)?.team
  }
}

// All that this reads is fixed once the contest has closed, so it needn't be saved.
fn report_for(state: State, caller: SignedIn<Text>, id: Str) -> Report {
  claim succeeds
    == (state.contests.row(id)?.is_closed == true and state.entry(id, caller.id) is not none)

  // It's about the caller's own estimates, for each of the contest's queries in turn.
  claim if succeeds {
    state.contests.row(id) is some(contest)
      and state.truth(id) is some(truth)
      and state.entry(id, caller.id) is some(entry)
      and result.team == entry.team
      and result.queries.size == contest.queries.size
      and every at, query in contest.queries {
        result.queries[at] == report_on(query, truth[at], entry.estimates[at])
      }
  }

  // It names the query to fix first under the contest's own scoring, unless none has a correction.
  claim if succeeds {
    state.contests.row(id) is some(contest) and match result.fix_first {
      some(some(name)) => any at, query in result.queries {
        query.name == name and is_first_to_fix(contest.scoring, result.queries, at)
      }
      some(none) => every query in result.queries { query.correction is none }
      none => false
    }
  }

  claim if succeeds {
    state.contests.row(id) is some(contest)
      and result.fix_first == some(name_to_fix(contest.scoring, result.queries))
  }

  // Its rank and totals are the ranking's, and its queries' costs add up to them.
  claim if succeeds {
    state.rankings.row(id) is some(ranking)
      and result.best_cost == ranking.best_cost
      and ranking.standings.has(Standing {
        rank: result.rank,
        team: result.team,
        cost: result.cost,
        score: result.score,
      })
  }

  claim if succeeds and state.is_valid() {
    result.best_cost == result.queries.sum(it => it.best_cost)
      and if has_own_name(state, id, caller.id) {
        result.cost == result.queries.sum(it => it.true_cost)
      }
  }

  claim if succeeds and state.is_valid() and has_own_name(state, id, caller.id) {
    state.contests.row(id) is some(contest)
      and state.truth(id) is some(truth)
      and state.entry(id, caller.id) is some(entry)
      and result.cost == total_of(contest.queries, truth, entry.estimates)
      and result.best_cost == total_of(contest.queries, truth, truth)
      and is_score(
        contest.scoring,
        costs_of(contest.queries, truth, entry.estimates),
        costs_of(contest.queries, truth, truth),
        result.score,
      )
  }

  (ranking, truth) = (state.ranking(id), state.true_counts(id))
  (entry, contest) = (state.own_entry(caller, id), state.contest(id))
  standing =
    ranking.standings.first_where(it => it.team == entry.team) else panic("every entry is ranked")

  queries = reports_on(contest.queries, truth, entry.estimates)

  // Without this step, the proof that the best costs add up needs a long search.
  prove if state.is_valid() { ranking.best_cost == total_of(contest.queries, truth, truth) }

  prove if state.is_valid() {
    any team_id: Text { state.is_standing_of(id, team_id, standing) }
  } by {
    standing_is_an_entry(state, id, ranking, standing)
  }

  Standing { team, rank, cost, .. } = standing
  Report {
    team,
    rank,
    cost,
    score: standing.score,
    best_cost: ranking.best_cost,
    fix_first: some(name_to_fix(contest.scoring, queries)),
    queries,
  }
}

fn show_report(caller: SignedIn<Text>, request: Request, id: Str) -> Report {
  reading.in_turn(caller, request, id, state => report_for(state, caller, id))
}

// A report, without the team and its rank.
data Trial is Json {
  cost: Int,
  score: Int?,
  best_cost: Int,
  fix_first: Text??,
  queries: List<QueryReport>,
}

// A trial gives true counts away, so it's refused until the contest has closed.
fn trial_for(state: State, id: Str, estimates: [Counts]) -> Trial {
  claim succeeds == (state.contests.row(id)?.is_closed == true)
  claim if state.contests.row(id)?.is_withdrawn == true { fails }

  // Each query is reported on as for an entry, and the totals are those that closing gives one.
  claim if succeeds {
    state.contests.row(id) is some(contest)
      and state.truth(id) is some(truth)
      and result.queries.size == contest.queries.size
      and (every at, query in contest.queries {
        result.queries[at] == report_on(query, truth[at], estimates[at])
      })
      and result.cost == total_of(contest.queries, truth, estimates)
      and result.best_cost == total_of(contest.queries, truth, truth)
      and is_score(
        contest.scoring,
        costs_of(contest.queries, truth, estimates),
        costs_of(contest.queries, truth, truth),
        result.score,
      )
      and result.fix_first == some(name_to_fix(contest.scoring, result.queries))
  }

  // No trial beats perfect estimates, and its queries' costs add up.
  claim if succeeds {
    result.best_cost <= result.cost and result.cost == result.queries.sum(it => it.true_cost)
  }

  truth = state.true_counts(id)
  Contest { queries, scoring, .. } = state.contest(id)
  (costs, best_costs) = (true_costs(queries, truth, estimates), true_costs(queries, truth, truth))
  reports = reports_on(queries, truth, estimates)
  Trial {
    cost: costs.sum(),
    score: shown_score(scoring, costs, best_costs),
    best_cost: best_costs.sum(),
    fix_first: some(name_to_fix(scoring, reports)),
    queries: reports,
  }
}

// If a team tries the body that it sealed, each field of the answer is the same as in its report.
// `entries.seal` and `try_body` each claim that their counts are kept as the body has them.
pub proof fn trial_agrees_with_report(
  state: State,
  caller: SignedIn<Text>,
  id: Str,
  body: NewEntry,
  estimates: List<Counts>,
) {
  require state.is_valid(), has_own_name(state, id, caller.id)
  require state.contests.row(id) is some(contest)
    and state.entry(id, caller.id) is some(entry)
    and are_kept_as(body.estimates, contest.queries, entry.estimates)
    and are_kept_as(body.estimates, contest.queries, estimates)
  claim if report_for(state, caller, id) returns own
      and trial_for(state, id, estimates) returns tried {
    tried.cost == own.cost
      and tried.score == own.score
      and tried.best_cost == own.best_cost
      and tried.fix_first == own.fix_first
      and tried.queries == own.queries
  }

  if state.contests.row(id) is some(contest)
      and state.truth(id) is some(truth)
      and state.entry(id, caller.id) is some(entry) {
    entries.kept_just_one_way(body.estimates, contest.queries, entry.estimates, estimates)
    only_one_score(contest.scoring, contest.queries, truth, estimates)
  }
}

fn try_body(state: State, id: Str, new: NewEntry) -> Trial {
  claim before trial_for(judged, contest_id, estimates) {
    contest_id == id
      and judged.contests.row(id) is some(contest)
      and are_kept_as(new.estimates, contest.queries, estimates)
  }

  trial_for(state, id, read_estimates(state.contest(id).queries, new.estimates))
}

// The body is only parsed in its turn, or a crowd of large ones would hold up every core.
fn show_trial(
  caller: SignedIn<Text>,
  request: Request,
  id: Str,
  body: http.Later<NewEntry>,
) -> Trial {
  claim never uses trial_for except [try_body]

  // It reads nobody's entry.
  claim never uses private_rows.read_as except [State.true_counts]

  reading.in_turn(caller, request, id, state => try_body(state, id, body.read()))
}

// Whether that team has an entry, and the standing has its name and says what its report does.
spec fn agrees_with_report(
  state: State,
  id: Str,
  team_id: Str,
  at: Int,
  standing: QueryStanding,
) -> Bool {
  opaque

  state.contests.row(id)?.queries.get(at) is some(query)
    and state.truth(id)?.get(at) is some(truth)
    and state.entry(id, team_id) is some(entry)
    and entry.estimates.get(at) is some(estimates)
    and standing.team == entry.team
    and if report_on(query, truth, estimates) returns own {
      standing.order == own.order
        and standing.true_cost == own.true_cost
        and standing.ratio == own.ratio
    }
}

// Whether there's a standing for each entry and no other, and each agrees with that team's report.
spec fn agree_with_reports(state: State, id: Str, at: Int, standings: [QueryStanding]) -> Bool {
  (any keys: List<(Text, Text)> {
    state.are_entries_of(id, keys) and keys.size == standings.size
  })
    and (every team_id: Text {
      if state.entry(id, team_id) is not none {
        any standing in standings { agrees_with_report(state, id, team_id, at, standing) }
      }
    })
    and every standing in standings {
      any team_id: Text { agrees_with_report(state, id, team_id, at, standing) }
    }
}

fn query_ranking(state: State, id: Str, name: Str) -> QueryRanking {
  claim succeeds
    == (state.contests.row(id) is some(contest)
      and contest.queries.any(query => query.name == name)
      and contest.is_closed
      and contest.open_results)

  claim if succeeds { result.name == name and are_ranked(result.standings) }

  claim if succeeds {
    state.contests.row(id) is some(contest)
      and contest.queries.find_where(query => query.name == name) is some(at)
      and state.truth(id)?.get(at) is some(truth)
      and result.best_cost == score(contest.queries[at].graph, truth, truth)
      and agree_with_reports(state, id, at, result.standings)
  }

  queries = state.contest(id).queries
  at = error.found(queries.find_where(query => query.name == name))
  plans = state.plans(id, at)
  truth = state.true_counts(id)[at]
  ranked = by_query.rank(queries[at], truth, plans)
  proof shown_plans_agree(state, id, at, queries[at], truth, plans, ranked.standings)
  ranked
}

fn show_query_ranking(
  caller: SignedIn<Text>,
  request: Request,
  id: Str,
  name: Str,
) -> QueryRanking {
  reading.in_turn(caller, request, id, state => query_ranking(state, id, name))
}

data QueryTruth { name: Text, true_counts: NamedCounts, best_order: List<Name>, best_cost: Int }
data Truth is Json { queries: List<QueryTruth> }

fn show_truth(caller: SignedIn<Text>, request: Request, id: Str) -> Truth {
  reading.in_turn(caller, request, id, state => {
    truth = state.true_counts(id)
    var queries = List<QueryTruth>()
    for at, query in state.contest(id).queries {
      best = planner.cheapest_order(query.graph, truth[at])
      queries.push(QueryTruth {
        name: query.name,
        true_counts: query.name_counts(truth[at]),
        best_order: query.name_order(best),
        best_cost: planner.cost(truth[at], best),
      })
    }

    Truth { queries }
  })
}
