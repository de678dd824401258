// The routes that tell callers how their own estimates did: a report on those that they sealed, and
// a trial of any others.
part proofs/feedback

import format
import json { Json }
import server/http { Request, SignedIn }
import server/private_rows
import server/verbs { Verbs }
import ./contests
import ./entries { are_estimates_as_sent, NewEntry, read_estimates }
import ./planner { Counts }
import ./ranking { costs_of, is_score, only_one_score, shown_score, Standing, total_of, true_costs }
import ./reading
import ./report { name_to_fix, QueryReport, report_on, reports_on }
import ./state { Contest, standing_is_an_entry, State }

pub fn add_routes(edit router: http.Router<Text>) {
  router.with(reading.may_wait, group => {
    group.read("GET /contests/:id/report", show_report)

    // A trial is a POST only for its body. As a `read`, it can't save anything.
    group.with(contests.large_bodies, large => large.read("POST /contests/:id/trial", answer_trial))
  })
}

// How a set of estimates did. It's all of a trial's reply, and the rest of a report's.
data Assessment is Json {
  cost: Int,
  score: Int?,  // It's left out in a sum contest.
  best_cost: Int,
  fix_first: Text??,  // It's null, and not left out, if there's nothing to fix.
  queries: List<QueryReport>,
}

data Report is Json { team: Text, rank: Int, assessment: format.Flat<Assessment> }

// Whether no other entry in the contest goes by this team's name. server/members sees to that.
spec fn has_own_name(state: State, id: Str, team_id: Str) -> Bool {
  every other: Text {
    other == team_id or state.entry(id, other)?.team != state.entry(id, team_id)?.team
  }
}

// All that this reads is fixed once the contest has closed, so it needn't be saved.
fn report_for(state: State, caller: SignedIn<Text>, id: Str) -> Report {
  spec shown = result.assessment.value
  claim succeeds
    == (state.contests.row(id)?.is_closed == true and state.entry(id, caller.id) is not none)

  // It's about the caller's own estimates, for each of the contest's queries in turn.
  claim if succeeds {
    state.contests.row(id) is some(contest)
      and state.truth(id) is some(truth)
      and state.entry(id, caller.id) is some(entry)
      and result.team == entry.team
      and shown.queries.size == contest.queries.size
      and every at, query in contest.queries {
        shown.queries[at] == report_on(query, truth[at], entry.estimates[at])
      }
  }

  // It names the query to fix first under the contest's own scoring, as `name_to_fix` claims.
  claim if succeeds {
    state.contests.row(id) is some(contest)
      and shown.fix_first == some(name_to_fix(contest.scoring, shown.queries))
  }

  // Its rank and totals are the ranking's, and its queries' costs add up to them.
  claim if succeeds {
    state.rankings.row(id) is some(ranking)
      and shown.best_cost == ranking.best_cost
      and ranking.standings.has(Standing {
        rank: result.rank,
        team: result.team,
        cost: shown.cost,
        score: shown.score,
      })
  }

  claim if succeeds and state.is_valid() {
    shown.best_cost == shown.queries.sum(it => it.best_cost)
      and if has_own_name(state, id, caller.id) {
        shown.cost == shown.queries.sum(it => it.true_cost)
      }
  }

  claim if succeeds and state.is_valid() and has_own_name(state, id, caller.id) {
    state.contests.row(id) is some(contest)
      and state.truth(id) is some(truth)
      and state.entry(id, caller.id) is some(entry)
      and shown.cost == total_of(contest.queries, truth, entry.estimates)
      and shown.best_cost == total_of(contest.queries, truth, truth)
      and is_score(
        contest.scoring,
        costs_of(contest.queries, truth, entry.estimates),
        costs_of(contest.queries, truth, truth),
        shown.score,
      )
  }

  (ranking, truth) = (state.ranking(id), state.true_counts(id))
  (entry, contest) = (state.own_entry(caller, id), state.contest(id))
  standing =
    ranking.standings.first_where(it => it.team == entry.team) else panic("every entry is ranked")

  queries = reports_on(contest.queries, truth, entry.estimates)

  // Without this step, the proof that the best costs add up needs a long search.
  prove if state.is_valid() { ranking.best_cost == total_of(contest.queries, truth, truth) }

  prove if state.is_valid() {
    any team_id: Text { state.is_standing_of(id, team_id, standing) }
  } by {
    standing_is_an_entry(state, id, ranking, standing)
  }

  assessment = Assessment {
    cost: standing.cost,
    score: standing.score,
    best_cost: ranking.best_cost,
    fix_first: some(name_to_fix(contest.scoring, queries)),
    queries,
  }

  Report { team: standing.team, rank: standing.rank, assessment: format.Flat(assessment) }
}

fn show_report(caller: SignedIn<Text>, request: Request, id: Str) -> Report {
  reading.in_turn(caller, request, id, state => report_for(state, caller, id))
}

// A trial gives true counts away, so it's refused until the contest has closed.
fn assess_estimates(state: State, id: Str, estimates: [Counts]) -> Assessment {
  claim succeeds == (state.contests.row(id)?.is_closed == true)
  claim if state.contests.row(id)?.is_withdrawn == true { fails }

  // Each query is reported on as for an entry, and the totals are those that closing gives one.
  claim if succeeds {
    state.contests.row(id) is some(contest)
      and state.truth(id) is some(truth)
      and result.queries.size == contest.queries.size
      and (every at, query in contest.queries {
        result.queries[at] == report_on(query, truth[at], estimates[at])
      })
      and result.cost == total_of(contest.queries, truth, estimates)
      and result.best_cost == total_of(contest.queries, truth, truth)
      and is_score(
        contest.scoring,
        costs_of(contest.queries, truth, estimates),
        costs_of(contest.queries, truth, truth),
        result.score,
      )
      and result.fix_first == some(name_to_fix(contest.scoring, result.queries))
  }

  // No trial beats perfect estimates, and its queries' costs add up.
  claim if succeeds {
    result.best_cost <= result.cost and result.cost == result.queries.sum(it => it.true_cost)
  }

  truth = state.true_counts(id)
  Contest { queries, scoring, .. } = state.contest(id)
  (costs, best_costs) = (true_costs(queries, truth, estimates), true_costs(queries, truth, truth))
  reports = reports_on(queries, truth, estimates)
  Assessment {
    cost: costs.sum(),
    score: shown_score(scoring, costs, best_costs),
    best_cost: best_costs.sum(),
    fix_first: some(name_to_fix(scoring, reports)),
    queries: reports,
  }
}

fn validate_and_assess(state: State, id: Str, new: NewEntry) -> Assessment {
  claim before assess_estimates(judged, contest_id, estimates) {
    contest_id == id
      and judged.contests.row(id) is some(contest)
      and are_estimates_as_sent(new.estimates, contest.queries, estimates)
  }

  assess_estimates(state, id, read_estimates(state.contest(id).queries, new.estimates))
}

// The body is only parsed in its turn, or a crowd of large ones would hold up every core.
fn answer_trial(
  caller: SignedIn<Text>,
  request: Request,
  id: Str,
  body: http.Later<NewEntry>,
) -> Assessment {
  claim never uses assess_estimates except [validate_and_assess]

  // It reads nobody's entry.
  claim never uses private_rows.read_as except [State.true_counts]

  reading.in_turn(caller, request, id, state => validate_and_assess(state, id, body.read()))
}
