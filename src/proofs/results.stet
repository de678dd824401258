// Why the results by query agree with the teams' reports.
part of results

proof fn shown_plan_agrees(
  query: Query,
  truth: Counts,
  estimates: Counts,
  plan: Plan,
  standing: QueryStanding,
) {
  require plan.order == planner.cheapest_order(query.graph, estimates),
    standing.shows(query, truth, plan)
  claim if report_on(query, truth, estimates) returns own {
    standing.order == own.order
      and standing.true_cost == own.true_cost
      and standing.ratio == own.ratio
  }
}

proof fn any_shown_plan_agrees(state: State, id: Str, at: Int, query: Query, truth: Counts) {
  require state.contests.row(id)?.queries.get(at) == query, state.truth(id)?.get(at) == truth
  claim every team_id: Text {
    every plan: Plan {
      every standing: QueryStanding {
        if state.is_plan_of(id, team_id, at, plan) and standing.shows(query, truth, plan) {
          agrees_with_report(state, id, team_id, at, standing)
        }
      }
    }
  } by {
    if state.entry(id, team_id)?.estimates.get(at) is some(estimates) {
      shown_plan_agrees(query, truth, estimates, plan, standing)
    }
  }
}

proof fn plans_are_from_entries(state: State, id: Str, at: Int, plans: [Plan]) {
  require state.are_plans_of(id, at, plans)
  claim every plan in plans {
    any team_id: Text { state.is_plan_of(id, team_id, at, plan) }
  }
}

proof fn shown_plans_agree(
  state: State,
  id: Str,
  at: Int,
  query: Query,
  truth: Counts,
  plans: [Plan],
  standings: [QueryStanding],
) {
  require state.contests.row(id)?.queries.get(at) == query, state.truth(id)?.get(at) == truth
  require state.are_plans_of(id, at, plans), by_query.show_each(standings, query, truth, plans)
  claim agree_with_reports(state, id, at, standings)

  any_shown_plan_agrees(state, id, at, query, truth)
  prove every team_id: Text {
    if state.entry(id, team_id) is not none {
      any standing in standings { agrees_with_report(state, id, team_id, at, standing) }
    }
  }

  prove every standing in standings {
    any team_id: Text { agrees_with_report(state, id, team_id, at, standing) }
  } by {
    plans_are_from_entries(state, id, at, plans)
  }
}
