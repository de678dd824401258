// What's true of the stored data after every change. It's proved, and never checked as the server
// runs.
part of state

// Only claims can call a spec function, so these show nothing to a route.
pub spec fn State.truth(self, id: Str) -> List<Counts>? {
  stored = try @truths.row(id)
  stored.read(private_rows.read_as(id))
}

pub spec fn State.entry(self, id: Str, team_id: Str) -> Entry? {
  stored = try @entries.row((id, team_id))
  stored.read(private_rows.read_as(team_id))
}

pub spec fn State.is_invited(self, id: Str, team_id: Str) -> Bool {
  @invitations.row((id, team_id)) is not none
}

pub spec fn State.may_enter(self, id: Str, team_id: Str) -> Bool {
  @contests.row(id) is some(contest)
    and contest.is_open()
    and (not contest.invite_only or @is_invited(id, team_id))
}

// Whether the team has no entry yet, in a contest that's open to all and has a place for it.
pub spec fn State.has_place_for_newcomer(self, id: Str, team_id: Str) -> Bool {
  @contests.row(id)?.invite_only == false
    and @entries.row((id, team_id)) is none
    and @entries.count_in(:under(id)) < max_teams
}

// A contest's true counts, and each entry in it, have one set of counts for each of its queries.
pub spec fn State.has_counts_for_each_query(self) -> Bool {
  (every id: Text {
    if @contests.row(id) is some(contest) { @truth(id)?.size == contest.queries.size }
  })
    and every key: (Text, Text) {
      if @entries.row(key) is not none {
        @contests.row(key.0) is some(contest)
          and @entry(key.0, key.1)?.estimates.size == contest.queries.size
      }
    }
}

// Whether that team has an entry in the contest, with this name and this total.
pub spec fn State.is_total_of(self, id: Str, team_id: Str, total: Total) -> Bool {
  @contests.row(id) is some(contest)
    and @truth(id) is some(truth)
    and @entry(id, team_id) is some(entry)
    and total.team == entry.team
    and total.cost == total_of(contest.queries, truth, entry.estimates)
    and total.is_of(
      contest.scoring,
      costs_of(contest.queries, truth, entry.estimates),
      costs_of(contest.queries, truth, truth),
    )
}

// What that team is ranked by, or -1 if it has no entry.
pub spec fn State.measure(self, id: Str, team_id: Str) -> Int {
  (some(contest), some(truth), some(entry)) =
    (@contests.row(id), @truth(id), @entry(id, team_id)) else return -1
  measure_of(contest.scoring, costs_of(contest.queries, truth, entry.estimates))
}

// Whether the standing has that team's name, cost and score.
pub spec fn State.is_standing_of(self, id: Str, team_id: Str, standing: Standing) -> Bool {
  any total: Total { @is_total_of(id, team_id, total) and standing.shows(total) }
}

// Whether `keys` has each of the contest's entries once, and nothing else.
pub spec fn State.are_entries_of(self, id: Str, keys: [(Text, Text)]) -> Bool {
  keys.all_distinct(key => key)
    and (every team_id: Text {
      if @entry(id, team_id) is not none { keys.has((id, team_id)) }
    })
    and every key in keys { key.0 == id and @entry(id, key.1) is not none }
}

// Whether `keys` has the contest's entries, and `totals` has their totals in turn.
pub spec fn State.are_totals_of(self, id: Str, keys: [(Text, Text)], totals: [Total]) -> Bool {
  @are_entries_of(id, keys)
    and totals.size == keys.size
    and every at, key in keys { @is_total_of(id, key.1, totals[at]) }
}

// Whether that team has an entry in the contest, with this name, that chooses this order for the
// query.
pub spec fn State.is_plan_of(self, id: Str, team_id: Str, query_at: Int, plan: Plan) -> Bool {
  @contests.row(id)?.queries.get(query_at) is some(query)
    and @entry(id, team_id) is some(entry)
    and entry.estimates.get(query_at) is some(estimates)
    and plan.team == entry.team
    and plan.order == cheapest_order(query.graph, estimates)
}

// Whether there's a plan for each of the contest's entries, and no other.
pub spec fn State.are_plans_of(self, id: Str, query_at: Int, plans: [Plan]) -> Bool {
  any keys: List<(Text, Text)> {
    @are_entries_of(id, keys)
      and plans.size == keys.size
      and every at, key in keys { @is_plan_of(id, key.1, query_at, plans[at]) }
  }
}

// The ranking has each of the contest's entries exactly once, and nothing else.
pub spec fn State.is_ranking_of(self, id: Str, ranking: Ranking) -> Bool {
  opaque

  @contests.row(id) is some(contest)
    and @truth(id) is some(truth)
    and ranking.best_cost == total_of(contest.queries, truth, truth)
    and (every standing in ranking.standings { standing.cost >= ranking.best_cost })
    and any keys: List<(Text, Text)> {
      any totals: List<Total> {
        @are_totals_of(id, keys, totals) and ranks_each(ranking.standings, totals)
      }
    }
}

// A contest has a ranking just if it has closed, and it's that of the entries which are stored now.
pub spec fn State.has_right_rankings(self) -> Bool {
  every id: Text {
    is_closed = @contests.row(id)?.is_closed == true
    if @rankings.row(id) is some(ranking) {
      is_closed and @is_ranking_of(id, ranking)
    } else {
      not is_closed
    }
  }
}

pub spec fn State.has_only_invited_entries(self) -> Bool {
  every key: (Text, Text) {
    if @entries.row(key) is not none and @contests.row(key.0)?.invite_only == true {
      @is_invited(key.0, key.1)
    }
  }
}

pub spec fn State.is_valid(self) -> Bool {
  opaque

  @has_counts_for_each_query() and @has_right_rankings() and @has_only_invited_entries()
}

pub proof fn new_state_is_valid() { claim State {}.is_valid() }

// Nobody is ranked who didn't enter.
pub proof fn standing_is_an_entry(state: State, id: Str, ranking: Ranking, standing: Standing) {
  require state.is_ranking_of(id, ranking), ranking.standings.has(standing)
  claim any team_id: Text { state.is_standing_of(id, team_id, standing) }
}

// Nobody who entered is left out.
pub proof fn entry_has_a_standing(state: State, id: Str, ranking: Ranking, team_id: Text) {
  require state.is_ranking_of(id, ranking), state.entry(id, team_id) is not none
  claim any standing in ranking.standings { state.is_standing_of(id, team_id, standing) }
}

// Of any two teams that entered, one is ranked above the other just if it did better, by however
// little. So two that did equally well share a rank.
pub proof fn better_entries_rank_higher(
  state: State,
  id: Str,
  ranking: Ranking,
  one_id: Text,
  other_id: Text,
) {
  require state.is_ranking_of(id, ranking)
  require state.entry(id, one_id) is not none, state.entry(id, other_id) is not none
  claim any one in ranking.standings {
    any other in ranking.standings {
      state.is_standing_of(id, one_id, one)
        and state.is_standing_of(id, other_id, other)
        and (one.rank < other.rank) == (state.measure(id, one_id) < state.measure(id, other_id))
        and (one.rank == other.rank) == (state.measure(id, one_id) == state.measure(id, other_id))
    }
  }

  // The ranking was made from some list of totals, and this holds of any.
  prove every totals: List<Total> {
    every one in totals {
      every other in totals {
        (rank_among(totals, one) < rank_among(totals, other))
          == (one.measure.value() < other.measure.value())
      }
    }
  } by {
    ranks_follow_measures(totals, one, other)
  }
}

// Invitations have the same limit as entries, so an invited team never finds the contest full.
pub proof fn entries_never_outnumber_invitations(state: State, id: Str) {
  require state.is_valid(), state.contests.row(id)?.invite_only == true
  claim if state.entries.keys_in(:under(id)) returns _
      and state.invitations.keys_in(:under(id)) returns _ {
    state.entries.count_in(:under(id)) <= state.invitations.count_in(:under(id))
  } by {
    pigeonhole(state.entries.keys_in(:under(id)), key => key, state.invitations.keys_in(:under(id)))
  }
}
