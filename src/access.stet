// The only ways to look inside a private row, as a claim in main.stet proves.
part of state

// There's no exception for an organizer.
pub fn State.true_counts(self, contest_id: Str) -> List<Counts> {
  claim succeeds == (@contests.row(contest_id) is some(contest) and contest.is_closed)
  claim if @contests.row(contest_id)?.is_withdrawn == true { fails }
  claim before private_rows.read_as(owner) { owner == contest_id }
  claim if succeeds { result == @truth(contest_id) }

  _ = @closed_contest(contest_id)
  stored = @truths.get(contest_id) else panic("every contest has true counts")
  stored.read(private_rows.read_as(contest_id)) else panic("a contest owns its true counts")
}

// Fails with 404 if the caller hasn't entered.
pub fn State.own_entry(self, caller: http.SignedIn<Text>, contest_id: Str) -> Entry {
  claim before private_rows.read_as(owner) { owner == caller.id }
  claim if succeeds { result == @entry(contest_id, caller.id) }

  stored = error.found(@entries.get((contest_id, caller.id)))
  stored.read(private_rows.read_as(caller.id)) else panic("a team owns its entry")
}

// Opens every entry to work out its total, and lets only the totals out.
fn State.ranking_of(self, contest_id: Str) -> Ranking {
  claim before private_rows.read_as(_) {
    @contests.row(contest_id) is some(contest) and contest.is_closed
  }

  claim before private_rows.read_as(owner) {
    owner == contest_id or @entries.row((contest_id, owner)) is not none
  }

  claim if succeeds { @is_ranking_of(contest_id, result) }

  truth = @true_counts(contest_id)
  Contest { queries, scoring, .. } = @contest(contest_id)
  best_costs = true_costs(queries, truth, truth)
  keys = @entries.keys_in(:under(contest_id))
  var totals = List<Total>()
  for at, key in keys {
    invariant totals.size == at
    invariant every i in 0..at { @is_total_of(contest_id, keys[i].1, totals[i]) }
    invariant every total in totals { total.cost >= total_of(queries, truth, truth) }

    stored = @entries.get(key) else panic("a listed key has a row")
    entry = stored.read(private_rows.read_as(key.1)) else panic("a team owns its entry")
    costs = true_costs(queries, truth, entry.estimates)
    totals.push(ranking.total_for(entry.team, scoring, costs, best_costs))
  }

  prove @are_totals_of(contest_id, keys, totals)
  Ranking { best_cost: best_costs.sum(), standings: ranking.rank(totals) }
}

// Opens every entry to plan one query, and lets only the join orders out. There's no exception for
// an organizer, since teams that enter a contest without open results expect privacy.
pub fn State.plans(self, contest_id: Str, query_at: Int) -> List<Plan> {
  spec is_disclosed = @contests.row(contest_id) is some(it) and it.is_closed and it.open_results
  claim succeeds == is_disclosed
  claim before private_rows.read_as(owner) {
    is_disclosed and @entries.row((contest_id, owner)) is not none
  }

  claim if succeeds { @are_plans_of(contest_id, query_at, result) }

  contest = @closed_contest(contest_id)
  if not contest.open_results {
    fail error.forbidden("this contest's results by query are private", code: "private_results")
  }

  graph = contest.queries[query_at].graph
  keys = @entries.keys_in(:under(contest_id))
  var plans = List<Plan>()
  for at, key in keys {
    invariant plans.size == at
    invariant every i in 0..at { @is_plan_of(contest_id, keys[i].1, query_at, plans[i]) }

    stored = @entries.get(key) else panic("a listed key has a row")
    entry = stored.read(private_rows.read_as(key.1)) else panic("a team owns its entry")
    plans.push(Plan { team: entry.team, order: cheapest_order(graph, entry.estimates[query_at]) })
  }

  prove @are_entries_of(contest_id, keys)
  plans
}
