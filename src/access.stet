// The only ways to look inside a private row, as a claim in main.stet proves.
part of state

// There's no exception for an organizer.
pub fn State.true_counts(self, contest_id: Str) -> List<Counts> {
  claim succeeds == (@contests.row(contest_id) is some(contest) and contest.is_closed)
  claim before private_rows.read_as(owner) { owner == contest_id }

  _ = @closed_contest(contest_id)
  stored = @truths.get(contest_id) else panic("every contest has true counts")
  stored.read(private_rows.read_as(contest_id)) else panic("a contest owns its true counts")
}

// Fails with 404 if the caller hasn't entered.
pub fn State.own_entry(self, caller: http.SignedIn<Text>, contest_id: Str) -> Entry {
  claim before private_rows.read_as(owner) { owner == caller.id }

  stored = error.found(@entries.get((contest_id, caller.id)))
  stored.read(private_rows.read_as(caller.id)) else panic("a team owns its entry")
}

// Opens every entry to score it, and lets only the totals out.
fn State.ranking_of(self, contest_id: Str) -> Ranking {
  claim before private_rows.read_as(_) {
    @contests.row(contest_id) is some(contest) and contest.is_closed
  }

  claim before private_rows.read_as(owner) {
    owner == contest_id or @entries.row((contest_id, owner)) is not none
  }

  (truth, queries) = (@true_counts(contest_id), @contest(contest_id).queries)
  var totals = List<Total>()
  for row in @entries.all().under(contest_id) {
    (_, team_id) = row.key()
    entry = row.value().read(private_rows.read_as(team_id)) else panic("a team owns its entry")
    totals.push(Total { team: entry.team, cost: total_score(queries, truth, entry.estimates) })
  }

  Ranking { best_cost: total_score(queries, truth, truth), standings: ranking.rank(totals) }
}
