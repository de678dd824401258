// The only ways to look inside a private row, as a claim in main.stet proves.
import error
import server/http
import server/private_rows
import ./planner { Counts }
import ./ranking { Ranking, Total, total_score }
import ./state { Entry, State }

// There's no exception for an organizer.
pub fn true_counts(state: State, contest_id: Str) -> List<Counts> {
  claim succeeds == (state.contests.row(contest_id) is some(contest) and contest.is_closed)
  claim before private_rows.read_as(owner) { owner == contest_id }

  _ = state.closed_contest(contest_id)
  stored = state.truths.get(contest_id) else panic("every contest has true counts")
  stored.read(private_rows.read_as(contest_id)) else panic("a contest owns its true counts")
}

// Fails with 404 if the caller hasn't entered.
pub fn own_entry(state: State, caller: http.SignedIn<Text>, contest_id: Str) -> Entry {
  claim before private_rows.read_as(owner) { owner == caller.id }

  stored = error.found(state.entries.get((contest_id, caller.id)))
  stored.read(private_rows.read_as(caller.id)) else panic("a team owns its entry")
}

// Opens every entry to score it, and lets only the totals out.
pub fn ranking_of(state: State, contest_id: Str) -> Ranking {
  claim before private_rows.read_as(_) {
    state.contests.row(contest_id) is some(contest) and contest.is_closed
  }

  claim before private_rows.read_as(owner) {
    owner == contest_id or state.entries.row((contest_id, owner)) is not none
  }

  (truth, queries) = (true_counts(state, contest_id), state.contest(contest_id).queries)
  var totals = List<Total>()
  for row in state.entries.all().under(contest_id) {
    (_, team_id) = row.key()
    entry = row.value().read(private_rows.read_as(team_id)) else panic("a team owns its entry")
    totals.push(Total { team: entry.team, cost: total_score(queries, truth, entry.estimates) })
  }

  Ranking { best_cost: total_score(queries, truth, truth), standings: ranking.rank(totals) }
}
