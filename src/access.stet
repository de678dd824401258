// The only ways to look inside a private row, as a claim in main.stet proves.
import error
import server/http
import server/private_rows
import ./planner { Counts }
import ./state { Entry, State }

// There's no exception for an organizer.
pub fn true_counts(state: State, contest_id: Str) -> List<Counts> {
  claim succeeds == (state.contests.row(contest_id) is some(contest) and contest.is_closed)

  if not state.contest(contest_id).is_closed {
    fail error.conflict("the contest hasn't closed yet", code: "not_closed")
  }

  stored = state.truths.get(contest_id) else panic("every contest has true counts")
  stored.read(private_rows.read_as(contest_id)) else panic("a contest owns its true counts")
}

// Fails with 404 if the caller hasn't entered.
pub fn own_entry(state: State, caller: http.SignedIn<Text>, contest_id: Str) -> Entry {
  claim before private_rows.read_as(owner) { owner == caller.id }

  stored = error.found(state.entries.get((contest_id, caller.id)))
  stored.read(private_rows.read_as(caller.id)) else panic("a team owns its entry")
}
