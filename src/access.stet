// The only ways to look inside a private row, as a claim in main.stet proves.
import error
import server/private_rows
import ./planner { Counts }
import ./state { State }

// There's no exception for an organizer.
pub fn true_counts(state: State, contest_id: Str) -> List<Counts> {
  claim succeeds == (state.contests.row(contest_id) is some(contest) and contest.is_closed)

  if not state.contest(contest_id).is_closed {
    fail error.conflict("the contest hasn't closed yet", code: "not_closed")
  }

  stored = state.truths.get(contest_id) else panic("every contest has true counts")
  stored.read(private_rows.read_as(contest_id)) else panic("a contest owns its true counts")
}
