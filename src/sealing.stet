// Saves a team's entry, if there's memory for it. Anyone can enter a contest that's open to all, so
// newcomers there only get the first half of memory, and the rest is left for invited teams.
import error
import json { Json }
import serving
import server/http { Request, Response, SignedIn }
import server/rate
import server/rules
import server/slots
import ./planner { Counts }
import ./reading
import ./state { Contest, database, Entry, organizer_role, State }

const open_to_all_percent = 50

// A change can't measure memory, so that's done just before it. Only this many newcomers' entries
// are saved at once, and room is left for them all, so a crowd can't get past on one measurement.
const max_saving = 16
const pages_per_entry = 34  // A page is 4 KB, and the largest entry takes up to 135 KB.

fn is_memory_short() -> Bool {
  serving.lasts_past(open_to_all_percent, max_saving * pages_per_entry)
}

// Replacing an entry adds no row, but its idempotency key is kept for a day. So once memory is
// short, a key only counts on this many of a team's entries. One without a key uses them up too.
const entries_when_short = rate.Rate { name: "entries_when_short", n: 10, per: 24h }

fn may_use_key(team_id: Str) -> Bool {
  not is_memory_short() or rate.spend(entries_when_short, team_id, 1)
}

// `estimates` has to have been validated against `contest`.
pub fn save(
  caller: SignedIn<Text>,
  request: Request,
  id: Str,
  contest: Contest,
  estimates: List<Counts>,
) -> Response {
  var sender = rules.caller(caller)
  if not contest.invite_only and not may_use_key(caller.id) {
    sender = sender.ignore_idempotency_key()
  }

  // No entry is ever removed, so a team that has one now will have one in the change.
  if contest.invite_only or reading.before_write(state => state.has_entered(id, caller.id)) {
    return write(request, sender, id, contest, estimates, is_short: false)
  }

  slots.run_when_free("newcomers", () => max_saving, 20s, () => {
    write(request, sender, id, contest, estimates, is_short: is_memory_short())
  }) else fail error.with_retry_after(error.unavailable(code: "busy"), 5s)
}

data Receipt is Json { team: Text, sealed_at: Moment }

fn write(
  request: Request,
  sender: rules.Actor<Text>,
  id: Str,
  contest: Contest,
  estimates: List<Counts>,
  is_short: Bool,
) -> Response {
  database.write(request, sender, (state, tx) => {
    if tx.role >= organizer_role {
      fail error.forbidden("an organizer can't enter a contest", code: "organizer")
    }

    if state.contest(id).queries != contest.queries { panic("a contest's queries never change") }
    team = error.found(tx.members.get(tx.user_id)).name
    seal_if_room(edit state, id, tx.user_id, Entry { team, sealed_at: tx.now, estimates }, is_short)
    http.json_of(200, Receipt { team, sealed_at: tx.now })
  })
}

// Any other refusal comes before memory's, so this seals first. A change that fails saves nothing,
// and one that leaves a contest overfull gets 409 from `State.rules`.
fn seal_if_room(edit state: State, id: Str, team_id: Str, entry: Entry, is_short: Bool) {
  claim if (old state).may_enter(id, team_id) {
    fails == (is_short and (old state).has_place_for_newcomer(id, team_id))
  } else {
    fails
  }

  claim if succeeds { state.entry(id, team_id) == entry }

  is_first = state.seal(id, team_id, entry) is :first
  if is_short and is_first and not state.contest(id).invite_only and not state.is_overfull(id) {
    refusal = error.new(507, "half of memory is used, and the rest is kept", code: "memory")
    fail error.with_client_message(
      refusal,
      "there's no room for more entries in contests that are open to all",
    )
  }
}
