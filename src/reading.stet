// How routes read the stored data. package.stet lets no other module call `database.read` or
// `database.state`.
import cores
import error
import server/http { Request, SignedIn }
import server/rules
import server/slots
import ./state { database, State }

// For a quick lookup that prepares a write. It leaves the caller's token for that write to check,
// and what it finds may have changed by then.
pub inline fn before_write<T: Copy + Owned>(f: pure fn(State) -> T fails error.Error) -> T {
  f(database.state())
}

// For a read that's always quick. The library checks a token as its request begins, but it may have
// ended since, while the request waited or a thief sent its body slowly.
pub inline fn at_once<T: Copy + Owned>(
  caller: SignedIn<Text>,
  request: Request,
  f: pure fn(State) -> T fails error.Error,
) -> T {
  sessions = database.members().list_sessions(rules.caller(caller))
  if not sessions.any(session => session.is_current) {
    fail error.new(401, "the session has ended", code: "bad_key")
  }

  database.read(request, f)
}

const max_wait = 1m

// For the routes that call `in_turn`. With a time limit of its own, a waiting request doesn't hold
// one of the slots that sealing needs.
pub const may_wait: http.Options = http.Options { time_limit: max_wait * 2 }

// For a read that can be long. The store refuses one if too many have begun, so only a few begin at
// once. Each route has a line for each contest, so a crowd doesn't hold up those who want something
// else.
pub inline fn in_turn<T: Copy + Owned>(
  caller: SignedIn<Text>,
  request: Request,
  contest_id: Str,
  f: pure fn(State) -> T fails error.Error,
) -> T {
  line = "{request.route()} {contest_id}"
  slots.run_when_free(line, () => cores.count() * 2, max_wait, () => at_once(caller, request, f))
    else fail error.with_retry_after(error.unavailable(code: "busy"), 10s)
}
