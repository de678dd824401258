// How routes read the stored data. package.stet lets no other module call `database.read`.
import error
import server/http { Request, SignedIn }
import server/rules
import ./state { database, State }

// Like `database.read`, but only while the caller's token is still good. The library checks a token
// as its request begins, and a thief can hold a request back by sending its body slowly.
pub inline fn read<T: Copy + Owned>(
  caller: SignedIn<Text>,
  request: Request,
  f: pure fn(State) -> T fails error.Error,
) -> T {
  sessions = database.members().list_sessions(rules.caller(caller))
  if not sessions.any(session => session.is_current) { fail error.new(401) }
  database.read(request, f)
}
