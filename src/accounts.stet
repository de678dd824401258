// Signing up, logging in and out, and changing a password. A team is one account, and goes by that
// account's name.
import server/account
import server/http { Anyone, NoLimit, Request, Response, SignedIn }
import server/members
import server/rules
import server/verbs { Verbs }
import ./state { database }

pub fn add_routes(edit router: http.Router<Text>) {
  router.write("POST /logout", log_out)
  router.write("POST /logout/all", log_out_everywhere)

  // These hash a password, so they get a longer time limit.
  router.with(members.slow, group => {
    group.write("POST /join", join)
    group.write("POST /login", log_in)
    group.write("POST /password", change_password)
  })
}

// server/members limits how often these two are called.
fn join(_: Anyone<NoLimit>, request: Request) -> Response {
  members.sign_up_by_name(request, database)
}

fn log_in(_: Anyone<NoLimit>, request: Request) -> Response {
  members.log_in_by_name(request, database)
}

fn log_out(caller: SignedIn<Text>, request: Request) -> Response {
  members.log_out(request, caller, database)
}

// This is the cure for a leaked token, so nothing that a thief can use up may hold it back. It
// takes no password, since guesses are limited, and it runs whatever idempotency key it's sent
// with.
fn log_out_everywhere(caller: SignedIn<Text>, request: Request) -> Response {
  database.write(request, rules.caller(caller).ignore_idempotency_key(), (_, tx) => {
    tx.allow_when_full()
    members.end_sessions(edit tx, caller.id, members.as_self(), database)
    http.empty(204)
  })
}

fn change_password(caller: SignedIn<Text>, request: Request) -> Response {
  old_password = account.password_in(request, "old_password")
  new_password = account.password_in(request, "new_password")
  members.new_password(request, caller, old_password, new_password, database, (_, member) => {
    member.to_response()
  })
}
