// Signing up, and what works once a password has changed or an organizer was dismissed, against a
// model.
import server/scenarios { anonymous, as_user, power_loss, start, TestClient }
import ../main
import ../state
import ./helpers {
  change_password, credentials, is_refused, log_in, log_out_everywhere, publish, sign_up,
  try_log_in, with_server,
}

with scenarios

test "signing up can't make an organizer, or take a name that's in use" {
  with_server(() => {
    (contest, _) = (publish(log_in("olga")), sign_up("ann"))
    for taken in ["olga", "OLGA", "ann", "Ann"] {
      expect anonymous().post("/join", "name={taken}&password=other+password", :form).status()
        == 409
    }

    joined = anonymous().post("/join", `{"name":"eve","password":"eve password","role":1}`)
    expect joined.int_at("role") == 0
    expect as_user("eve").with_login(joined).post("{contest}/close", "").status() == 403
  })
}

type Account = olga | pia | ann  // Ann is a team, and the others are organizers.
type Word = first | second | third

fn Word.password(self) -> Text { "{@name} password" }

type AccountAction =
  | log_in(Account, Word)
  | change_password(Account, Word, Word)
  | log_out_everywhere(Account)
  | configure(Account, Word)
  | dismiss(Account)
  | crash

type AccountActions = List<AccountAction> where it.size <= 12

data Session { account: Account, client: TestClient, is_live: Bool = true }

fn session_from(account: Account, reply: scenarios.Reply) -> Session {
  expect reply.status() == 200 and reply.text_at("name") == account.name
  expect reply.int_at("role") == if account is :ann { 0 } else { state.organizer_role }
  Session { account, client: as_user(account.name).with_login(reply) }
}

fn end_sessions(edit sessions: List<Session>, account: Account) {
  for edit session in sessions {
    if session.account == account { session.is_live = false }
  }
}

fn configure(account: Account, word: Word) {
  start([
    "DISMISS_ORGANIZER=",
    "ORGANIZER_NAME={account.name}",
    "ORGANIZER_PASSWORD={word.password()}",
  ])
}

test "only an account's latest password and later tokens work, until it's dismissed" (
  actions: AccountActions,
) {
  set_time_limit(120s)

  scenarios.run(main.main, autostart: false, () => {
    for organizer in [Account.olga, Account.pia] { configure(organizer, :first) }
    _ = anonymous().post("/join", credentials("ann", Word.first.password()))
    var words = [Word.first; 3], dismissed = Set<Account>(), sessions = List<Session>()

    logins = Account.all.map(account => AccountAction.log_in(account, :first))
    for action in logins + actions {
      match action {
        :log_in(account, word) => {
          reply = try_log_in(account.name, word.password())
          if word != words[Int(account)] {
            expect is_refused(reply, 401, "bad_password")
          } else if dismissed.has(account) {
            expect is_refused(reply, 403, "shut_out")
          } else {
            sessions.push(session_from(account, reply))
          }
        }
        :change_password(account, given, chosen) => {
          latest = sessions.last_where(it => it.account == account) else panic("each logged in")
          reply = change_password(latest.client, given.password(), chosen.password())
          if not latest.is_live {
            expect reply.status() == 401
          } else if given != words[Int(account)] {
            expect is_refused(reply, 403, "bad_password")
          } else {
            words[Int(account)] = chosen
            end_sessions(edit sessions, account)
            sessions.push(session_from(account, reply))
          }
        }
        :log_out_everywhere(account) => {
          latest = sessions.last_where(it => it.account == account) else panic("each logged in")
          expect log_out_everywhere(latest.client).status()
            == if latest.is_live { 204 } else { 401 }
          end_sessions(edit sessions, account)
        }
        :configure(account, word) => configure(account, word)
        :dismiss(account) => {
          start(["DISMISS_ORGANIZER={account.name}"])
          if account is not :ann {
            dismissed.add(account)
            end_sessions(edit sessions, account)
          }
        }
        :crash => {
          power_loss()
          start([])
        }
      }

      for session in sessions {
        expect session.client.get("/contests").status() == if session.is_live { 200 } else { 401 }
      }
    }

    for account in Account.all {
      expect anonymous().post("/join", credentials(account.name, "other password")).status() == 409
      for word in Word.all {
        expect (try_log_in(account.name, word.password()).status() == 200)
          == (word == words[Int(account)] and not dismissed.has(account))
      }
    }
  })
}
