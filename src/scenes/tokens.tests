// How tokens end: by themselves, or when their account logs out everywhere.
import runtime
import tasks
import server/scenarios { anonymous, power_loss, start, TestClient }
import ./helpers {
  change_password, Draft, is_refused, log_in, log_out_everywhere, perfect_entry, poor_entry,
  publish, shop_only, sign_up, with_key, with_server,
}

with scenarios

test "an account keeps 20 tokens, and each lasts 30 days" {
  with_server(() => {
    first = sign_up("cy")
    later = List.filled_by(20, _ => log_in("cy"))
    expect first.get("/contests").status() == 401
    for cy in later { expect cy.get("/contests").status() == 200 }

    // The token that ends is the one that has gone unused for longest.
    scenarios.move_clock(scenarios.day * 29)
    expect later[0].get("/contests").status() == 200
    newest = log_in("cy")
    expect later[0].get("/contests").status() == 200 and later[1].get("/contests").status() == 401

    scenarios.move_clock(scenarios.day)
    expect later[0].get("/contests").status() == 401 and newest.get("/contests").status() == 200
  })
}

test "logging out everywhere ends one account's tokens, for good" {
  with_server(() => {
    (anns, olgas) = ([sign_up("ann"), log_in("ann")], [log_in("olga"), log_in("olga")])
    bob = sign_up("bob")
    expect log_out_everywhere(anonymous()).status() == 401
    expect log_out_everywhere(anns[0]).status() == 204
    for ann in anns {
      expect ann.get("/contests").status() == 401 and log_out_everywhere(ann).status() == 401
    }

    for client in [olgas[0], olgas[1], bob] { expect client.get("/contests").status() == 200 }
    expect log_out_everywhere(olgas[1]).status() == 204

    power_loss()
    start([])
    for client in [anns[0], anns[1], olgas[0], olgas[1]] {
      expect client.get("/contests").status() == 401
    }

    expect bob.get("/contests").status() == 200
    expect log_in("olga").post("/contests", Draft {}.body()).status() == 201
  })
}

test "logging out everywhere works each time, even under a used key or with memory full" {
  with_server(() => {
    (_, is_full) = (sign_up("ann"), each(false, true))
    for _ in 0..2 {
      (ann, thief) = (with_key(log_in("ann"), "k"), log_in("ann"))
      runtime.simulate_memory_shortage(is_full)
      expect log_out_everywhere(ann).status() == 204
      runtime.simulate_memory_shortage(false)
      expect thief.get("/contests").status() == 401
    }
  })
}

test "whatever fails, an account's tokens end together, and for good if it was told so" {
  with_server(() => {
    (ann, thief) = (sign_up("ann"), log_in("ann"))
    logged_out = simulate(() => log_out_everywhere(ann))
    power_loss()
    start([])

    status = thief.get("/contests").status()
    expect status == 401 or (status == 200 and logged_out.end is not :status(204))
    expect ann.get("/contests").status() == status
  })
}

// Sends 40 wrong passwords a second, without waiting for the replies, until it's canceled.
fn guess_passwords(thief: TestClient) {
  tasks.each_index(40 * 130, guess => {
    if tasks.sleep(25ms * guess) is :woke {
      _ = change_password(thief, "guess {guess}", "a thief's password")
    }
  })
}

test "logging out everywhere shuts out a stolen token that's holding up a password change" {
  set_time_limit(120s)

  with_server(() => {
    start(["STET_BEHIND_PROXY=http"])  // so that the thief can be at another address
    (olga, stolen, ann) = (log_in("olga"), sign_up("ann"), log_in("ann"))
    contest = publish(olga, shop_only)
    expect ann.put("{contest}/entry", perfect_entry).status() == 200

    tasks.cancel_when(
      () => {
        scenarios.wait(10s)
        expect change_password(ann, "ann password", "a safe password").status() == 429
        expect log_out_everywhere(ann).status() == 204
        for client in [stolen, ann] {
          expect client.put("{contest}/entry", poor_entry).status() == 401
        }

        (again, started) = (log_in("ann"), Clock.monotonic())
        var changed = change_password(again, "ann password", "a safe password")
        while changed.status() == 429 and Clock.monotonic() - started < 2m {
          scenarios.wait(1s * (changed.header("retry-after").to_int() else panic("it's seconds")))
          changed = change_password(again, "ann password", "a safe password")
        }

        expect changed.status() == 200 and Clock.monotonic() - started < 2m
      },
      () => guess_passwords(stolen.with_header("x-forwarded-for", "203.0.113.7")),
    )

    expect olga.post("{contest}/close", "").status() == 204
    expect olga.get("{contest}/ranking").json_at("standings")
      == `[{"rank":1,"team":"ann","cost":790}]`
  })
}

type Misuse = seal | trial | read_entry | guess_password | know_password | log_out
type Tenths = Int where 0 <= it <= 20

// It's sent at `at`, and any body takes `over` to arrive. Both are in tenths of a second.
data Attempt { misuse: Misuse, at: Tenths, over: Tenths, has_key: Bool }
type Attempts = List<Attempt> where it.size <= 12

fn Attempt.send(self, stolen: TestClient, open: Str, closed: Str) -> scenarios.Reply {
  scenarios.wait(100ms * @at)
  thief = if @has_key { with_key(stolen, "k") } else { stolen }
  slowly = thief.with_slow_body(100ms * @over)
  match @misuse {
    :seal => slowly.put("{open}/entry", poor_entry)
    :trial => slowly.post("{closed}/trial", poor_entry)
    :read_entry => thief.get("{open}/entry")
    :guess_password => change_password(slowly, "a wrong password", "a thief's password")
    :know_password => change_password(slowly, "ann password", "ann password")
    :log_out => thief.post("/logout", "")
  }
}

test "whatever a stolen token keeps sending, none of it works once its account has logged out" (
  attempts: Attempts,
  ann_has_key: Bool,
) {
  set_time_limit(120s)

  with_server(() => {
    (olga, stolen) = (log_in("olga"), sign_up("ann"))
    (open, closed) = (publish(olga, shop_only), publish(olga, shop_only))
    expect olga.post("{closed}/close", "").status() == 204

    (replies, (again, logged_out_at)) = tasks.all(
      () => tasks.map(attempts, it => (it.send(stolen, open, closed), Clock.monotonic())),
      () => {
        scenarios.wait(1050ms)
        ann = log_in("ann")
        expect log_out_everywhere(if ann_has_key { with_key(ann, "k") } else { ann }).status()
          == 204
        (ended_at, later) = (Clock.monotonic(), log_in("ann"))
        expect later.put("{open}/entry", perfect_entry).status() == 200
        (later, ended_at)
      },
    )

    // A guess that was waiting for its turn is still told that it's wrong, as a login would be.
    for at, (reply, answered_at) in replies {
      is_guess = attempts[at].misuse is :guess_password and is_refused(reply, 403, "bad_password")
      if answered_at > logged_out_at and not is_guess { expect is_refused(reply, 401, "bad_key") }
    }

    expect stolen.get("/contests").status() == 401
    expect again.get("{open}/entry").int_at("estimates.shop.c+o") == 5000
  })
}
