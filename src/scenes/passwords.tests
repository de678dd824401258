// Changing a password.
import tasks
import server/scenarios { anonymous, as_user, checkpoint, power_loss, start }
import ./helpers {
  any_entry, change_password, credentials, is_refused, log_in, publish, sign_up, try_log_in,
  with_key, with_server,
}

with scenarios

test "changing a leaked password shuts out whoever has it, or a token" {
  with_server(() => {
    (olga, thief) = (log_in("olga"), log_in("olga"))
    contest = publish(olga)
    changed = change_password(olga, "olga password", "a safe password")
    expect changed.status() == 200

    // The settings still have the leaked password.
    power_loss()
    start([])
    expect try_log_in("olga", "olga password").status() == 401
    for client in [olga, thief] { expect client.post("{contest}/close", "").status() == 401 }
    expect as_user("olga").with_login(changed).post("{contest}/close", "").status() == 204
  })
}

test "a team that changes its password loses its earlier tokens, and keeps its results" {
  with_server(() => {
    (olga, earlier) = (log_in("olga"), [sign_up("ann"), log_in("ann")])
    contest = publish(olga)
    expect earlier[1].put("{contest}/entry", any_entry).status() == 200
    expect olga.post("{contest}/close", "").status() == 204
    report = earlier[1].get("{contest}/report").body

    changed = change_password(earlier[0], "ann password", "a safe password")
    expect changed.status() == 200
    for ann in earlier { expect ann.get("/contests").status() == 401 }
    expect try_log_in("ann", "ann password").status() == 401
    expect try_log_in("ann", "a safe password").status() == 200
    expect as_user("ann").with_login(changed).get("{contest}/report").body == report
  })
}

test "a refused password change ends no token" {
  with_server(() => {
    anns = [sign_up("ann"), log_in("ann")]
    expect change_password(anns[0], "a wrong password", "a safe password").status() == 403
    expect change_password(anns[0], "ann password", "short").status() == 400
    for ann in anns { expect ann.get("/contests").status() == 200 }
  })
}

test "a new password is held to the rules for signing up, and no password is written down" {
  with_server(() => {
    (ann, since) = (sign_up("ann"), checkpoint())
    for bad in ["", "short", "password", "x".repeat(4_097)] {
      expect is_refused(anonymous().post("/join", credentials("bo", bad)), 400, "bad_password")
      expect is_refused(change_password(ann, "ann password", bad), 400, "bad_password")
    }

    expect ann.post("/password", `{"new_password":"a safe password"}`).status() == 400
    expect change_password(anonymous(), "ann password", "a safe password").status() == 401
    expect change_password(ann, "ann password", "a safe password").status() == 200
    for password in ["ann password", "a safe password"] {
      expect since.places_reached(password).is_empty()
      expect scenarios.count_writes_containing(password) == 0
    }
  })
}

test "repeating a request from before a password change gets no way in" {
  with_server(() => {
    sent = credentials("ann", "ann password")
    _ = with_key(anonymous(), "join").post("/join", sent)
    logged_in = with_key(anonymous(), "login").post("/login", sent)
    ann = with_key(as_user("ann").with_login(logged_in), "change")
    expect change_password(ann, "ann password", "a safe password").status() == 200

    expect change_password(ann, "ann password", "a safe password").status() == 401
    expect with_key(anonymous(), "join").post("/join", sent).status() == 409
    expect with_key(anonymous(), "login").post("/login", sent).status() == 401
  })
}

test "a request that's still arriving when its password changes saves nothing" {
  with_server(() => {
    (ann, thief) = (sign_up("ann"), log_in("ann").with_slow_body(5s))
    path = "{publish(log_in("olga"))}/entry"
    (sealed, changed) = tasks.all(
      () => thief.put(path, any_entry),
      () => {
        scenarios.wait(1s)
        change_password(ann, "ann password", "a safe password")
      },
    )

    expect sealed.status() == 401
    expect as_user("ann").with_login(changed).get(path).status() == 404
  })
}

test "a trial that's still arriving when its password changes isn't answered" {
  with_server(() => {
    (olga, ann, thief) = (log_in("olga"), sign_up("ann"), log_in("ann").with_slow_body(5s))
    contest = publish(olga)
    expect olga.post("{contest}/close", "").status() == 204
    (tried, changed) = tasks.all(
      () => thief.post("{contest}/trial", any_entry),
      () => {
        scenarios.wait(1s)
        change_password(ann, "ann password", "a safe password")
      },
    )

    expect changed.status() == 200 and tried.status() == 401
  })
}

test "of password changes that race, one wins, and a login that races with them gets nothing" {
  with_server(() => {
    (clients, passwords) =
      ([sign_up("ann"), log_in("ann")], ["a safe password", "a thief's password"])
    replies = simulate(only: [], () => tasks.map_index(3, i => {
      if i == 2 { return try_log_in("ann", "ann password") }
      change_password(clients[i], "ann password", passwords[i])
    }))

    expect replies[..2].count(it => it.status() == 200) == 1
    for i, password in passwords {
      expect (try_log_in("ann", password).status() == 200) == (replies[i].status() == 200)
    }

    for i, reply in replies {
      if reply.status() != 200 { continue }
      expect as_user("ann").with_login(reply).get("/contests").status()
        == if i == 2 { 401 } else { 200 }
    }
  })
}

test "whatever fails, a password changes just if its earlier tokens end" {
  with_server(() => {
    (ann, thief) = (sign_up("ann"), log_in("ann"))
    changed = simulate(() => change_password(ann, "ann password", "a safe password"))
    power_loss()
    start([])

    has_changed = try_log_in("ann", "a safe password").status() == 200
    expect has_changed or changed.end is not :status(200)
    for reply in [thief.get("/contests"), try_log_in("ann", "ann password")] {
      expect reply.status() == if has_changed { 401 } else { 200 }
    }
  })
}
