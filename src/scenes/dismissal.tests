// Dismissing an organizer.
import server/scenarios { anonymous, checkpoint, start }
import ./helpers {
  any_entry, credentials, Draft, invite, is_refused, log_in, publish, sign_up, try_log_in, with_key,
  with_server,
}

with scenarios

test "dismissing an organizer shuts out a thief, and another runs its contests" {
  with_server(() => {
    thief = log_in("olga")
    contest = publish(thief)
    start(["DISMISS_ORGANIZER=olga", "ORGANIZER_NAME=pia", "ORGANIZER_PASSWORD=pia password"])
    expect thief.post("{contest}/close", "").status() == 401
    expect is_refused(try_log_in("olga", "olga password"), 403, "shut_out")
    expect log_in("pia").post("{contest}/close", "").status() == 204
  })
}

test "a dismissed organizer's name can't come back, and its successor ends its contests" {
  with_server(() => {
    (olga, bob) = (log_in("olga"), sign_up("bob"))
    (entered, mistaken) = (publish(olga), publish(olga, Draft { invite_only: true }))
    expect bob.put("{entered}/entry", any_entry).status() == 200

    start(["DISMISS_ORGANIZER=olga", "ORGANIZER_NAME=pia", "ORGANIZER_PASSWORD=pia password"])
    expect olga.get("/contests").status() == 401
    expect try_log_in("olga", "olga password").status() == 403
    pia = log_in("pia")
    expect pia.post("{entered}/close", "").status() == 204
    expect bob.get("{entered}/report").int_at("rank") == 1

    start(["DISMISS_ORGANIZER=", "ORGANIZER_NAME=olga", "ORGANIZER_PASSWORD=olga password"])
    expect try_log_in("olga", "olga password").status() == 403
    expect anonymous().post("/join", credentials("olga", "other password")).status() == 409
    expect pia.post("{mistaken}/withdraw", "").status() == 204
  })
}

test "a name that's no organizer's dismisses nobody, and is warned of" {
  with_server(() => {
    clients = [log_in("olga"), sign_up("ann")]
    for name in ["ann", "nobody", "olg"] {
      since = checkpoint()
      start(["DISMISS_ORGANIZER={name}"])
      expect since.was_logged("nobody was dismissed")
      for client in clients { expect client.get("/contests").status() == 200 }
    }
  })
}

test "an organizer is dismissed by any name that it logs in with, even as it's added" {
  with_server(() => {
    start(["ORGANIZER_NAME=pia@uni.example", "DISMISS_ORGANIZER=PIA@uni.example"])
    expect is_refused(try_log_in("pia@uni.example", "olga password"), 403, "shut_out")

    since = checkpoint()
    start([])
    expect not since.was_logged("nobody was dismissed")
  })
}

test "what an organizer did stands once it's dismissed, and it can't repeat it" {
  with_server(() => {
    (olga, ann) = (log_in("olga"), sign_up("ann"))
    (contest, keyed) = (publish(olga, Draft { invite_only: true }), with_key(olga, "k"))
    expect invite(keyed, contest, "ann").status() == 204
    start(["DISMISS_ORGANIZER=olga"])
    expect invite(keyed, contest, "ann").status() == 401
    expect ann.put("{contest}/entry", any_entry).status() == 200
  })
}

test "whatever fails, a server that was told to dismiss an organizer never serves it" {
  with_server(() => {
    olga = log_in("olga")
    reply = simulate(() => {
      start(["DISMISS_ORGANIZER=olga"])
      olga.get("/contests")
    })

    expect reply.end is not :status(200)
    expect olga.get("/contests").status() == 401
  })
}
