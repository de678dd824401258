// What no reply and no log may give away: true counts, and other teams' estimates.
import server/scenarios { anonymous, checkpoint, TestClient }
import server/two_worlds
import ./helpers {
  any_entry, change_password, Draft, entry, entry_missing, film, invite, is_refused, log_in,
  path_of, publish, SentQuery, shop, shop_and_film, shop_only, sign_up, with_key, with_server,
}

with scenarios

fn try_account_writes(contest: Str, clients: [TestClient]) {
  for client in clients {
    _ = change_password(client, "a wrong password", "a new password")
    _ = invite(client, contest, "ann")
  }
}

fn try_other_writes(contest: Str, clients: [TestClient]) {
  try_account_writes(contest, clients)
  for client in clients {
    for action in ["close", "withdraw"] { _ = client.post("{contest}/{action}", "") }
  }
}

fn send_trials(contest: Str, clients: [TestClient], bodies: [Text]) {
  for client in clients {
    for body in bodies { _ = client.post("{contest}/trial", body) }
  }
}

// ## True counts

test "a refused contest's true counts aren't repeated in the error or the log" {
  with_server(() => {
    (olga, since, secret) = (log_in("olga"), checkpoint(), "918273645")
    for bad in [
      "-{secret}",
      "{secret}0000",
      "{secret}.5",
      "\"{secret}\"",
      "[{secret}]",
      "{secret} x",
    ] {
      reply = olga.post("/contests", Draft {}.body().replace(secret, bad))
      expect reply.status() == 400 and not reply.contains(secret)
    }

    expect not olga.post("/contests", Draft {}.body()).contains(secret)
    expect since.places_reached(secret).is_empty()
  })
}

// In the next two tests, these are right in one world, right in the other, and refused in both.
fn shop_guesses() -> List<Text> {
  [5000, 6, -1].map(c_o => entry([shop(c_o, 700), film(10, 40)]))
}

// The two worlds differ in the true counts, and in which plan is best. The organizer knows them,
// and shows it here by the reply to a repeat of her request.
test "before closing, no reply to a team depends on the true counts" {
  body = each(Draft {}, Draft { scoring: :ratio, open_results: true }).body()
  two_worlds.run(with_server, worlds => {
    (olga, ann, bo) = (log_in("olga"), sign_up("ann"), sign_up("bo"))
    keyed = olga.with_header("idempotency-key", "k")
    created = worlds.secretly_either(
      owner: keyed,
      outsiders: [ann, bo, anonymous()],
      () => keyed.post("/contests", body),
      () => keyed.post("/contests", body.replace("5000", "6").replace("918273645", "0")),
    )

    _ = keyed.post("/contests", body)

    contest = path_of(created)
    path = "{contest}/entry"
    for guess in shop_guesses() { _ = ann.put(path, guess) }
    _ = ann.put(path, entry([shop(5000, 700), film(10, 40)]).replace(`"c+o":5000,`, ""))

    // In one world, this is every true count exactly.
    expect ann.put(path, entry(shop_and_film)).status() == 200
    _ = ann.get("{contest}/queries/shop/ranking")
    send_trials(contest, [ann, bo, anonymous()], shop_guesses())
    try_other_writes(contest, [ann, bo, anonymous()])
  })
}

test "after a withdrawal, no reply to a team depends on the true counts" {
  body = each(Draft {}, Draft { scoring: :ratio, open_results: true }).body()
  two_worlds.run(with_server, worlds => {
    (olga, ann) = (log_in("olga"), sign_up("ann"))
    keyed = olga.with_header("idempotency-key", "k")
    created = worlds.secretly_either(
      owner: keyed,
      outsiders: [ann, anonymous()],
      () => keyed.post("/contests", body),
      () => keyed.post("/contests", body.replace("5000", "6").replace("918273645", "0")),
    )

    _ = keyed.post("/contests", body)
    contest = path_of(created)
    expect ann.put("{contest}/entry", entry([shop(5000, 700), film(10, 40)])).status() == 200
    expect olga.post("{contest}/withdraw", "").status() == 204
    try_other_writes(contest, [olga, ann, anonymous()])
    send_trials(contest, [ann, anonymous()], shop_guesses())
    for page in ["entry", "ranking", "truth", "report", "queries/shop/ranking"] {
      _ = ann.get("{contest}/{page}")
    }
  })
}

// ## Entries

test "before closing, nobody else can tell what a team has sealed, or whether it has" {
  invite_only = each(false, true)
  two_worlds.run(with_server, except: ["POST /contests/:id/close"], worlds => {
    (olga, ann, bo) = (log_in("olga"), sign_up("ann"), sign_up("bo"))
    contest = publish(olga, Draft { invite_only })
    path = "{contest}/entry"
    _ = invite(olga, contest, "ann")
    _ = worlds.secretly(
      owner: ann,
      outsiders: [olga, bo, anonymous()],
      () => ann.put(path, any_entry),
    )
    for outsider in [olga, bo, anonymous()] {
      _ = change_password(outsider, "a wrong password", "a new password")
      for team in ["ann", "bo"] { _ = invite(outsider, contest, team) }
    }

    _ = bo.put(path, any_entry)
    send_trials(contest, [olga, bo, anonymous()], [any_entry])
  })
}

test "sealed estimates never reach the log, whether they're accepted, bad or late" {
  with_server(() => {
    (olga, ann, since, secret) = (log_in("olga"), sign_up("ann"), checkpoint(), 564738291)
    (contest, body) = (publish(olga, shop_only), entry([shop(secret, 900, 100)]))
    expect ann.put("{contest}/entry", body).status() == 200
    for bad in ["-{secret}", "{secret}.5", "\"{secret}\""] {
      reply = ann.put("{contest}/entry", body.replace("{secret}", bad))
      expect reply.status() == 400 and reply.text_at("field") == "estimates.shop.c+o"
    }

    expect olga.post("{contest}/close", "").status() == 204
    expect is_refused(ann.put("{contest}/entry", body), 409, "closed")
    expect ann.get("{contest}/entry").int_at("estimates.shop.c+o") == secret
    expect since.was_logged("PUT /contests/:id/entry")
    expect since.places_reached("{secret}").is_empty()
  })
}

const twins: List<SentQuery> = [
  shop(5000, 700, 90, name: "one"),
  shop(5000, 700, 90, name: "other"),
]

// Ann's total and score are the same whichever she misses, so the ranking doesn't tell.
test "nobody else can tell which query a team missed, until open results have closed" {
  (draft, ending) = each(
    (Draft { scoring: :sum }, "close"),
    (Draft { scoring: :ratio }, "close"),
    (Draft { open_results: true }, "withdraw"),
    (Draft { open_results: true }, "nothing"),
  )

  two_worlds.run(with_server, except: ["POST /contests/:id/close"], worlds => {
    (olga, ann, bo) = (log_in("olga"), sign_up("ann"), sign_up("bo"))
    contest = publish(olga, Draft { ..draft, queries: twins })
    sealed = worlds.secretly_either(
      owner: ann,
      outsiders: [olga, bo, anonymous()],
      () => ann.put("{contest}/entry", entry_missing(twins, ["one"])),
      () => ann.put("{contest}/entry", entry_missing(twins, ["other"])),
    )

    expect sealed.status() == 200
    if ending != "nothing" { expect olga.post("{contest}/{ending}", "").status() == 204 }
    worlds.also_get(["{contest}/queries/one/ranking"])
    send_trials(contest, [olga, bo, anonymous()], [entry_missing(twins, ["one"])])
    try_account_writes(contest, [olga, bo, anonymous()])
  })
}

// The two entries choose the same plans, but differ in every estimate, and in their corrections.
test "open results show nothing of a team's estimates but their plans" {
  two_worlds.run(with_server, worlds => {
    (olga, ann, bo) = (log_in("olga"), sign_up("ann"), sign_up("bo"))
    contest = publish(olga, Draft { scoring: :ratio, open_results: true })
    _ = worlds.secretly_either(
      owner: ann,
      outsiders: [olga, bo, anonymous()],
      () => ann.put("{contest}/entry", entry([shop(800, 900), film(1, 2)])),
      () => ann.put("{contest}/entry", entry([shop(5, 6000, 7), film(3, 4, 7)])),
    )

    expect olga.post("{contest}/close", "").status() == 204
    expect bo.get("{contest}/queries/shop/ranking").text_at("standings.0.team") == "ann"
    send_trials(contest, [olga, bo, anonymous()], [entry([shop(800, 900), film(1, 2)])])
    try_account_writes(contest, [olga, bo, anonymous()])
  })
}

// ## Trials

test "nobody else can tell what a team has tried, even with the same idempotency key" {
  two_worlds.run(with_server, worlds => {
    (olga, ann, bo) = (log_in("olga"), with_key(sign_up("ann"), "k"), sign_up("bo"))
    contest = publish(olga, Draft { scoring: :ratio, open_results: true })
    expect bo.put("{contest}/entry", any_entry).status() == 200
    expect olga.post("{contest}/close", "").status() == 204
    (one, other) = (entry([shop(800, 900), film(1, 2)]), entry([shop(2, 1), film(4, 3)]))
    var hers = one
    _ = worlds.secretly_either(
      owner: ann,
      outsiders: [olga, bo, anonymous()],
      () => ann.post("{contest}/trial", one),
      () => {
        hers = other
        ann.post("{contest}/trial", other)
      },
    )

    // Nothing is kept for her to read, so she shows that the worlds differ by trying it again.
    expect ann.post("{contest}/trial", hers).status() == 200
    send_trials(contest, [olga, bo, with_key(bo, "k"), anonymous()], [one, other])
    try_account_writes(contest, [olga, bo, anonymous()])
  })
}

test "a trial changes no row, and its estimates reach neither the disk nor the log" {
  with_server(() => {
    (olga, ann, secret) = (log_in("olga"), sign_up("ann"), 564738291)
    (open, closed) = (publish(olga), publish(olga))
    expect ann.put("{closed}/entry", any_entry).status() == 200
    expect olga.post("{closed}/close", "").status() == 204

    (rows, since, keyed) = (scenarios.stored_rows(), checkpoint(), with_key(ann, "k"))
    tried = keyed.post("{closed}/trial", entry([shop(5000, secret), film(3, 4)]))
    expect tried.int_at("queries.0.correction.estimate") == secret
    expect keyed.post("{open}/trial", entry([shop(5000, secret), film(3, 4)])).status() == 409
    expect keyed.post("{closed}/trial", entry([shop(5000, -secret), film(3, 4)])).status() == 400

    expect scenarios.stored_rows() == rows
    expect since.places_reached("{secret}").is_empty()
    expect scenarios.count_writes_containing("{secret}") == 0
  })
}
