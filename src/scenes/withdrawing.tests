// Ending a contest without judging it.
import json
import tasks
import server/scenarios { start }
import ./helpers {
  Draft, entry, film, invite, is_refused, log_in, perfect_entry, poor_entry, publish, shop,
  shop_only, sign_up, with_server,
}

with scenarios

test "a mistaken contest can be ended without giving away its replacement" {
  with_server(() => {
    (olga, ann) = (log_in("olga"), sign_up("ann"))
    (mistaken, replacement) = (publish(olga), publish(olga))
    expect ann.put("{mistaken}/entry", entry([shop(800, 900), film(1, 2)])).status() == 200
    expect ann.post("{mistaken}/withdraw", "").status() == 403
    expect olga.post("/contests/nothing/withdraw", "").status() == 404
    expect olga.post("{mistaken}/withdraw", "").status() == 204

    expect is_refused(olga.post("{mistaken}/close", ""), 409, "withdrawn")
    expect is_refused(ann.get("{mistaken}/truth"), 409, "withdrawn")

    estimates = ann.get("{mistaken}/entry").json_at("estimates")
    expect ann.put("{replacement}/entry", json.object().raw("estimates", estimates).finish())
        .status()
      == 200
    expect olga.post("{replacement}/close", "").status() == 204
    expect ann.get("{replacement}/report").int_at("cost") == 918278645 + 15
  })
}

test "after a restart, a withdrawn contest still refuses all but a team's reading its own entry" {
  with_server(() => {
    (olga, ann, bob) = (log_in("olga"), sign_up("ann"), sign_up("bob"))
    contest = publish(olga, shop_only)
    expect ann.put("{contest}/entry", poor_entry).status() == 200
    expect ann.post("{contest}/withdraw", "").status() == 403
    expect olga.post("{contest}/withdraw", "").status() == 204

    start([])
    for client in [olga, ann] {
      for result in ["truth", "ranking", "report"] {
        expect is_refused(client.get("{contest}/{result}"), 409, "withdrawn")
      }
    }

    for reply in [
      olga.post("{contest}/close", ""),
      olga.post("{contest}/withdraw", ""),
      invite(olga, contest, "ann"),
      bob.put("{contest}/entry", perfect_entry),
    ] {
      expect is_refused(reply, 409, "withdrawn")
    }

    expect ann.get("{contest}/entry").int_at("estimates.shop.c+o") == 800
    expect bob.get("{contest}/entry").status() == 404
  })
}

test "a withdrawn contest stays hidden when another closes, and that one can't be withdrawn" {
  with_server(() => {
    (olga, bob) = (log_in("olga"), sign_up("bob"))
    (withdrawn, closed) = (publish(olga), publish(olga, Draft { invite_only: true }))
    expect olga.post("{withdrawn}/withdraw", "").status() == 204
    expect olga.post("{closed}/close", "").status() == 204
    expect is_refused(olga.post("{closed}/withdraw", ""), 409, "closed")
    expect is_refused(bob.get("{withdrawn}/truth"), 409, "withdrawn")
  })
}

test "of a closing and a withdrawal that race, just one happens" {
  with_server(() => {
    olga = log_in("olga")
    contest = publish(olga)
    replies = simulate(
      only: [],
      () => tasks.map(["close", "withdraw"], it => olga.post("{contest}/{it}", "")),
    )
    if replies[0].status() == 204 {
      expect is_refused(replies[1], 409, "closed") and olga.get("{contest}/truth").status() == 200
    } else {
      expect replies[1].status() == 204 and is_refused(replies[0], 409, "withdrawn")
      expect is_refused(olga.get("{contest}/truth"), 409, "withdrawn")
    }
  })
}
