// Sealing an entry, reading it back and sending it on. test/memory.py really fills memory.
import json
import runtime
import server/scenarios { checkpoint }
import ./helpers {
  any_entry, entry, estimates_of, fields, film, is_refused, log_in, poor_entry, publish, shop,
  shop_only, sign_up, standings, with_server,
}

with scenarios

test "a team may replace its entry until closing, and only it can read it" {
  with_server(() => {
    (olga, ann, bo) = (log_in("olga"), sign_up("ann"), sign_up("bo"))
    contest = publish(olga)
    path = "{contest}/entry"
    (first, second) = (entry([shop(1, 2), film(3, 4)]), entry([shop(5, 6), film(7, 8)]))
    expect olga.put(path, first).status() == 403
    expect ann.put("/contests/nothing/entry", first).status() == 404
    expect ann.put(path, first).text_at("team") == "ann"
    expect ann.put(path, second).status() == 200

    expect olga.post("{contest}/close", "").status() == 204
    for team in [ann, bo] { expect team.put(path, first).text_at("error") == "closed" }
    expect ann.get(path).json_at("estimates.shop") == `{"c+o":5,"o+i":6,"c+o+i":1}`
    expect bo.get(path).status() == 404 and olga.get(path).status() == 404
  })
}

test "a bad entry is refused whole, and the earlier one stands" {
  with_server(() => {
    (path, ann) = ("{publish(log_in("olga"))}/entry", sign_up("ann"))
    expect ann.put(path, entry([shop(0, 1_000_000_000_000), film(3, 4)])).status() == 200

    good = entry([shop(11, 22), film(33, 44)])
    for (bad, field) in [
      (`{"estimates":{}}`, "estimates.shop"),
      (good.replace("film", "movie"), "estimates.movie"),
      (good.replace(`"r+m":44,`, ""), "estimates.film.r+m"),
      (good.replace("r+m\":44", "a+m\":44"), "estimates.film.a+m"),
      (good.replace("44", "-1"), "estimates.film.r+m"),
      (good.replace("44", "4.5"), "estimates.film.r+m"),
      (good.replace("44", "1000000000001"), "estimates.film.r+m"),
    ] {
      reply = ann.put(path, bad)
      expect reply.status() == 400 and reply.text_at("field") == field
    }

    expect ann.put(path, good.replace(`"r+m":44`, `"r+m":44,"r+m":45`)).status() == 400
    expect ann.get(path).int_at("estimates.shop.o+i") == 1_000_000_000_000
  })
}

test "a first entry that's refused for memory isn't kept" {
  with_server(() => {
    (path, ann) = ("{publish(log_in("olga"))}/entry", sign_up("ann"))
    rows = scenarios.stored_rows()
    runtime.simulate_memory_shortage(true)
    refused = ann.put(path, any_entry)
    runtime.simulate_memory_shortage(false)
    expect is_refused(refused, 507, "memory") and refused.contains("open to all")
    expect ann.get(path).status() == 404 and scenarios.stored_rows() == rows
  })
}

test "a count may be written with a point, but not with an exponent" {
  with_server(() => {
    (path, ann) = ("{publish(log_in("olga"), shop_only)}/entry", sign_up("ann"))
    expect ann.put(path, poor_entry.replace("800", "800.0")).status() == 200
    reply = ann.put(path, poor_entry.replace("800", "8e2"))
    expect reply.status() == 400 and reply.text_at("field") == "estimates.shop.c+o"
    expect ann.get(path).json_at("estimates.shop.c+o") == "800"
  })
}

fn is_sealed_just_after(reply: scenarios.Reply, sent_at: Int) -> Bool {
  sent_at <= json.decode<Moment>(reply.json_at("sealed_at")).ms() < sent_at + 1000
}

test "an entry is sent on just as it's read, and becomes its sender's" {
  with_server(() => {
    (olga, ann, bob, eve) = (log_in("olga"), sign_up("ann"), sign_up("bob"), sign_up("eve"))
    a = publish(olga, shop_only)
    expect ann.put("{a}/entry", poor_entry).status() == 200
    expect olga.post("{a}/withdraw", "").status() == 204
    b = publish(olga, shop_only)
    shown = ann.get("{a}/entry").body

    scenarios.wait(1m)
    sent_at = checkpoint().at
    resent = ann.put("{b}/entry", shown)
    expect resent.status() == 200 and is_sealed_just_after(resent, sent_at)

    anns = ann.get("{b}/entry").body
    scenarios.wait(1m)
    expect bob.put("{b}/entry", shown).text_at("team") == "bob"
    expect ann.get("{b}/entry").body == anns
    expect olga.post("{b}/close", "").status() == 204
    expect standings(eve.get("{b}/ranking"), ["rank", "team", "cost"])
      == [`1 "ann" 5090`, `1 "bob" 5090`]

    tried = eve.post("{b}/trial", shown)
    expect fields(tried, ["cost", "best_cost", "fix_first"]) == `5090 790 "shop"`
    expect not tried.body.contains("team")
  })
}

test "an entry or a trial takes no other field, and those two only as an entry shows them" {
  with_server(() => {
    (olga, ann) = (log_in("olga"), sign_up("ann"))
    contest = publish(olga, shop_only)
    expect ann.put("{contest}/entry", poor_entry).status() == 200
    shown = ann.get("{contest}/entry")
    (team, sealed_at) = (shown.json_at("team"), shown.json_at("sealed_at"))
    with_rank = shown.body.replace(`"team"`, `"rank":1,"team"`)
    expect is_refused(ann.put("{contest}/entry", with_rank), 400, "unknown_name")

    for (bad, field) in [
      (with_rank, "rank"),
      ("\{\"team\":{team},\"sealed_at\":{sealed_at}}", "estimates"),
      (shown.body.replace(team, "7"), "team"),
      (shown.body.replace(team, "null"), "team"),
      (shown.body.replace(sealed_at, `"yesterday"`), "sealed_at"),
      (shown.body.replace(sealed_at, "null"), "sealed_at"),
    ] {
      for reply in [ann.put("{contest}/entry", bad), ann.post("{contest}/trial", bad)] {
        expect reply.status() == 400 and reply.text_at("field") == field
      }
    }
  })
}

type Signer = own | rival | organizer | other(Text)

test "whatever name and time are sent, an entry is its sender's, and is judged by its estimates" (
  signer: Signer,
  sealed_at: Moment,
  is_perfect: Bool,
) {
  name: Text = match signer {
    :own => "ann"
    :rival => "bob"
    :organizer => "olga"
    :other(text) => text
  }

  guesses = [if is_perfect { shop(5000, 700, 90) } else { shop(800, 900, 100) }]
  plain = entry(guesses)
  signed = json.object()
    .put("team", name)
    .put("sealed_at", sealed_at)
    .put("estimates", estimates_of(guesses))
    .finish()

  with_server(() => {
    (olga, ann, bob) = (log_in("olga"), sign_up("ann"), sign_up("bob"))
    contest = publish(olga, shop_only)
    expect bob.put("{contest}/entry", poor_entry).status() == 200
    (bobs, sent_at) = (bob.get("{contest}/entry").body, checkpoint().at)
    for reply in [ann.put("{contest}/entry", signed), ann.get("{contest}/entry")] {
      expect reply.status() == 200 and reply.text_at("team") == "ann"
      expect is_sealed_just_after(reply, sent_at)
    }

    expect bob.get("{contest}/entry").body == bobs
    expect olga.post("{contest}/close", "").status() == 204
    expect standings(bob.get("{contest}/ranking"), ["team", "cost"])
      == [if is_perfect { `"ann" 790` } else { `"ann" 5090` }, `"bob" 5090`]
    expect ann.post("{contest}/trial", signed).body == ann.post("{contest}/trial", plain).body
  })
}
