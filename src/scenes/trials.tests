// Trying other estimates on a closed contest.
import tasks
import server/scenarios { anonymous, start, TestClient }
import ./helpers {
  Draft, entry, fields, film, is_refused, log_in, publish, SentQuery, shop, shop_and_big, sign_up,
  standings, with_server,
}

with scenarios

// Each team's entry and report, in full.
fn own_pages(contest: Str, teams: [TestClient]) -> List<Text> {
  teams.flat_map(team => ["entry", "report"].map(page => team.get("{contest}/{page}").body))
}

test "estimates are tried on closed contests, and leave them as they were" {
  with_server(() => {
    (olga, ann, bob, eve) = (log_in("olga"), sign_up("ann"), sign_up("bob"), sign_up("eve"))
    perfect = shop(5000, 700, 90)

    // A is a sum contest, in which ann's plan needs two corrections.
    a = publish(olga, Draft { queries: [perfect] })
    expect ann.put("{a}/entry", entry([shop(100, 9000, 90)])).status() == 200
    expect bob.put("{a}/entry", entry([perfect])).status() == 200
    expect olga.post("{a}/close", "").status() == 204
    before = own_pages(a, [ann, bob])

    sealed = ann.post("{a}/trial", entry([shop(100, 9000, 90)]))
    expect sealed.status() == 200
    expect sealed.body
      == `{"cost":5090,"best_cost":790,"fix_first":null,"queries":[`
        + `{"name":"shop","order":["c","o","i"],"estimated_cost":190,"true_cost":5090,`
        + `"best_cost":790,"ratio":6437,"correction":null}]}`
    expect sealed.json_at("queries") == ann.get("{a}/report").json_at("queries")

    once = ann.post("{a}/trial", entry([shop(5000, 9000, 90)]))
    expect fields(once, ["order", "estimated_cost", "true_cost"], "queries.0.")
      == `["c","o","i"] 5090 5090`
    expect once.text_at("fix_first") == "shop"
    expect once.json_at("queries.0.correction")
      == `{"step":"o+i","estimate":9000,"true_count":700,`
        + `"order":["o","i","c"],"true_cost":790,"saving":4300}`

    twice = ann.post("{a}/trial", entry([perfect]))
    expect fields(twice, ["cost", "queries.0.order", "queries.0.ratio", "fix_first"])
      == `790 ["o","i","c"] 1000 null`

    tied = bob.post("{a}/trial", entry([shop(700, 700, 90)]))
    expect fields(tied, ["order", "estimated_cost", "true_cost"], "queries.0.")
      == `["c","o","i"] 790 5090`
    expect fields(tied, ["step", "estimate", "true_count", "saving"], "queries.0.correction.")
      == `"c+o" 700 5000 4300`

    for restarts in [false, true] {
      if restarts { start([]) }
      expect own_pages(a, [ann, bob]) == before
      expect standings(eve.get("{a}/ranking"), ["team", "cost"]) == [`"bob" 790`, `"ann" 5090`]
    }

    // B is a ratio contest that nobody was invited to.
    b = publish(olga, Draft { invite_only: true, scoring: :ratio, queries: shop_and_big })

    expect olga.post("{b}/close", "").status() == 204
    guesses: List<SentQuery> = [shop(0, 700, 90), shop(0, 1_000_000, 0, name: "big")]
    tried = eve.post("{b}/trial", entry(guesses))
    expect fields(tried, ["cost", "best_cost", "score", "fix_first"])
      == `1105090 1000790 2661 "shop"`
    expect fields(tried, ["0.ratio", "1.ratio"], "queries.") == "6437 1100"
    expect olga.post("{b}/trial", entry(guesses)).body == tried.body
    for page in ["entry", "report"] { expect eve.get("{b}/{page}").status() == 404 }
    expect eve.get("{b}/ranking").json_at("standings") == "[]"

    for (bad, field) in [
      (entry(guesses[..1]), "estimates.big"),
      (entry([shop(1_000_000_000_001, 700, 90), guesses[1]]), "estimates.shop.c+o"),
    ] {
      for reply in [eve.post("{b}/trial", bad), eve.put("{b}/entry", bad)] {
        expect reply.status() == 400 and reply.text_at("field") == field
      }
    }

    expect eve.post("/contests/nothing/trial", entry(guesses)).status() == 404
    expect anonymous().post("{b}/trial", entry(guesses)).status() == 401
  })
}

test "a trial is refused for a bad body as an entry is, and then unless the contest has closed" {
  with_server(() => {
    (olga, ann, good) = (log_in("olga"), sign_up("ann"), entry([shop(11, 22), film(33, 44)]))
    (open, withdrawn, closed) = (publish(olga), publish(olga), publish(olga))
    expect olga.post("{withdrawn}/withdraw", "").status() == 204
    expect olga.post("{closed}/close", "").status() == 204

    for client in [olga, ann] {
      expect is_refused(client.post("{open}/trial", good), 409, "not_closed")
      expect is_refused(client.post("{withdrawn}/trial", good), 409, "withdrawn")
      expect client.post("{closed}/trial", good).status() == 200
    }

    for bad in [
      "",
      `{}`,
      `{"estimates":{}}`,
      good.replace(`{"estimates"`, `{"rank":1,"estimates"`),
      good.replace("film", "movie"),
      good.replace(`"r+m":44,`, ""),
      good.replace(`"r+m":44`, `"a+m":44`),
      good.replace(`"r+m":44`, `"r+m":44,"r+m":45`),
      good.replace("44", "-1"),
      good.replace("44", "4.5"),
    ] {
      for contest in [open, withdrawn, closed] {
        (tried, sealed) = (ann.post("{contest}/trial", bad), ann.put("{contest}/entry", bad))
        expect tried.status() == 400 and tried.body == sealed.body
      }
    }
  })
}

test "trials that race with each other, and with the contest's end, get their own answers or none" {
  ending = each("close", "withdraw")
  with_server(() => {
    (olga, teams) = (log_in("olga"), [sign_up("ann"), sign_up("bo")])
    (contest, guesses) =
      (publish(olga), [entry([shop(1, 2), film(3, 4)]), entry([shop(2, 1), film(4, 3)])])
    replies = simulate(only: [], () => tasks.map_index(3, i => {
      if i == 2 { return olga.post("{contest}/{ending}", "") }
      teams[i].post("{contest}/trial", guesses[i])
    }))

    expect replies[2].status() == 204
    for i, guess in guesses {
      later = olga.post("{contest}/trial", guess)
      expect later.status() == if ending == "close" { 200 } else { 409 }
      expect replies[i].body == later.body or is_refused(replies[i], 409, "not_closed")
    }
  })
}
