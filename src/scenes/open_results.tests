// The rankings by query.
import server/scenarios { anonymous, start }
import ./helpers {
  any_entry, Draft, enter_four_teams, fields, is_refused, log_in, perfect_entry, publish,
  shop_and_big, shop_only, sign_up, standings, with_server,
}

with scenarios

test "with open results, anyone is shown each team's plan for a query, even after a restart" {
  with_server(() => {
    (olga, eve) = (log_in("olga"), sign_up("eve"))
    contest = publish(olga, Draft { scoring: :ratio, open_results: true, queries: shop_and_big })
    enter_four_teams([contest])
    expect olga.post("{contest}/close", "").status() == 204

    start([])
    planned: List<Text> = ["rank", "team", "order", "true_cost", "ratio"]
    by_shop = eve.get("{contest}/queries/shop/ranking")
    expect fields(by_shop, ["name", "best_cost"]) == `"shop" 790`
    expect standings(by_shop, planned) == [
      `1 "bob" ["o","i","c"] 790 1000`,
      `1 "dee" ["o","i","c"] 790 1000`,
      `3 "ann" ["c","o","i"] 5090 6437`,
      `3 "cy" ["c","o","i"] 5090 6437`,
    ]
    expect standings(eve.get("{contest}/queries/big/ranking"), planned) == [
      `1 "ann" ["o","i","c"] 1000000 1000`,
      `1 "dee" ["o","i","c"] 1000000 1000`,
      `3 "bob" ["c","o","i"] 1100000 1100`,
      `3 "cy" ["c","o","i"] 1100000 1100`,
    ]
  })
}

test "teams that tie are listed by the bytes of their names, overall and on a query" {
  with_server(() => {
    olga = log_in("olga")
    contest = publish(olga, Draft { ..shop_only, open_results: true })
    for name in ["émile", "ann", "Zed"] {
      expect sign_up(name).put("{contest}/entry", perfect_entry).status() == 200
    }

    expect olga.post("{contest}/close", "").status() == 204
    for page in ["ranking", "queries/shop/ranking"] {
      expect standings(olga.get("{contest}/{page}"), ["rank", "team"])
        == [`1 "Zed"`, `1 "ann"`, `1 "émile"`]
    }
  })
}

test "a query's ranking in a contest with no entries has just the best cost" {
  with_server(() => {
    (olga, ann) = (log_in("olga"), sign_up("ann"))
    contest = publish(olga, Draft { ..shop_only, open_results: true })
    expect olga.post("{contest}/close", "").status() == 204
    expect ann.get("{contest}/queries/shop/ranking").body
      == `{"name":"shop","best_cost":790,"standings":[]}`
  })
}

test "a query's ranking is refused for an unknown name, then for being early, then for privacy" {
  draft = each(
    Draft {},
    Draft { open_results: false },
    Draft { open_results: true },
    Draft { scoring: :ratio },
    Draft { scoring: :ratio, open_results: true },
  )

  with_server(() => {
    (olga, ann) = (log_in("olga"), sign_up("ann"))
    (open, withdrawn, closed) = (publish(olga, draft), publish(olga, draft), publish(olga, draft))
    for contest in [open, withdrawn, closed] {
      expect ann.put("{contest}/entry", any_entry).status() == 200
    }

    expect olga.post("{withdrawn}/withdraw", "").status() == 204
    expect olga.post("{closed}/close", "").status() == 204

    expect anonymous().get("{closed}/queries/shop/ranking").status() == 401
    for client in [olga, ann] {
      expect client.get("/contests/nothing/queries/shop/ranking").status() == 404
      for contest in [open, withdrawn, closed] {
        for name in ["nope", "SHOP", "c+o", "x".repeat(33)] {
          expect client.get("{contest}/queries/{name}/ranking").status() == 404
        }
      }

      expect is_refused(client.get("{open}/queries/shop/ranking"), 409, "not_closed")
      expect is_refused(client.get("{withdrawn}/queries/shop/ranking"), 409, "withdrawn")
      shown = client.get("{closed}/queries/shop/ranking")
      expect if draft.open_results == true {
        shown.status() == 200
      } else {
        is_refused(shown, 403, "private_results")
      }
    }
  })
}
