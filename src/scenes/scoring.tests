// Ranking by sum and by ratio.
import server/scenarios { start }
import ./helpers {
  Draft, enter_four_teams, entry_missing, fields, log_in, publish, shop, shop_and_big, sign_up,
  standings, with_server,
}

with scenarios

const scored: List<Text> = ["rank", "team", "cost", "score"]

test "a sum contest ranks by cost, has no score, and says to fix the largest saving first" {
  with_server(() => {
    olga = log_in("olga")
    contest = publish(olga, Draft { queries: shop_and_big })
    enter_four_teams([contest])
    expect olga.post("{contest}/close", "").status() == 204

    (cy, dee) = (log_in("cy"), log_in("dee"))
    expect standings(cy.get("{contest}/ranking"), ["team", "cost"])
      == [`"dee" 1000790`, `"ann" 1005090`, `"bob" 1100790`, `"cy" 1105090`]
    for result in ["ranking", "report"] {
      expect not cy.get("{contest}/{result}").body.contains("score")
    }

    hints: List<Text> = ["queries.0.ratio", "queries.1.ratio", "fix_first"]
    expect fields(cy.get("{contest}/report"), hints) == `6437 1100 "big"`
    expect fields(dee.get("{contest}/report"), hints) == "1000 1000 null"
  })
}

test "a ratio contest ranks the same plans by score, and says to fix the largest ratio first" {
  with_server(() => {
    olga = log_in("olga")
    by_sum = publish(olga, Draft { queries: shop_and_big })
    by_ratio = publish(olga, Draft { scoring: :ratio, open_results: true, queries: shop_and_big })
    enter_four_teams([by_sum, by_ratio])
    start([])
    for contest in [by_sum, by_ratio] { expect olga.post("{contest}/close", "").status() == 204 }

    cy = log_in("cy")
    expect cy.get("{by_ratio}/ranking").int_at("best_cost") == 1_000_790
    expect standings(cy.get("{by_ratio}/ranking"), scored) == [
      `1 "dee" 1000790 1000`,
      `2 "bob" 1100790 1049`,
      `3 "ann" 1005090 2537`,
      `4 "cy" 1105090 2661`,
    ]

    report = cy.get("{by_ratio}/report")
    expect fields(report, ["rank", "score", "fix_first"]) == `4 2661 "shop"`
    expect report.json_at("queries") == cy.get("{by_sum}/report").json_at("queries")
    expect fields(report, ["0.correction.saving", "1.correction.saving"], "queries.")
      == "4300 100000"
  })
}

test "two teams tie by ratio at different costs" {
  queries = [shop(1, 0, 0, name: "p"), shop(7, 0, 0, name: "q"), shop(15, 0, 0, name: "r")]
  misses: List<(Text, List<Text>)> = [
    ("ann", ["r"]),
    ("bob", ["p", "q"]),
    ("cy", ["q"]),
    ("dee", ["p", "q", "r"]),
  ]
  with_server(() => {
    olga = log_in("olga")
    contest = publish(olga, Draft { scoring: :ratio, queries })
    for (name, missed) in misses {
      expect sign_up(name).put("{contest}/entry", entry_missing(queries, missed)).status() == 200
    }

    expect olga.post("{contest}/close", "").status() == 204
    expect standings(log_in("ann").get("{contest}/ranking"), scored)
      == [`1 "cy" 7 2000`, `2 "ann" 15 2520`, `2 "bob" 8 2520`, `4 "dee" 23 6350`]
  })
}

test "two teams with the same cost and score don't tie if their exact ratios differ" {
  queries = [
    shop(999_999_999_999, 0, 0, name: "w"),
    shop(999_999_999_999, 0, 0, name: "x"),
    shop(1_000_000_000_000, 0, 0, name: "y"),
    shop(999_999_999_998, 0, 0, name: "z"),
  ]

  with_server(() => {
    (olga, ann, bob) = (log_in("olga"), sign_up("ann"), sign_up("bob"))
    contest = publish(olga, Draft { scoring: :ratio, queries })
    expect ann.put("{contest}/entry", entry_missing(queries, ["w", "x"])).status() == 200
    expect bob.put("{contest}/entry", entry_missing(queries, ["y", "z"])).status() == 200
    expect olga.post("{contest}/close", "").status() == 204

    expect standings(ann.get("{contest}/ranking"), scored)
      == [`1 "bob" 1999999999998 1000000000`, `2 "ann" 1999999999998 1000000000`]
    expect ann.get("{contest}/report").text_at("fix_first") == "w"
    expect fields(bob.get("{contest}/report"), ["fix_first", "queries.2.ratio"])
      == `"y" 1000000000001000`
  })
}
