// Closing a contest, and what it then shows.
import json
import tasks
import server/scenarios { power_loss, start }
import ./helpers { any_entry, entry, film, log_in, publish, shop, sign_up, with_server }

with scenarios

test "the true counts are shown once an organizer has closed the contest" {
  with_server(() => {
    (olga, ann) = (log_in("olga"), sign_up("ann"))
    contest = publish(olga)
    expect ann.post("{contest}/close", "").status() == 403
    for client in [ann, olga] {
      expect client.get("{contest}/truth").text_at("error") == "not_closed"
    }

    expect olga.post("{contest}/close", "").status() == 204
    expect olga.post("{contest}/close", "").text_at("error") == "closed"
    expect ann.get(contest).json_at("is_closed") == "true"
    expect ann.get("{contest}/truth").json_at("queries.1")
      == `{"name":"film","true_counts":{"a+r":10,"r+m":40,"a+r+m":5},"best_order":["a","r","m"],"best_cost":15}`
  })
}

test "closing ranks the teams by the true cost of their plans" {
  with_server(() => {
    olga = log_in("olga")
    (contest, other_contest) = (publish(olga), publish(olga))
    for (name, estimates) in [
      ("perfect", entry([shop(5000, 700), film(10, 40)])),
      ("lucky", entry([shop(2, 1), film(1, 2)])),
      ("close", entry([shop(5000, 700), film(26, 25)])),
      ("zeros", entry([shop(0, 0), film(0, 0)])),
    ] {
      expect sign_up(name).put("{contest}/entry", estimates).status() == 200
    }

    outsider = sign_up("outsider")
    expect outsider.put("{other_contest}/entry", entry([shop(2, 1), film(1, 2)])).status() == 200
    expect olga.get("{contest}/ranking").text_at("error") == "not_closed"
    expect olga.post("{contest}/close", "").status() == 204

    ranking = outsider.get("{contest}/ranking")
    best = 700 + 918273645 + 10 + 5
    expect ranking.int_at("best_cost") == best and ranking.int_at("standings.size") == 4
    for at, (rank, team, excess) in [
      (1, "lucky", 0),
      (1, "perfect", 0),
      (3, "close", 30),
      (4, "zeros", 4300),
    ] {
      expect ranking.json_at("standings.{at}")
        == json.object().put("rank", rank).put("team", team).put("cost", best + excess).finish()
    }

    expect outsider.get("{other_contest}/truth").status() == 409
  })
}

test "a contest can close with no entries" {
  with_server(() => {
    olga = log_in("olga")
    contest = publish(olga)
    expect olga.post("{contest}/close", "").status() == 204
    expect olga.get("{contest}/ranking").json_at("standings") == "[]"
  })
}

test "after closing, a team is shown its plans and its best corrections" {
  with_server(() => {
    (olga, ann, bo) = (log_in("olga"), sign_up("ann"), sign_up("bo"))
    contest = publish(olga)
    expect ann.put("{contest}/entry", entry([shop(800, 900), film(1, 2)])).status() == 200
    expect bo.put("{contest}/entry", entry([shop(2, 1), film(1, 2)])).status() == 200
    expect ann.get("{contest}/report").text_at("error") == "not_closed"
    expect olga.post("{contest}/close", "").status() == 204

    report = ann.get("{contest}/report")
    expect report.text_at("team") == "ann" and report.int_at("rank") == 2
    expect report.int_at("cost") == 918278645 + 15 and report.int_at("best_cost") == 918274345 + 15
    expect report.json_at("queries.0")
      == `{"name":"shop","order":["c","o","i"],"estimated_cost":801,"true_cost":918278645,`
        + `"best_cost":918274345,"ratio":1001,`
        + `"correction":{"step":"c+o","estimate":800,"true_count":5000,`
        + `"order":["o","i","c"],"true_cost":918274345,"saving":4300}}`
    expect report.json_at("queries.1.correction") == "null"
    expect bo.get("{contest}/report").int_at("rank") == 1
    expect olga.get("{contest}/report").status() == 404
  })
}

test "an entry that races with closing is ranked just if it was accepted" {
  with_server(() => {
    (olga, teams) = (log_in("olga"), [sign_up("ann"), sign_up("bo")])
    contest = publish(olga)
    replies = simulate(only: [], () => tasks.map_index(4, i => {
      if i % 2 == 1 { return olga.post("{contest}/close", "") }
      teams[i / 2].put("{contest}/entry", any_entry)
    }))

    expect [replies[1].status(), replies[3].status()].sorted() == [204, 409]
    ranking = olga.get("{contest}/ranking")
    for (name, reply) in [("ann", replies[0]), ("bo", replies[2])] {
      expect reply.status() == if ranking.body.contains("\"{name}\"") { 200 } else { 409 }
    }
  })
}

test "whatever fails, an accepted entry is ranked, and a closed contest stays closed" {
  with_server(() => {
    (olga, ann) = (log_in("olga"), sign_up("ann"))
    contest = publish(olga)
    (sealed, closed) = simulate(() => {
      (
        ann.put("{contest}/entry", entry([shop(2, 1), film(1, 2)])),
        olga.post("{contest}/close", ""),
      )
    })

    again = olga.post("{contest}/close", "").status()
    expect again == 409 or (again == 204 and closed.end is not :status(204))
    ranking = ann.get("{contest}/ranking")
    if sealed.end is :status(200) { expect ranking.int_at("standings.0.cost") == 918274360 }

    power_loss()
    start([])
    expect ann.get("{contest}/ranking").body == ranking.body
  })
}
