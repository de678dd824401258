// These two tests cover every route, and find a new one by themselves. src/scenes/ has the tests of
// each topic.
import server/access_test { Customer }
import server/request_search
import server/scenarios
import ./scenes/helpers {
  change_password, Draft, entry, film, invite, log_in, publish, shop, sign_up, with_server,
}

with scenarios

// A team, which has entered a contest that's open, one that has closed and one that was withdrawn.
fn set_up_team(name: Str) -> Customer {
  _ = change_password(sign_up(name), "{name} password", "{name} password")
  (olga, team, spare) = (log_in("olga"), log_in(name), log_in(name))
  open = publish(olga, Draft { invite_only: true })
  (closed, withdrawn) = (
    publish(olga, Draft { scoring: :ratio, open_results: true }),
    publish(olga, Draft { invite_only: false, scoring: :sum, open_results: false }),
  )
  _ = invite(olga, open, name)
  for contest in [open, closed, withdrawn] {
    _ = team.put("{contest}/entry", entry([shop(800, 900), film(1, 2)]))
  }

  shown = team.get("{withdrawn}/entry").body
  _ = team.put("{open}/entry", shown)
  _ = olga.post("{closed}/close", "")
  _ = olga.post("{withdrawn}/withdraw", "")
  _ = team.get("{closed}/report")
  _ = team.get("{closed}/queries/shop/ranking")
  _ = team.post("{closed}/trial", entry([shop(5, 6), film(7, 8)]))
  _ = team.post("{closed}/trial", shown)
  Customer {
    people: [team],
    staff: [olga],
    staff_only: [
      "POST /contests",
      "POST /contests/:id/close",
      "POST /contests/:id/invitations",
      "POST /contests/:id/withdraw",
    ],
    leavers: [(spare, spare.new_request("POST", "/logout", ""))],
  }
}

test "each route keeps teams apart" {
  set_time_limit(5m)

  // Every team may see and enter every contest, and once it has closed, see its results and try
  // estimates on it.
  access_test.run(with_server, set_up_team, [
    :shared("/contests"),
    :shared_input("GET /contests/:id", "id"),
    :shared_input("PUT /contests/:id/entry", "id"),
    :shared("/contests/:id/ranking"),
    :shared("/contests/:id/queries/:name/ranking"),
    :shared_input("GET /contests/:id/truth", "id"),
    :shared_input("POST /contests/:id/trial", "id"),
  ])
}

test "no sequence of requests breaks a rule" (seed: request_search.Seed) {
  request_search.run(with_server, seed, set_up_team)
}
