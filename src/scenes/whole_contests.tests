// Whole contests, against the model: drawn ones, and one that's at every limit.
import json
import server/scenarios { kill, start, TestClient }
import ../graph { Position }
import ../model { Dice, Sketch, Sparse }
import ../planner { Counts }
import ../ranking { Scoring }
import ../state
import ./drawn {
  does_better, Drawn, estimates_for, fix_first, guessed, named, query_ranking, ratios, step_name,
  Team, total_cost, trial,
}
import ./helpers {
  Draft, entry, estimates_of, invite, is_refused, log_in, publish, sign_up, sign_up_teams,
  with_server,
}

with scenarios

data Options { invite_only: Bool = false, scoring: Scoring = :sum, open_results: Bool = false }

fn draft_of(queries: [Drawn], options: Options) -> Draft {
  Options { invite_only, scoring, open_results } = options
  Draft { invite_only, scoring, open_results, queries: queries.map(it => it.sent(it.truth)) }
}

fn check_published(shown: scenarios.Reply, queries: [Drawn], options: Options) {
  expect shown.json_at("invite_only") == "{options.invite_only}"
  expect shown.text_at("scoring") == options.scoring.name
  expect shown.json_at("open_results") == "{options.open_results}"
  for at, query in queries {
    expect shown.json_at("queries.{at}.steps") == json.encode(query.steps().map(step_name))
    joins = json.decode<List<List<Text>>>(shown.json_at("queries.{at}.joins"))
    expect joins.map(it => it.sorted()).sorted()
      == Set.of(query.sent(query.truth).joins.map(it => it.sorted())).keys().sorted()
  }
}

// `entries` has the dice that each team's last accepted entry was made from.
fn check_results(
  path: Str,
  queries: [Drawn],
  options: Options,
  entries: Map<Team, Dice>,
  clients: [TestClient],
) {
  best = queries.sum(it => it.true_cost(it.truth))
  places = entries
    .map((team, dice) => {
      ahead = entries.count((_, other) => does_better(queries, options.scoring, other, dice))
      (1 + ahead, Text(team.name))
    })
    .sorted()

  (ranking, truth) = (clients[0].get("{path}/ranking"), clients[0].get("{path}/truth"))
  expect ranking.int_at("best_cost") == best and ranking.int_at("standings.size") == places.size

  for at, query in queries {
    expect truth.json_at("queries.{at}")
      == json.object()
        .put("name", query.name)
        .put("true_counts", query.by_name(query.truth))
        .put("best_order", named(model.plan(query.orders, query.truth)))
        .put("best_cost", query.true_cost(query.truth))
        .finish()

    for client in clients {
      shown = client.get("{path}/queries/{query.name}/ranking")
      if options.open_results {
        expect shown.body == query_ranking(queries, at, entries)
      } else {
        expect is_refused(shown, 403, "private_results")
      }
    }
  }

  for team in Team.all {
    report = clients[Int(team)].get("{path}/report")
    expect report.status() == if entries.has(team) { 200 } else { 404 }
    dice = entries.get(team) else continue
    cost = total_cost(queries, dice)
    place = places.find_where(it => it.1 == team.name) else panic("it's listed")
    rank = places[place].0
    var standing = json.object().put("rank", rank).put("team", team.name).put("cost", cost)
    var heading = json.object().put("team", team.name).put("rank", rank).put("cost", cost)
    if options.scoring is :ratio {
      score = model.mean(ratios(queries, dice))
      (standing, heading) = (standing.put("score", score), heading.put("score", score))
    }

    expect ranking.json_at("standings.{place}") == standing.finish()

    reports = List.filled_by(queries.size, at => queries[at].report(estimates_for(dice, at)))
    expect report.body
      == heading.put("best_cost", best)
        .raw("fix_first", fix_first(queries, options.scoring, dice))
        .raw("queries", "[{reports.join(",")}]")
        .finish()
    expect clients[Int(team)].get("{path}/entry").json_at("estimates")
      == json.encode(estimates_of(guessed(queries, dice)))

    // A trial of the sealed estimates is the report, less its first two fields.
    tried = clients[Int(team)].post("{path}/trial", entry(guessed(queries, dice).reversed()))
    expect report.body == "\{\"team\":\"{team.name}\",\"rank\":{rank},{tried.body[1..]}"

    // Whatever an entry shows can be sent back.
    shown = clients[Int(team)].get("{path}/entry").body
    expect clients[Int(team)].post("{path}/trial", shown).body == tried.body
  }
}

fn check_withdrawn(path: Str, queries: [Drawn], entries: Map<Team, Dice>, clients: [TestClient]) {
  for team in Team.all {
    for result in ["ranking", "truth", "report", "queries/small/ranking"] {
      expect is_refused(clients[Int(team)].get("{path}/{result}"), 409, "withdrawn")
    }

    own = clients[Int(team)].get("{path}/entry")
    expect own.status() == if entries.has(team) { 200 } else { 404 }
    dice = entries.get(team) else continue
    expect own.json_at("estimates") == json.encode(estimates_of(guessed(queries, dice)))
  }
}

type Which = Int where 0 <= it <= 1

type Action =
  | seal(Which, Team, Dice)
  | trial(Which, Team, Dice)
  | invite(Which, Team)
  | close(Which)
  | withdraw(Which)
  | crash

type Actions = List<Action> where it.size <= 12

// A refusal's name is its `error`.
table Refusal     | status: Int {
  closed          | 409
  not_closed      | 409
  withdrawn       | 409
  not_invite_only | 409
  not_invited     | 403
}

// Returns whether the request was accepted.
fn check_reply(reply: scenarios.Reply, refusal: Refusal?, status_if_accepted: Int) -> Bool {
  match refusal {
    some(why) => expect is_refused(reply, why.status, why.name)
    none => expect reply.status() == status_if_accepted
  }

  refusal is none
}

// An entry's queries are sent in the opposite order to its contest's.
test "two contests agree with the model" (
  small: Sketch,
  large: Sparse,
  dice: [Dice; 2],
  options: [Options; 2],
  actions: Actions,
) {
  set_time_limit(120s)

  one = Drawn {
    name: "small",
    joins: small.joins(),
    orders: small.orders(),
    truth: dice[0].counts(),
  }

  other = Drawn {
    name: "large",
    joins: large.joins(),
    orders: large.orders(),
    truth: dice[1].counts(),
  }

  contests: List<List<Drawn>> = [[one, other], [Drawn { ..one, truth: other.truth }]]

  with_server(() => {
    (olga, clients) = (log_in("olga"), Team.all.map(team => sign_up(team.name)))
    paths = [0, 1].map(which => publish(olga, draft_of(contests[which], options[which])))
    for which, path in paths {
      check_published(olga.get(path), contests[which], options[which])
    }

    var entries = [Map<Team, Dice>(), Map<Team, Dice>()], endings: List<Refusal?> = [none, none]
    var invited = Set<(Int, Team)>()

    // So that even a short run has something to judge.
    first: List<Action> = [
      :invite(0, :bo),
      :invite(0, :cy),
      :seal(0, :bo, dice[0]),
      :seal(0, :cy, dice[1]),
    ]
    last: List<Action> = [:close(0), :close(1), :trial(0, :bo, dice[1]), :trial(1, :ann, dice[0])]
    for action in first + actions + last {
      match action {
        :seal(which, team, guess) => {
          sent = entry(guessed(contests[which], guess).reversed())
          reply = clients[Int(team)].put("{paths[which]}/entry", sent)
          may_enter = not options[which].invite_only or invited.has((which, team))
          refusal: Refusal? = if may_enter { none } else { :not_invited }
          if check_reply(reply, endings[which] else refusal, 200) { entries[which][team] = guess }
        }
        :trial(which, team, guess) => {
          sent = entry(guessed(contests[which], guess).reversed())
          reply = clients[Int(team)].post("{paths[which]}/trial", sent)
          refusal = if endings[which] == :closed {
            none
          } else {
            some(endings[which] else :not_closed)
          }

          if check_reply(reply, refusal, 200) {
            expect reply.body == trial(contests[which], options[which].scoring, guess)
          }
        }
        :invite(which, team) => {
          reply = invite(olga, paths[which], team.name)
          refusal: Refusal? = if options[which].invite_only { none } else { :not_invite_only }
          if check_reply(reply, endings[which] else refusal, 204) { invited.add((which, team)) }
        }
        :close(which) => {
          reply = olga.post("{paths[which]}/close", "")
          if check_reply(reply, endings[which], 204) { endings[which] = :closed }
        }
        :withdraw(which) => {
          reply = olga.post("{paths[which]}/withdraw", "")
          if check_reply(reply, endings[which], 204) { endings[which] = :withdrawn }
        }
        :crash => {
          kill()
          start([])
        }
      }
    }

    for which, path in paths {
      if endings[which] == :withdrawn {
        check_withdrawn(path, contests[which], entries[which], clients)
      } else {
        check_results(path, contests[which], options[which], entries[which], clients)
      }
    }
  })
}

// A scene measures a route's CPU limit in steps, so this doesn't depend on the machine or the
// build. The tables are in a chain, which keeps the bodies short. test/largest.py sends the longest
// ones.
test "a contest that's at every limit can be closed, and its results read" {
  set_time_limit(5m)

  chain = List.filled_by(graph.max_tables - 1, at => (Position(at), Position(at + 1)))
  orders = model.orders(graph.max_tables, chain)

  // The best plan costs nothing, and the one that equal estimates choose costs 6 * 10^12. The
  // search for a mean takes longest when the ratios are that large.
  dear_steps = model.steps_of(orders[0]).filter(step => step != u8.max_value())
  truth = model.counts_of(dear_steps.map(step => (step, planner.Rows(1_000_000_000_000))))
  estimates: Counts = [1; 256]
  query = Drawn { name: "", joins: chain, orders, truth }
  queries = List.filled_by(state.max_queries, at => Drawn { ..query, name: "q{at}" })
  body = entry(queries.map(it => it.sent(estimates)))

  with_server(() => {
    (olga, options) = (log_in("olga"), Options { scoring: each(Scoring.all), open_results: true })
    contest = publish(olga, draft_of(queries, options))
    check_published(olga.get(contest), queries, options)
    for team in sign_up_teams(state.max_teams) {
      expect team.put("{contest}/entry", body).status() == 200
    }

    expect olga.post("{contest}/close", "").status() == 204
    team = log_in("team0")
    for result in ["ranking", "queries/q49/ranking"] {
      expect team.get("{contest}/{result}").int_at("standings.size") == state.max_teams
    }

    expect team.get("{contest}/report").int_at("queries.49.ratio") == 6_000_000_000_001_000
    for result in ["truth", "report"] {
      expect team.get("{contest}/{result}").int_at("queries.size") == state.max_queries
    }

    expect olga.post("{contest}/trial", body).json_at("queries")
      == team.get("{contest}/report").json_at("queries")
    expect team.get("{contest}/entry").json_at("estimates.q0")
      == json.encode(query.by_name(estimates))
  })
}
