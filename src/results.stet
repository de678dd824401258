// The routes that close a contest, and show what was hidden until then.
import json { Json }
import server/http { Request, Response, SignedIn, Staff }
import server/verbs { Verbs }
import ./planner
import ./query { Name, NamedCounts }
import ./ranking { Ranking, Standing }
import ./report { QueryReport, report_on }
import ./state { database }

pub fn add_routes(edit router: http.Router<Text>) {
  // Ranking the largest contest takes about 0.15 s, and a slow machine has to be able to close it.
  router.with(http.Options { cpu: 2s }, group => group.write("POST /contests/:id/close", close))
  router.read("GET /contests/:id/ranking", show_ranking)
  router.read("GET /contests/:id/report", show_report)
  router.read("GET /contests/:id/truth", show_truth)
}

fn close(caller: Staff<Text>, request: Request, id: Str) -> Response {
  database.write(request, caller, (state, _) => {
    state.close(id)
    http.empty(204)
  })
}

fn show_ranking(_: SignedIn<Text>, request: Request, id: Str) -> Ranking {
  database.read(request, state => state.ranking(id))
}

data Report is Json { team: Text, rank: Int, cost: Int, best_cost: Int, queries: List<QueryReport> }

// All that this reads is fixed once the contest has closed, so it needn't be saved.
fn show_report(caller: SignedIn<Text>, request: Request, id: Str) -> Report {
  database.read(request, state => {
    (ranking, truth) = (state.ranking(id), state.true_counts(id))
    entry = state.own_entry(caller, id)
    Standing { team, rank, cost } =
      ranking.standings.first_where(it => it.team == entry.team) else panic("every entry is ranked")

    var queries = List<QueryReport>()
    for at, query in state.contest(id).queries {
      queries.push(report_on(query, truth[at], entry.estimates[at]))
    }

    Report { team, rank, cost, best_cost: ranking.best_cost, queries }
  })
}

data QueryTruth { name: Text, true_counts: NamedCounts, best_order: List<Name>, best_cost: Int }
data Truth is Json { queries: List<QueryTruth> }

fn show_truth(_: SignedIn<Text>, request: Request, id: Str) -> Truth {
  database.read(request, state => {
    truth = state.true_counts(id)
    var queries = List<QueryTruth>()
    for at, query in state.contest(id).queries {
      best = planner.cheapest_order(query.graph, truth[at])
      queries.push(QueryTruth {
        name: query.name,
        true_counts: query.name_counts(truth[at]),
        best_order: query.name_order(best),
        best_cost: planner.cost(truth[at], best),
      })
    }

    Truth { queries }
  })
}
