// Ranks the teams on one query. It's given their plans, and never their estimates.
import json { Json }
import ./graph { Order }
import ./judge
import ./planner { cost, cost_from, Counts }
import ./query { Name, Query }
import ./ratio

pub data Plan { team: Text, order: Order }

pub data QueryStanding { rank: Int, team: Text, order: List<Name>, true_cost: Int, ratio: Int }

pub data QueryRanking { name: Text, best_cost: Int, standings: List<QueryStanding> }
pub QueryRanking is Json

pub spec fn QueryStanding.shows(self, query: Query, truth: Counts, plan: Plan) -> Bool {
  @team == plan.team
    and query.spells(@order, plan.order)
    and @true_cost == cost_from(truth, 0, plan.order)
    and ratio.is_ratio(@true_cost, judge.true_cost(query.graph, truth, truth), @ratio)
}

pub spec fn show_each(
  standings: [QueryStanding],
  query: Query,
  truth: Counts,
  plans: [Plan],
) -> Bool {
  standings.size == plans.size
    and (every plan in plans {
      any standing in standings { standing.shows(query, truth, plan) }
    })
    and every standing in standings {
      any plan in plans { standing.shows(query, truth, plan) }
    }
}

pub spec fn are_ranked(standings: [QueryStanding]) -> Bool {
  every standing in standings {
    standing.rank == 1 + standings.count(other => other.true_cost < standing.true_cost)
  }
}

// As in the contest's ranking, teams that tie share a rank and are listed by name.
pub fn rank(query: Query, truth: Counts, plans: [Plan]) -> QueryRanking {
  claim result.name == query.name and result.best_cost == judge.true_cost(query.graph, truth, truth)
  claim are_ranked(result.standings) and show_each(result.standings, query, truth, plans)

  best_cost = judge.true_cost(query.graph, truth, truth)
  costs = plans.map(plan => cost(truth, plan.order))
  var standings = List<QueryStanding>()
  for at, plan in plans {
    invariant standings.map(it => it.true_cost) == costs[..at]
    invariant standings.size == at
    invariant every i in 0..at { standings[i].shows(query, truth, plans[i]) }
    invariant every it in standings { it.rank == 1 + costs.count(other => other < it.true_cost) }

    standings.push(QueryStanding {
      rank: 1 + costs.count(other => other < costs[at]),
      team: plan.team,
      order: query.name_order(plan.order),
      true_cost: costs[at],
      ratio: ratio.thousandths(costs[at], best_cost),
    })
  }

  prove are_ranked(standings)
  standings.sort_by(standing => (standing.rank, standing.team[..]))
  QueryRanking { name: query.name, best_cost, standings }
}
