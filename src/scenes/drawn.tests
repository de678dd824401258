// What the server should answer about drawn queries and estimates, by the slow model. It has no
// tests, and shares no logic with the program.
import json
import ../graph { Order, Position, TableSet }
import ../model { Dice, Fraction }
import ../planner { Counts }
import ../ranking { Scoring }
import ./helpers { SentQuery }

// Neither the tables nor the queries are in alphabetical order.
const table_names: List<Text> = ["t", "tt", "z", "b", "t_t", "A", "a", "9"]

pub data Drawn { name: Text, joins: List<(Position, Position)>, orders: List<Order>, truth: Counts }

pub fn named(order: [Position]) -> List<Text> { order.map(at => table_names[at]) }

pub fn step_name(step: TableSet) -> Text {
  named(List.filled_by(8, at => Position(at)).filter(at => Int(step) / 2.pow(at) % 2 == 1))
    .join("+")
}

pub fn Drawn.steps(self) -> List<TableSet> {
  Set.of(@orders.flat_map(model.steps_of)).keys().sorted_by(step => (step.count_ones(), step))
}

pub fn Drawn.by_name(self, counts: Counts) -> Map<Text, Int> {
  Map.of(@steps(), step => (step_name(step), Int(counts[step])))
}

pub fn Drawn.true_cost(self, estimates: Counts) -> Int {
  model.true_cost(@orders, @truth, estimates)
}

pub fn Drawn.ratio(self, estimates: Counts) -> Fraction {
  model.ratio(@true_cost(estimates), @true_cost(@truth))
}

pub fn Drawn.sent(self, counts: Counts) -> SentQuery {
  SentQuery {
    name: @name,
    tables: copy table_names[..@orders[0].size],
    joins: @joins
      .filter(((left, right)) => left != right)
      .map(((left, right)) => named([left, right])),
    counts: @by_name(counts),
  }
}

fn Drawn.mended(self, estimates: Counts, step: TableSet) -> Counts {
  var mended = copy estimates
  mended[step] = @truth[step]
  mended
}

// What a team should be told about this query, as JSON.
pub fn Drawn.report(self, estimates: Counts) -> Text {
  (plan, cost) = (model.plan(@orders, estimates), @true_cost(estimates))
  var correction = "null", lowest = cost
  for step in @steps() {
    mended = @mended(estimates, step)
    mended_cost = @true_cost(mended)
    if mended_cost >= lowest { continue }
    lowest = mended_cost
    correction = json.object()
      .put("step", step_name(step))
      .put("estimate", Int(estimates[step]))
      .put("true_count", Int(@truth[step]))
      .put("order", named(model.plan(@orders, mended)))
      .put("true_cost", lowest)
      .put("saving", cost - lowest)
      .finish()
  }

  json.object()
    .put("name", @name)
    .put("order", named(plan))
    .put("estimated_cost", model.cost(estimates, plan))
    .put("true_cost", cost)
    .put("best_cost", @true_cost(@truth))
    .put("ratio", @ratio(estimates).thousandths())
    .raw("correction", correction)
    .finish()
}

// A team's estimates differ from one query to the next, so that mixing them up would show.
pub fn estimates_for(dice: Dice, query_at: Int) -> Counts {
  Dice { ..dice, seed: dice.seed +% u64(query_at) }.counts()
}

pub fn guessed(queries: [Drawn], dice: Dice) -> List<SentQuery> {
  List.filled_by(queries.size, at => queries[at].sent(estimates_for(dice, at)))
}

pub fn total_cost(queries: [Drawn], dice: Dice) -> Int {
  List.filled_by(queries.size, at => queries[at].true_cost(estimates_for(dice, at))).sum()
}

pub fn ratios(queries: [Drawn], dice: Dice) -> List<Fraction> {
  List.filled_by(queries.size, at => queries[at].ratio(estimates_for(dice, at)))
}

pub fn does_better(queries: [Drawn], scoring: Scoring, one: Dice, other: Dice) -> Bool {
  match scoring {
    :sum => total_cost(queries, one) < total_cost(queries, other)
    :ratio =>
      model.product(ratios(queries, one)).is_less_than(model.product(ratios(queries, other)))
  }
}

// The name of the query to fix first, as JSON. This tries every step of every query.
pub fn fix_first(queries: [Drawn], scoring: Scoring, dice: Dice) -> Text {
  var name = "null", most = model.fraction(if scoring is :sum { 0 } else { 1 }, 1)
  for at, query in queries {
    estimates = estimates_for(dice, at)
    before = query.true_cost(estimates)
    for step in query.steps() {
      after = query.true_cost(query.mended(estimates, step))
      gain = match scoring {
        :sum => model.fraction(before - after, 1)
        :ratio => model.fraction(before + 1, after + 1)
      }

      if most.is_less_than(gain) { (name, most) = (json.quote(query.name), gain) }
    }
  }

  name
}

// What a trial should answer, as JSON.
pub fn trial(queries: [Drawn], scoring: Scoring, dice: Dice) -> Text {
  var heading = json.object().put("cost", total_cost(queries, dice))
  if scoring is :ratio {
    heading = heading.put("score", model.mean(ratios(queries, dice)))
  }

  reports = List.filled_by(queries.size, at => queries[at].report(estimates_for(dice, at)))
  heading.put("best_cost", queries.sum(it => it.true_cost(it.truth)))
    .raw("fix_first", fix_first(queries, scoring, dice))
    .raw("queries", "[{reports.join(",")}]")
    .finish()
}

pub type Team = cy | ann | bo

// What everyone should be told about the query at `at`, as JSON.
pub fn query_ranking(queries: [Drawn], at: Int, entries: Map<Team, Dice>) -> Text {
  query = queries[at]
  costs = entries
    .map((team, dice) => (query.true_cost(estimates_for(dice, at)), Text(team.name)))
    .sorted()
  standings = costs.map(((cost, name)) => {
    dice = entries.get(Team.from_name(name) else panic("it's a team")) else panic("it entered")
    estimates = estimates_for(dice, at)
    json.object()
      .put("rank", 1 + (costs.find_where(it => it.0 == cost) else panic("it's listed")))
      .put("team", name)
      .put("order", named(model.plan(query.orders, estimates)))
      .put("true_cost", cost)
      .put("ratio", query.ratio(estimates).thousandths())
      .finish()
  })

  json.object()
    .put("name", query.name)
    .put("best_cost", query.true_cost(query.truth))
    .raw("standings", "[{standings.join(",")}]")
    .finish()
}
