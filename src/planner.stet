// The one planner, cost formula and tie-break that every team is judged with.
part proofs/planner

import ./graph { adding, completes, Graph, has_every_table, Order, Position, set_of, TableSet }

// With this limit, a whole contest's cost is still exact for a JSON reader that uses floats.
pub type Rows = Int where 0 <= it <= 1_000_000_000_000

// A number of rows for each set of tables. Only those of a query's steps matter.
pub type Counts = [Rows; 256]

// The cost formula: the sum of the rows that each join produces. The first table isn't a join.
pub spec fn cost_from(counts: Counts, joined: TableSet, order: [Position]) -> Int {
  claim result >= 0

  next = order.first() else return 0
  produced = if joined == 0 { 0 } else { counts[adding(joined, next)] }
  produced + cost_from(counts, adding(joined, next), order[1..])
}

// The tie-break: where two orders first differ, `order` has the table that the query lists earlier.
pub spec fn is_no_later(order: [Position], other: [Position]) -> Bool {
  if order.is_empty() or other.is_empty() { return order.is_empty() }
  order[0] < other[0] or (order[0] == other[0] and is_no_later(order[1..], other[1..]))
}

pub spec fn beats(counts: Counts, joined: TableSet, order: [Position], other: [Position]) -> Bool {
  (own_cost, other_cost) = (cost_from(counts, joined, order), cost_from(counts, joined, other))
  own_cost < other_cost or (own_cost == other_cost and is_no_later(order, other))
}

fn rows_produced(counts: Counts, joined: TableSet, next: Position) -> Rows {
  if joined == 0 { 0 } else { counts[adding(joined, next)] }
}

pub fn cost(counts: Counts, order: [Position]) -> Int {
  claim result == cost_from(counts, 0, order)

  // The same, without `cost_from`: the first two tables' count, the first three's, and so on.
  claim result == range_list(2, order.size + 1).sum(size => counts[set_of(order[..size])])

  var total = 0, joined: TableSet = 0
  for at, next in order {
    invariant joined == set_of(order[..at])
    invariant total + cost_from(counts, joined, order[at..]) == cost_from(counts, 0, order)
    invariant total == range_list(2, at + 1).sum(size => counts[set_of(order[..size])])

    total += rows_produced(counts, joined, next)
    joined = adding(joined, next)
  }

  total
}

// The best way to go on from a set of joined tables, and the cost from there to the end.
data Move { next: Position, cost: Int }

type Moves = [Move; 256]

fn best_move(graph: Graph, counts: Counts, moves: Moves, joined: TableSet) -> Move {
  proved require joined < graph.all_tables() and are_bounded(moves)
  claim never panics
  claim is_best_before(graph, counts, moves, joined, result, graph.size)

  var best: Move? = none
  for next in 0..graph.size {
    invariant if best is some(move) {
      move.next < next and is_best_before(graph, counts, moves, joined, move, next)
    } else {
      every other in 0..next { not graph.can_join(joined, other) }
    }

    if not graph.can_join(joined, next) { continue }
    cost = rows_produced(counts, joined, next) + moves[adding(joined, next)].cost
    if best is some(earlier) and earlier.cost <= cost { continue }
    best = Move { next, cost }
  }

  best else panic("a graph is connected")
}

// Adding a table makes a set's number larger, so each move only depends on ones already found.
fn best_moves(graph: Graph, counts: Counts) -> Moves {
  claim never panics
  claim is_solved_from(graph, counts, result, 0)

  var moves = [Move { next: 0, cost: 0 }; 256]
  for joined in reverse 0..graph.all_tables() {
    // Every set with a larger number already has its best move.
    invariant is_solved_from(graph, counts, moves, joined)

    moves[joined] = best_move(graph, counts, moves, joined)
  }

  moves
}

pub fn cheapest_order(graph: Graph, counts: Counts) -> Order {
  claim never panics
  claim terminates
  claim completes(graph, 0, result) and result.size == graph.size
  claim every other: Order {
    if completes(graph, 0, other) { beats(counts, 0, result, other) }
  }

  moves = best_moves(graph, counts)
  var order = Order(), joined: TableSet = 0
  while joined != graph.all_tables() {
    decreases 255 - joined
    invariant order.size <= joined <= graph.all_tables()
    invariant order + route(graph, moves, joined) == route(graph, moves, 0)

    next = moves[joined].next
    order.push(next)
    joined = adding(joined, next)
  }

  proof route_completes(graph, counts, moves, 0)
  proof has_every_table(graph, order)
  prove every other: Order {
    if completes(graph, 0, other) { beats(counts, 0, order, other) }
  } by {
    route_is_best(graph, counts, moves, 0, other)
  }

  order
}

// So it does no harm that a set which isn't a step is given 0 rows.
pub proof fn only_steps_matter(graph: Graph, counts: Counts, others: Counts) {
  require every step in graph.steps() { counts[step] == others[step] }
  claim every order: Order {
    if completes(graph, 0, order) { cost_from(counts, 0, order) == cost_from(others, 0, order) }
  } by {
    same_steps_cost_the_same(counts, others, order, 0)
  }

  claim cheapest_order(graph, counts) == cheapest_order(graph, others) by {
    tie_break_is_strict(cheapest_order(graph, counts), cheapest_order(graph, others))
  }
}
