// Why following the best move from each set of tables gives the best whole order.
part of planner

spec fn cost_through(counts: Counts, moves: Moves, joined: TableSet, next: Position) -> Int {
  rows_produced(counts, joined, next) + moves[adding(joined, next)].cost
}

// Of the tables before `end` that can be joined next, `move` has the first of the cheapest.
spec fn is_best_before(
  graph: Graph,
  counts: Counts,
  moves: Moves,
  joined: TableSet,
  move: Move,
  end: Int,
) -> Bool {
  graph.can_join(joined, move.next)
    and move.cost == cost_through(counts, moves, joined, move.next)
    and every other: Position {
      if other < end and graph.can_join(joined, other) {
        cost = cost_through(counts, moves, joined, other)
        move.cost < cost or (move.cost == cost and move.next <= other)
      }
    }
}

spec fn is_solved_from(graph: Graph, counts: Counts, moves: Moves, first: TableSet) -> Bool {
  moves[graph.all_tables()].cost == 0 and every joined in first..graph.all_tables() {
    is_best_before(graph, counts, moves, joined, moves[joined], graph.size)
  }
}

// A loose limit, which shows that no cost overflows.
spec fn are_bounded(moves: Moves) -> Bool {
  every joined in 0..256 {
    0 <= moves[joined].cost <= (255 - joined) * 1_000_000_000_000
  }
}

// The order that the moves lead to.
spec fn route(graph: Graph, moves: Moves, joined: TableSet) -> [Position] {
  decreases 255 - joined

  next = moves[joined].next
  if joined >= graph.all_tables() or not graph.can_join(joined, next) { return [] }
  [next] + route(graph, moves, adding(joined, next))
}

proof fn route_completes(graph: Graph, counts: Counts, moves: Moves, joined: TableSet) {
  require is_solved_from(graph, counts, moves, 0), joined <= graph.all_tables()
  decreases 255 - joined
  claim completes(graph, joined, route(graph, moves, joined))
  claim cost_from(counts, joined, route(graph, moves, joined)) == moves[joined].cost

  if joined < graph.all_tables() {
    route_completes(graph, counts, moves, adding(joined, moves[joined].next))
  }
}

proof fn route_is_best(
  graph: Graph,
  counts: Counts,
  moves: Moves,
  joined: TableSet,
  other: [Position],
) {
  require is_solved_from(graph, counts, moves, 0), joined <= graph.all_tables()
  require completes(graph, joined, other)
  decreases other.size
  claim beats(counts, joined, route(graph, moves, joined), other)

  route_completes(graph, counts, moves, joined)
  if other.first() is some(next) {
    route_completes(graph, counts, moves, adding(joined, next))
    route_is_best(graph, counts, moves, adding(joined, next), other[1..])
  }
}

proof fn same_steps_cost_the_same(counts: Counts, others: Counts, order: [Position], done: Int) {
  require every size in 2..=order.size {
    counts[set_of(order[..size])] == others[set_of(order[..size])]
  }

  require 0 <= done <= order.size
  decreases order.size - done
  claim cost_from(counts, set_of(order[..done]), order[done..])
    == cost_from(others, set_of(order[..done]), order[done..])

  if done < order.size { same_steps_cost_the_same(counts, others, order, done + 1) }
}

proof fn tie_break_is_strict(one: [Position], other: [Position]) {
  decreases one.size
  claim if is_no_later(one, other) and is_no_later(other, one) { one == other }

  if one.size > 0 and other.size > 0 { tie_break_is_strict(one[1..], other[1..]) }
}
