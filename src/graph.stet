// The shape of a query: which of its tables can be joined, and so which join orders it allows.
part proofs/graph

pub const max_tables = 8

pub type TableCount = Int where 2 <= it <= max_tables

// Where a table is in its query's list of tables.
pub type Position = Int where 0 <= it < max_tables

// A bit for each position.
pub type TableSet = u8

// Tables, in the order that they're joined.
pub type Order = List<Position>

pub fn has(set: TableSet, position: Position) -> Bool { set & (u8(1) << position) != 0 }

pub fn adding(set: TableSet, position: Position) -> TableSet { set | (u8(1) << position) }

// `neighbors` has, for each table, the tables that it shares a join condition with.
pub data Links { size: TableCount, neighbors: [TableSet; max_tables] }

pub fn Links.all_tables(self) -> TableSet { u8.max_value() >> (max_tables - @size) }

// A plan may start with any table. After that, there are no cross products.
pub fn Links.can_join(self, joined: TableSet, next: Position) -> Bool {
  claim if result { joined < adding(joined, next) }
  claim if result and joined <= @all_tables() { adding(joined, next) <= @all_tables() }

  next < @size and not has(joined, next) and (joined == 0 or @neighbors[next] & joined != 0)
}

// Whatever has been joined so far, there's a way to go on.
pub fn Links.is_connected(self) -> Bool {
  every joined in 0..@all_tables() {
    any next in 0..@size { @can_join(joined, next) }
  }
}

pub type Graph = Links where it.is_connected()

// Whether `order` joins each table that isn't in `joined` once, with no cross product.
pub spec fn completes(links: Links, joined: TableSet, order: [Position]) -> Bool {
  next = order.first() else return joined == links.all_tables()
  links.can_join(joined, next) and completes(links, adding(joined, next), order[1..])
}

pub proof fn has_every_table(links: Links, order: [Position]) {
  require completes(links, 0, order)
  claim order.size == links.size and every next in order { next < links.size }

  completes_if_whole(links, order)
}

pub spec fn are_joined(joins: [(Position, Position)], one: Position, other: Position) -> Bool {
  joins.has((one, other)) or joins.has((other, one))
}

// A plan has each table once, and each but the first is joined to an earlier one. This is what
// `can_join` is checked against, so it mustn't use that, or any of the bit sets.
pub spec fn is_plan(size: Int, joins: [(Position, Position)], order: [Position]) -> Bool {
  order.size == size and every at in 0..size { may_follow(size, joins, order[..at], order[at]) }
}

pub spec fn may_follow(
  size: Int,
  joins: [(Position, Position)],
  earlier: [Position],
  next: Position,
) -> Bool {
  next < size
    and not earlier.has(next)
    and (earlier.is_empty() or any other in earlier { are_joined(joins, other, next) })
}

// Returns none if the joins don't connect all of the tables.
pub fn connect(size: TableCount, joins: [(Position, Position)]) -> Graph? {
  // The orders that the planner chooses among are just those that the joins allow.
  claim if result is some(graph) {
    graph.size == size
      and every order: Order { completes(graph, 0, order) == is_plan(size, joins, order) }
  }

  claim if result is none {
    every order: Order { not is_plan(size, joins, order) }
  }

  var neighbors: [TableSet; max_tables] = [0; max_tables]
  for at, (left, right) in joins {
    invariant lists_joins(neighbors, joins[..at])

    neighbors[left] = adding(neighbors[left], right)
    neighbors[right] = adding(neighbors[right], left)
  }

  links = Links { size, neighbors }
  prove every order: Order { completes(links, 0, order) == is_plan(size, joins, order) } by {
    completes_just_plans(links, joins, order)
  }

  prove every order: Order {
    if is_plan(size, joins, order) { links.is_connected() }
  } by {
    a_plan_connects(links, joins, order)
  }

  Graph.of(links)
}

pub spec fn set_of(tables: [Position]) -> TableSet {
  claim every position: Position { has(result, position) == tables.has(position) }
  claim (result == 0) == tables.is_empty()

  last = tables.last() else return 0
  adding(set_of(tables[..tables.size - 1]), last)
}

// Whether one of the order's joins produces this set of tables.
pub spec fn takes(order: [Position], step: TableSet) -> Bool {
  any size in 2..=order.size { set_of(order[..size]) == step }
}

// Marks each set of tables that some join order starts with.
fn Links.reachable_sets(self) -> [Bool; 256] {
  claim has_reached(self, result, @all_tables())

  var is_reached = [false; 256]
  is_reached[0] = true
  for joined in 0..@all_tables() {
    invariant has_reached(self, is_reached, joined)

    if not is_reached[joined] { continue }
    for next in 0..@size {
      invariant has_reached(self, is_reached, joined) and is_reached[joined]
      invariant every other in 0..next {
        if @can_join(joined, other) { is_reached[adding(joined, other)] }
      }

      if @can_join(joined, next) { is_reached[adding(joined, next)] = true }
    }
  }

  is_reached
}

// A step is a set of tables that some join order produces by a join. Smaller steps come first.
pub fn Links.steps(self) -> List<TableSet> {
  claim never panics
  claim result.size <= 256 and every step in result { step <= @all_tables() }
  claim every order: Order {
    if completes(self, 0, order) {
      every size in 2..=order.size { result.has(set_of(order[..size])) }
    }
  }

  // Nobody has to estimate a step that no order takes, or the same step twice.
  claim if @is_connected() {
    every step in result {
      any order: Order { completes(self, 0, order) and takes(order, step) }
    }
  }

  claim every step in result { result.count_of(step) == 1 }

  is_reached = @reachable_sets()
  var steps = List<TableSet>()
  for set in 0..=@all_tables() {
    invariant every other: TableSet {
      steps.count_of(other)
        == if other < set and is_reached[other] and other.count_ones() >= 2 { 1 } else { 0 }
    }

    if is_reached[set] and set.count_ones() >= 2 { steps.push(set) }
  }

  prove every order: Order {
    if completes(self, 0, order) {
      every size in 2..=order.size { steps.has(set_of(order[..size])) }
    }
  } by {
    each_start_is_reached(self, is_reached, order)
  }

  prove every step in steps {
    if @is_connected() {
      any order: Order { completes(self, 0, order) and takes(order, step) }
    }
  } by {
    some_order_takes(self, step)
  }

  steps.sorted_by(step => step.count_ones())
}
