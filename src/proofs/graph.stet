// Why the bit sets allow just the orders that the joins do.
part of graph

proof fn sets_meet(one: TableSet, other: TableSet) {
  claim (one & other != 0) == any position in 0..8 { has(one, position) and has(other, position) }
}

spec fn lists_joins(neighbors: [TableSet; max_tables], joins: [(Position, Position)]) -> Bool {
  every one: Position {
    every other: Position { has(neighbors[one], other) == are_joined(joins, one, other) }
  }
}

proof fn joins_just_what_may_follow(
  links: Links,
  joins: [(Position, Position)],
  earlier: [Position],
  next: Position,
) {
  require lists_joins(links.neighbors, joins)
  claim links.can_join(set_of(earlier), next) == may_follow(links.size, joins, earlier, next)

  sets_meet(links.neighbors[next], set_of(earlier))
}

// Each table of `order` can be joined to those before it.
spec fn is_start(links: Links, order: [Position]) -> Bool {
  every at in 0..order.size { links.can_join(set_of(order[..at]), order[at]) }
}

proof fn start_has_its_size(links: Links, order: [Position]) {
  require is_start(links, order)
  decreases order.size
  claim set_of(order).count_ones() == order.size and set_of(order) <= links.all_tables()

  if order.size > 0 { start_has_its_size(links, order[..order.size - 1]) }
}

proof fn completes_from(links: Links, order: [Position], done: Int) {
  require 0 <= done <= order.size
  decreases order.size - done
  claim completes(links, set_of(order[..done]), order[done..])
    == (set_of(order) == links.all_tables()
      and every at in done..order.size { links.can_join(set_of(order[..at]), order[at]) })

  if done < order.size { completes_from(links, order, done + 1) }
}

proof fn only_all_tables_are_that_many(links: Links, set: TableSet) {
  require set <= links.all_tables()
  claim (set == links.all_tables()) == (set.count_ones() == links.size)
  claim set.count_ones() <= links.size
}

proof fn completes_if_whole(links: Links, order: [Position]) {
  claim completes(links, 0, order) == (is_start(links, order) and order.size == links.size)

  completes_from(links, order, 0)
  if is_start(links, order) { start_has_its_size(links, order) }
}

proof fn completes_just_plans(links: Links, joins: [(Position, Position)], order: [Position]) {
  require lists_joins(links.neighbors, joins)
  claim completes(links, 0, order) == is_plan(links.size, joins, order)

  completes_if_whole(links, order)
  prove every at in 0..order.size {
    links.can_join(set_of(order[..at]), order[at])
      == may_follow(links.size, joins, order[..at], order[at])
  } by {
    joins_just_what_may_follow(links, joins, order[..at], order[at])
  }
}

spec fn is_stuck(links: Links, joined: TableSet) -> Bool {
  every next in 0..links.size { not links.can_join(joined, next) }
}

// No join leads out of a set that's stuck, so a plan stays on the side where it started.
proof fn plan_stays_on_one_side(
  links: Links,
  joins: [(Position, Position)],
  order: [Position],
  joined: TableSet,
  at: Int,
) {
  require lists_joins(links.neighbors, joins), is_plan(links.size, joins, order)
  require is_stuck(links, joined), 0 <= at < order.size
  decreases at
  claim has(joined, order[at]) == has(joined, order[0])

  if order[..at].find_where(other => are_joined(joins, other, order[at])) is some(before) {
    plan_stays_on_one_side(links, joins, order, joined, before)
    sets_meet(links.neighbors[order[at]], joined)
    sets_meet(links.neighbors[order[before]], joined)  // The join may cross in either direction.
  }
}

proof fn some_are_in_and_some_out(links: Links, joined: TableSet) {
  require 0 < joined < links.all_tables()
  claim any position in 0..8 { has(links.all_tables(), position) and has(joined, position) }
  claim any position in 0..8 {
    has(links.all_tables(), position) and not has(joined, position)
  }
}

proof fn a_plan_connects(links: Links, joins: [(Position, Position)], order: [Position]) {
  require lists_joins(links.neighbors, joins), is_plan(links.size, joins, order)
  claim links.is_connected()

  completes_just_plans(links, joins, order)
  completes_from(links, order, 0)
  prove every joined in 0..links.all_tables() { not is_stuck(links, joined) } by {
    if joined == 0 {
      prove links.can_join(0, 0)
    } else if is_stuck(links, joined) {
      some_are_in_and_some_out(links, joined)
      prove every at in 0..order.size { has(joined, order[at]) == has(joined, order[0]) } by {
        plan_stays_on_one_side(links, joins, order, joined, at)
      }
    }
  }
}

// ## Why `steps` has the sets that the orders produce, and no others

spec fn is_reachable(links: Links, set: TableSet) -> Bool {
  decreases set

  set == 0 or any earlier in 0..set {
    is_reachable(links, earlier) and any next in 0..links.size {
      links.can_join(earlier, next) and adding(earlier, next) == set
    }
  }
}

// Only reachable sets are marked, and so is all that one join makes of a marked set before `end`.
spec fn has_reached(links: Links, is_reached: [Bool; 256], end: Int) -> Bool {
  is_reached[0]
    and (every set: TableSet {
      if is_reached[set] { is_reachable(links, set) }
    })
    and every set: TableSet {
      every next: Position {
        if set < end and is_reached[set] and links.can_join(set, next) {
          is_reached[adding(set, next)]
        }
      }
    }
}

proof fn start_is_reached(links: Links, is_reached: [Bool; 256], order: [Position], size: Int) {
  require has_reached(links, is_reached, links.all_tables()), is_start(links, order)
  require 0 <= size <= order.size
  decreases size
  claim is_reached[set_of(order[..size])] and set_of(order[..size]) <= links.all_tables()
  claim set_of(order[..size]).count_ones() == size

  if size > 0 {
    start_is_reached(links, is_reached, order, size - 1)
    prove links.can_join(set_of(order[..size - 1]), order[size - 1])
    prove set_of(order[..size - 1]) < links.all_tables()
  }
}

proof fn each_start_is_reached(links: Links, is_reached: [Bool; 256], order: [Position]) {
  require has_reached(links, is_reached, links.all_tables()), completes(links, 0, order)
  claim every size in 2..=order.size {
    set = set_of(order[..size])
    is_reached[set] and set <= links.all_tables() and set.count_ones() >= 2
  } by {
    completes_if_whole(links, order)
    start_is_reached(links, is_reached, order, size)
  }
}

spec fn way_on(links: Links, joined: TableSet) -> Position? {
  opaque

  claim if result is some(next) { links.can_join(joined, next) } else { is_stuck(links, joined) }

  for next in 0..links.size {
    if links.can_join(joined, next) { return next }
  }

  none
}

// Any way to start can be finished.
spec fn finished(links: Links, start: [Position]) -> [Position] {
  decreases links.size - start.size

  if start.size >= links.size { return start }
  next = way_on(links, set_of(start)) else return start
  finished(links, start + [next])
}

proof fn start_grows(links: Links, start: [Position], next: Position) {
  require is_start(links, start), links.can_join(set_of(start), next)
  claim is_start(links, start + [next])
  claim set_of(start + [next]) == adding(set_of(start), next)
}

proof fn start_is_finished(links: Links, start: [Position]) {
  require links.is_connected(), is_start(links, start)
  decreases links.size - start.size
  claim is_start(links, finished(links, start)) and start.is_prefix_of(finished(links, start))
  claim finished(links, start).size == links.size

  start_has_its_size(links, start)
  only_all_tables_are_that_many(links, set_of(start))
  if start.size < links.size and way_on(links, set_of(start)) is some(next) {
    start_grows(links, start, next)
    start_is_finished(links, start + [next])
  }
}

proof fn reachable_has_a_start(links: Links, set: TableSet) {
  require is_reachable(links, set)
  decreases set
  claim any start: Order { is_start(links, start) and set_of(start) == set }

  if set == 0 { prove is_start(links, Order()) and set_of(Order()) == 0 }
  prove every earlier in 0..set {
    every next in 0..links.size {
      if is_reachable(links, earlier)
          and links.can_join(earlier, next)
          and adding(earlier, next) == set {
        any start: Order { is_start(links, start) and set_of(start) == set }
      }
    }
  } by {
    reachable_has_a_start(links, earlier)
    prove every start: Order {
      if is_start(links, start) and set_of(start) == earlier {
        any longer: Order { is_start(links, longer) and set_of(longer) == set }
      }
    } by {
      start_has_its_size(links, start)
      start_grows(links, start, next)
    }
  }
}

proof fn some_order_takes(links: Links, step: TableSet) {
  require links.is_connected(), is_reachable(links, step), step.count_ones() >= 2
  claim any order: Order { completes(links, 0, order) and takes(order, step) }

  reachable_has_a_start(links, step)
  prove every start: Order {
    if is_start(links, start) and set_of(start) == step {
      any order: Order { completes(links, 0, order) and takes(order, step) }
    }
  } by {
    start_is_finished(links, start)
    completes_if_whole(links, finished(links, start))
  }
}
