// Why the bit sets allow just the orders that the joins do.
part of graph

proof fn sets_meet(one: TableSet, other: TableSet) {
  claim (one & other != 0) == any position in 0..8 { has(one, position) and has(other, position) }
}

spec fn lists_joins(neighbors: [TableSet; max_tables], joins: [(Position, Position)]) -> Bool {
  every one: Position {
    every other: Position { has(neighbors[one], other) == are_joined(joins, one, other) }
  }
}

spec fn set_of(tables: [Position]) -> TableSet {
  claim every position: Position { has(result, position) == tables.has(position) }
  claim (result == 0) == tables.is_empty()

  last = tables.last() else return 0
  adding(set_of(tables[..tables.size - 1]), last)
}

proof fn joins_just_what_may_follow(
  links: Links,
  joins: [(Position, Position)],
  earlier: [Position],
  next: Position,
) {
  require lists_joins(links.neighbors, joins)
  claim links.can_join(set_of(earlier), next) == may_follow(links.size, joins, earlier, next)

  sets_meet(links.neighbors[next], set_of(earlier))
}

// Each table of `order` can be joined to those before it.
spec fn is_start(links: Links, order: [Position]) -> Bool {
  every at in 0..order.size { links.can_join(set_of(order[..at]), order[at]) }
}

proof fn start_has_its_size(links: Links, order: [Position]) {
  require is_start(links, order)
  decreases order.size
  claim set_of(order).count_ones() == order.size and set_of(order) <= links.all_tables()

  if order.size > 0 {
    prove every at in 0..order.size - 1 { order[..order.size - 1][..at] == order[..at] }
    start_has_its_size(links, order[..order.size - 1])
  }
}

proof fn completes_from(links: Links, order: [Position], done: Int) {
  require 0 <= done <= order.size
  decreases order.size - done
  claim completes(links, set_of(order[..done]), order[done..])
    == (set_of(order) == links.all_tables()
      and every at in done..order.size { links.can_join(set_of(order[..at]), order[at]) })

  if done < order.size {
    completes_from(links, order, done + 1)
    prove order[..done + 1][..done] == order[..done]
    prove set_of(order[..done + 1]) == adding(set_of(order[..done]), order[done])
    prove order[done..][1..] == order[done + 1..]
  } else {
    prove order[..done] == order
  }
}

proof fn only_all_tables_are_that_many(links: Links, set: TableSet) {
  require set <= links.all_tables()
  claim (set == links.all_tables()) == (set.count_ones() == links.size)
}

proof fn completes_if_whole(links: Links, order: [Position]) {
  claim completes(links, 0, order) == (is_start(links, order) and order.size == links.size)

  completes_from(links, order, 0)
  if is_start(links, order) {
    start_has_its_size(links, order)
    only_all_tables_are_that_many(links, set_of(order))
  }
}

proof fn completes_just_plans(links: Links, joins: [(Position, Position)], order: [Position]) {
  require lists_joins(links.neighbors, joins)
  claim completes(links, 0, order) == is_plan(links.size, joins, order)

  completes_if_whole(links, order)
  prove every at in 0..order.size {
    links.can_join(set_of(order[..at]), order[at])
      == may_follow(links.size, joins, order[..at], order[at])
  } by {
    joins_just_what_may_follow(links, joins, order[..at], order[at])
  }
}

spec fn is_stuck(links: Links, joined: TableSet) -> Bool {
  every next in 0..links.size { not links.can_join(joined, next) }
}

// No join leads out of a set that's stuck, so a plan stays on the side where it started.
proof fn plan_stays_on_one_side(
  links: Links,
  joins: [(Position, Position)],
  order: [Position],
  joined: TableSet,
  at: Int,
) {
  require lists_joins(links.neighbors, joins), is_plan(links.size, joins, order)
  require is_stuck(links, joined), 0 <= at < order.size
  decreases at
  claim has(joined, order[at]) == has(joined, order[0])

  prove may_follow(links.size, joins, order[..at], order[at])

  if order[..at].find_where(other => are_joined(joins, other, order[at])) is some(before) {
    plan_stays_on_one_side(links, joins, order, joined, before)
    prove may_follow(links.size, joins, order[..before], order[before])
    prove not links.can_join(joined, order[at]) and not links.can_join(joined, order[before])
    sets_meet(links.neighbors[order[at]], joined)
    sets_meet(links.neighbors[order[before]], joined)
  }
}

proof fn some_are_in_and_some_out(links: Links, joined: TableSet) {
  require 0 < joined < links.all_tables()
  claim any position in 0..8 { has(links.all_tables(), position) and has(joined, position) }
  claim any position in 0..8 {
    has(links.all_tables(), position) and not has(joined, position)
  }
}

proof fn a_plan_connects(links: Links, joins: [(Position, Position)], order: [Position]) {
  require lists_joins(links.neighbors, joins), is_plan(links.size, joins, order)
  claim links.is_connected()

  completes_just_plans(links, joins, order)
  completes_from(links, order, 0)
  prove set_of(order) == links.all_tables()
  prove every joined in 0..links.all_tables() { not is_stuck(links, joined) } by {
    if joined == 0 {
      prove links.can_join(0, 0)
    } else if is_stuck(links, joined) {
      some_are_in_and_some_out(links, joined)
      prove every at in 0..order.size { has(joined, order[at]) == has(joined, order[0]) } by {
        plan_stays_on_one_side(links, joins, order, joined, at)
      }
    }
  }
}
