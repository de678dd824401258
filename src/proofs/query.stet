// Why names say the same as positions do.
part of query

spec fn are_named(tables: [Name], pairs: [(Position, Position)], joins: [Join]) -> Bool {
  pairs.size == joins.size and every at, (left, right) in pairs {
    tables.get(left) == joins[at].0 and tables.get(right) == joins[at].1
  }
}

proof fn names_differ(tables: Tables, one: Position, other: Position) {
  require one < tables.size, other < tables.size
  claim (tables[one] == tables[other]) == (one == other)
}

proof fn names_join_the_same(
  tables: Tables,
  pairs: [(Position, Position)],
  joins: [Join],
  one: Position,
  other: Position,
) {
  require are_named(tables, pairs, joins), one < tables.size, other < tables.size
  claim pairs.has((one, other)) == joins.has((tables[one], tables[other]))

  if joins.find((tables[one], tables[other])) is some(at) {
    names_differ(tables, one, pairs[at].0)
    names_differ(tables, other, pairs[at].1)
  }
}

proof fn names_allow_the_same(
  tables: Tables,
  pairs: [(Position, Position)],
  joins: [Join],
  order: [Position],
) {
  require are_named(tables, pairs, joins)
  claim graph.is_plan(tables.size, pairs, order) == is_allowed(tables, joins, order)

  prove every one in 0..tables.size {
    every other in 0..tables.size {
      pairs.has((one, other)) == joins.has((tables[one], tables[other]))
    }
  } by {
    names_join_the_same(tables, pairs, joins, one, other)
  }
}
