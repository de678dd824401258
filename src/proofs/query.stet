// Why names say the same as positions do.
part of query

spec fn are_named(tables: [Name], pairs: [(Position, Position)], joins: [Join]) -> Bool {
  pairs.size == joins.size and every at, (left, right) in pairs {
    tables.get(left) == joins[at].0 and tables.get(right) == joins[at].1
  }
}

proof fn names_join_the_same(
  tables: Tables,
  pairs: [(Position, Position)],
  joins: [Join],
  one: Position,
  other: Position,
) {
  require are_named(tables, pairs, joins), one < tables.size, other < tables.size
  claim pairs.has((one, other)) == joins.has((tables[one], tables[other]))
}

proof fn names_allow_the_same(
  tables: Tables,
  pairs: [(Position, Position)],
  joins: [Join],
  order: [Position],
) {
  require are_named(tables, pairs, joins)
  claim graph.is_plan(tables.size, pairs, order) == is_allowed(tables, joins, order)

  prove every one in 0..tables.size {
    every other in 0..tables.size {
      pairs.has((one, other)) == joins.has((tables[one], tables[other]))
    }
  } by {
    names_join_the_same(tables, pairs, joins, one, other)
  }
}

proof fn name_tells_its_tables(tables: [Name], set: TableSet, name: Name) {
  decreases tables.size
  claim names_in(tables, set).join("+").parts('+').has(name.bytes)
    == names_in(tables, set).has(name)

  if tables.last() is some(last) {
    earlier = names_in(tables[..tables.size - 1], set)
    name_tells_its_tables(tables[..tables.size - 1], set, name)
    prove not last.bytes.has('+')
    parts_join(earlier.join("+"), '+', last.bytes)
  }
}

proof fn names_in_has(tables: [Name], set: TableSet, name: Name) {
  require tables.size <= graph.max_tables
  decreases tables.size
  claim names_in(tables, set).has(name)
    == any at in 0..tables.size { tables[at] == name and graph.has(set, at) }

  if tables.size > 0 { names_in_has(tables[..tables.size - 1], set, name) }
}

proof fn is_named_if_in(tables: Tables, set: TableSet, position: Position) {
  require position < tables.size
  claim names_in(tables, set).has(tables[position]) == graph.has(set, position)

  names_in_has(tables, set, tables[position])
}

proof fn same_tables_same_set(links: Graph, one: TableSet, other: TableSet) {
  require one <= links.all_tables(), other <= links.all_tables()
  require every position in 0..8 {
    position >= links.size or graph.has(one, position) == graph.has(other, position)
  }

  claim one == other
}
