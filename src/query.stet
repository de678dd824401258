// A query as people write it, with names for its tables and steps.
part proofs/query

import error
import ./graph { completes, Graph, Order, Position, TableSet }
import ./planner { Counts, Rows }

const name_characters = ascii_set_where(c => c is 'a'..='z' | 'A'..='Z' | '0'..='9' | '_')

// A name has no "+" or ".", since those separate the parts of a step's name and of a field's path.
pub type Name = Text
  where 1 <= it.size <= 32 and it.bytes.all(c => name_characters.has(c)),
    "must be 1 to 32 letters, digits or underscores"

pub type Description = Text where it.size <= 4_000, "must be at most 4,000 bytes"

pub type Tables = List<Name>
  where 2 <= it.size <= graph.max_tables and Set.of(it).size == it.size,
    "must be 2 to 8 different names"

pub type Join = (Name, Name)

// This is all public. A query's true counts are kept apart from it.
pub data Query { name: Name, description: Description, tables: Tables, graph: Graph }
  where graph.size == tables.size

pub fn invalid(field: Str, reason: error.Sentence) -> error.Error {
  error.with_field(error.bad_request(reason), field)
}

// `graph.is_plan`, for the joins as the organizer wrote them.
pub spec fn is_allowed(tables: [Name], joins: [Join], order: [Position]) -> Bool {
  order.size == tables.size
    and (every next in order { next < tables.size })
    and every at in 1..order.size {
      not order[..at].has(order[at]) and any earlier in order[..at] {
        joins.has((tables[earlier], tables[order[at]]))
          or joins.has((tables[order[at]], tables[earlier]))
      }
    }
}

pub spec fn joins_two_tables(tables: [Name], join: Join) -> Bool {
  tables.has(join.0) and tables.has(join.1) and join.0 != join.1
}

// `field` is where the joins are in the request, for an error to name.
pub fn connect(tables: Tables, joins: [Join], field: Str) -> Graph {
  claim if succeeds {
    result.size == tables.size and every order: Order {
      completes(result, 0, order) == is_allowed(tables, joins, order)
    }
  }

  // Good joins are never refused.
  claim if fails and every join in joins { joins_two_tables(tables, join) } {
    every order: Order { not is_allowed(tables, joins, order) }
  }

  var pairs = List<(Position, Position)>()
  for at, (left, right) in joins {
    // Each pair so far has the positions of its join's two names.
    invariant are_named(tables, pairs, joins[..at])

    (some(from), some(to)) = (tables.find(left), tables.find(right))
      else fail invalid("{field}[{at}]", "names a table that the query doesn't list")
    if from == to {
      fail invalid("{field}[{at}]", "must name two different tables")
    }

    pairs.push((from, to))
  }

  prove every order: Order {
    graph.is_plan(tables.size, pairs, order) == is_allowed(tables, joins, order)
  } by {
    names_allow_the_same(tables, pairs, joins, order)
  }

  graph.connect(tables.size, pairs) else fail invalid(field, "must connect all of the tables")
}

// Each pair of joined tables, once.
pub fn Query.joins(self) -> List<Join> {
  var joins = List<Join>()
  for right in 0..@graph.size {
    for left in 0..right {
      if graph.has(@graph.neighbors[left], right) { joins.push((@tables[left], @tables[right])) }
    }
  }

  joins
}

// The names of those tables that are in the set.
pub spec fn names_in(tables: [Name], set: TableSet) -> [Name] {
  last = tables.last() else return []
  is_in = tables.size <= graph.max_tables and graph.has(set, tables.size - 1)
  names_in(tables[..tables.size - 1], set) + if is_in { [last] } else { [] }
}

// The step's tables in the order that the query lists them, as in "orders+items".
pub fn Query.step_name(self, step: TableSet) -> Text {
  claim never panics
  claim result == names_in(@tables, step).join("+")

  var name = ""
  for position, table_name in @tables {
    invariant name == names_in(@tables[..position], step).join("+")
    invariant name.size <= 33 * position
    invariant name.is_empty() == names_in(@tables[..position], step).is_empty()

    if not graph.has(step, position) { continue }
    if not name.is_empty() { name.push('+') }
    name.add(table_name)
  }

  name
}

// So one estimate never stands for two steps.
pub proof fn steps_have_different_names(query: Query, one: TableSet, other: TableSet) {
  require query.graph.steps().has(one), query.graph.steps().has(other), one != other
  claim query.step_name(one) != query.step_name(other)

  if query.step_name(one) == query.step_name(other) {
    prove every position in 0..query.tables.size {
      graph.has(one, position) == graph.has(other, position)
    } by {
      name_tells_its_tables(query.tables, one, query.tables[position])
      is_named_if_in(query.tables, one, position)

      // The same goes for the other step.
      name_tells_its_tables(query.tables, other, query.tables[position])
      is_named_if_in(query.tables, other, position)  // So each has the table just if it's named.
    }

    same_tables_same_set(query.graph, one, other)
  }
}

pub fn Query.step_names(self) -> List<Text> { @graph.steps().map(step => @step_name(step)) }

// Counts as they're sent and shown, by the names of their steps.
pub type NamedCounts = Map<Text, Rows>

// Whether each step's count is under its name.
pub spec fn Query.has_counts(self, named: NamedCounts, counts: Counts) -> Bool {
  every step in @graph.steps() { named.get(@step_name(step)) == counts[step] }
}

pub spec fn Query.is_zero_off_steps(self, counts: Counts) -> Bool {
  every set: TableSet { @graph.steps().has(set) or counts[set] == 0 }
}

// Whether there's something under each step's name, and under no other.
pub spec fn Query.has_just_steps(self, named: NamedCounts) -> Bool {
  (every step in @graph.steps() { named.has(@step_name(step)) }) and every name, _ in named {
    any step in @graph.steps() { @step_name(step) == name }
  }
}

// Requires a count for each step, and nothing else. It has no true counts to compare with, so a
// refusal can't give one away.
pub fn Query.read_counts(self, given: NamedCounts, field: Str) -> Counts {
  claim succeeds == @has_just_steps(given)
  claim if succeeds { @has_counts(given, result) and @is_zero_off_steps(result) }

  var counts: Counts = [0; 256]
  names = Set.of(@step_names())
  for name, _ in given {
    if not names.has(name) {
      fail invalid("{field}.{name}", "isn't one of the query's steps")
    }
  }

  for step in @graph.steps() {
    name = @step_name(step)
    counts[step] = given.get(name) else fail invalid("{field}.{name}", "is missing")
  }

  counts
}

pub fn Query.name_counts(self, counts: Counts) -> NamedCounts {
  claim @has_just_steps(result) and @has_counts(result, counts)

  prove every one in @graph.steps() {
    every other in @graph.steps() {
      if one != other { @step_name(one) != @step_name(other) }
    }
  } by {
    steps_have_different_names(self, one, other)
  }

  Map.of(@graph.steps(), step => (@step_name(step), counts[step]))
}

pub spec fn Query.spells(self, names: [Name], order: [Position]) -> Bool {
  names.size == order.size and every at, position in order { @tables.get(position) == names[at] }
}

pub fn Query.name_order(self, order: [Position]) -> List<Name> {
  claim @spells(result, order)

  order.map(position => @tables[position])
}
