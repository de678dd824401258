import ./model { Dice, Sketch }

fn query_of(tables: Tables, joins: [Join]) -> Query {
  Query { name: "q", description: "", tables, graph: connect(tables, joins, "joins") }
}

test "a step is named in the order that the query lists its tables" {
  query = query_of(["z", "m", "a"], [("a", "m"), ("m", "z")])
  expect query.step_names() == ["z+m", "m+a", "z+m+a"]
}

test "a join that's given twice counts once" {
  expect query_of(["a", "b"], [("b", "a"), ("a", "b")]).joins() == [("a", "b")]
}

test "bad joins are refused, and the error says which" {
  (joins, field) = each(
    (List<Join>(), "joins"),
    ([("a", "b"), ("a", "x")], "joins[1]"),
    ([("a", "b"), ("b", "b")], "joins[1]"),
  )
  expect query_of(["a", "b"], joins) fails e and e.status == 400 and error.field_of(e) == field
}

expect Name.of("a+b") is none and Name.of("") is none and Name.of("movie_info2") is not none
expect Tables.of(["a"]) is none and Tables.of(["a", "b", "a"]) is none

test "counts are refused unless they have every step and nothing else" {
  query = query_of(["a", "b", "c"], [("a", "b"), ("b", "c")])
  var given = query.name_counts([1; 256])
  _ = given.swap_remove("b+c")
  expect query.read_counts(given, "q") fails e and error.field_of(e) == "q.b+c"

  given["b+c"] = 1
  extra = each("a+c", "b+a", "a", "")
  given[extra] = 1
  expect query.read_counts(given, "q") fails e and error.field_of(e) == "q.{extra}"
}

test "each step's count reads back as it was named" (sketch: Sketch, dice: Dice) {
  tables = List.filled_by(sketch.size, position => Name("t".repeat(position + 1)))
  query = Query { name: "q", description: "", tables, graph: sketch.graph() }
  counts = dice.counts()
  read_back = query.read_counts(query.name_counts(counts), "q")
  expect query.graph.steps().all(step => read_back[step] == counts[step])
}
