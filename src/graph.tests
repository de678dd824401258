import ./model { Sketch, Sparse }

expect connect(3, [(0, 1), (2, 1)])?.steps() == [0b011, 0b110, 0b111]

expect connect(4, [(0, 1), (0, 2), (0, 3)])?.steps()
  == [0b0011, 0b0101, 0b1001, 0b0111, 0b1011, 0b1101, 0b1111]

expect connect(2, []) is none
expect connect(4, [(0, 1), (2, 3)]) is none
expect connect(3, [(0, 1), (2, 2)]) is none

test "a graph is refused just when it has no join order" (sketch: Sketch) {
  (size, joins) = (sketch.size, sketch.loose_joins())
  expect (connect(size, joins) is none) == model.orders(size, joins).is_empty()
}

test "the steps are just those that some join order takes" (sketch: Sketch) {
  taken = model.orders(sketch.size, sketch.joins()).flat_map(order => model.steps_of(order))
  steps = sketch.graph().steps()
  expect Set.of(steps) == Set.of(taken) and steps.size == Set.of(steps).size
}

test "the steps of a large query are just those that some join order takes" (sparse: Sparse) {
  taken = Set.of(sparse.orders().flat_map(order => model.steps_of(order)))
  expect sparse.graph().steps() == taken.keys().sorted_by(step => (step.count_ones(), step))
}

test "a large query is refused just when it has no join order" (sparse: Sparse) {
  joins = sparse.joins()[1..]
  expect (connect(sparse.size, joins) is none) == model.orders(sparse.size, joins).is_empty()
}
