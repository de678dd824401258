// A slow, plain version of the contest's rules, which lists every join order. It shares no logic
// with the program.
import big { Integer }
import random
import ./graph { Graph, Order, Position, TableSet }
import ./planner { Counts, Rows }

pub type FewTables = Int where 2 <= it <= 6

// What a generated query is made from.
pub data Sketch { size: FewTables, parents: [u8; 6], extra: List<(Position, Position)> }

// These may leave some tables out.
pub fn Sketch.loose_joins(self) -> List<(Position, Position)> {
  @extra.map(((left, right)) => (Position(left % @size), Position(right % @size)))
}

// These also have a tree that connects every table.
pub fn Sketch.joins(self) -> List<(Position, Position)> {
  var joins = @loose_joins()
  for child in 1..@size { joins.push((child, Int(@parents[child]) % child)) }
  joins
}

pub fn Sketch.graph(self) -> Graph { graph.connect(@size, @joins()) else panic("it has a tree") }

pub fn Sketch.orders(self) -> List<Order> { orders(@size, @joins()) }

pub type ManyTables = Int where 7 <= it <= 8
pub type FewJoins = Int where 0 <= it <= 3

// A large query, with so few joins that most orders are forbidden and the rest can be listed.
pub data Sparse { size: ManyTables, extra: FewJoins, seed: u64 }

// A tree over the tables in a shuffled order, and then the extra joins.
pub fn Sparse.joins(self) -> List<(Position, Position)> {
  var rng = random.new(@seed), tables = List.filled_by(@size, at => Position(at))
  rng.shuffle(edit tables)
  var joins = List<(Position, Position)>()
  for child in 1..@size { joins.push((tables[child], tables[rng.below(child)])) }
  for _ in 0..@extra {
    rng.shuffle(edit tables)
    joins.push((tables[0], tables[1]))
  }

  joins
}

pub fn Sparse.graph(self) -> Graph { graph.connect(@size, @joins()) else panic("it has a tree") }

pub fn Sparse.orders(self) -> List<Order> { orders(@size, @joins()) }

// Every order without a cross product, in dictionary order.
pub fn orders(size: Int, joins: [(Position, Position)]) -> List<List<Position>> {
  var found: List<List<Position>> = [[]]
  for _ in 0..size {
    var longer = List<List<Position>>()
    for start in found {
      for next in 0..size {
        is_linked = start.any(earlier => joins.has((earlier, next)) or joins.has((next, earlier)))
        if not start.has(next) and (start.is_empty() or is_linked) { longer.push(start + [next]) }
      }
    }

    found = longer
  }

  found
}

// The sets of tables that an order's joins produce.
pub fn steps_of(order: [Position]) -> List<TableSet> {
  List.filled_by(order.size - 1, join => u8(order[..join + 2].sum(position => 2.pow(position))))
}

pub fn cost(counts: Counts, order: [Position]) -> Int { steps_of(order).sum(step => counts[step]) }

// The first of the cheapest orders.
pub fn plan(all: [Order], counts: Counts) -> Order {
  least = all.map(order => cost(counts, order)).min() else panic("it has an order")
  all.first_where(order => cost(counts, order) == least) else panic("it has that cost")
}

// What generated counts are made from. A low `ceiling` makes ties common.
pub data Dice { seed: u64, ceiling: Rows }

pub fn Dice.counts(self) -> Counts {
  var rng = random.new(@seed), counts: Counts = [0; 256]
  for edit rows in counts { rows = rng.below(@ceiling + 1) }
  counts
}

pub fn counts_of(steps: [(TableSet, Rows)]) -> Counts {
  var counts: Counts = [0; 256]
  for (step, rows) in steps { counts[step] = rows }
  counts
}

pub fn true_cost(all: [Order], truth: Counts, estimates: Counts) -> Int {
  cost(truth, plan(all, estimates))
}

pub data Fraction { top: Integer, bottom: Integer }

pub fn fraction(top: Int, bottom: Int) -> Fraction {
  Fraction { top: Integer.from_int(top), bottom: Integer.from_int(bottom) }
}

pub fn ratio(true_cost: Int, best_cost: Int) -> Fraction { fraction(true_cost + 1, best_cost + 1) }

// Rounded up.
pub fn Fraction.thousandths(self) -> Int {
  division = @top.mul_int(1000).div_rem_floor(@bottom) else panic("the bottom isn't 0")
  whole = division.quotient.to_int() else panic("it fits")
  if division.remainder.is_zero() { whole } else { whole + 1 }
}

pub fn Fraction.times(self, other: Fraction) -> Fraction {
  Fraction { top: @top.mul(other.top), bottom: @bottom.mul(other.bottom) }
}

pub fn Fraction.is_less_than(self, other: Fraction) -> Bool {
  @top.mul(other.bottom).compare(other.top.mul(@bottom)) < 0
}

pub fn product(fractions: [Fraction]) -> Fraction {
  var all = fraction(1, 1)
  for each in fractions { all = all.times(each) }
  all
}

// The geometric mean in thousandths, rounded up. It builds the largest number that's too low, a
// decimal digit at a time.
pub fn mean(ratios: [Fraction]) -> Int {
  whole = product(ratios)
  var too_low = 0
  for place in reverse 0..16 {
    while product(ratios.map(_ => fraction(too_low + 10.pow(place), 1000))).is_less_than(whole) {
      too_low += 10.pow(place)
    }
  }

  too_low + 1
}
