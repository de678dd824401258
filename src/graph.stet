// The shape of a query: which of its tables can be joined, and so which join orders it allows.

pub const max_tables = 8

pub type TableCount = Int where 2 <= it <= max_tables

// Where a table is in its query's list of tables.
pub type Position = Int where 0 <= it < max_tables

// A bit for each position.
pub type TableSet = u8

pub fn has(set: TableSet, position: Position) -> Bool { set & (u8(1) << position) != 0 }

pub fn adding(set: TableSet, position: Position) -> TableSet { set | (u8(1) << position) }

// `neighbors` has, for each table, the tables that it shares a join condition with.
pub data Links { size: TableCount, neighbors: [TableSet; max_tables] }

pub fn Links.all_tables(self) -> TableSet { u8.max_value() >> (max_tables - @size) }

// A plan may start with any table. After that, there are no cross products.
pub fn Links.can_join(self, joined: TableSet, next: Position) -> Bool {
  claim if result { joined < adding(joined, next) }
  claim if result and joined <= @all_tables() { adding(joined, next) <= @all_tables() }

  next < @size and not has(joined, next) and (joined == 0 or @neighbors[next] & joined != 0)
}

// Whatever has been joined so far, there's a way to go on.
pub fn Links.is_connected(self) -> Bool {
  every joined in 0..@all_tables() {
    any next in 0..@size { @can_join(joined, next) }
  }
}

pub type Graph = Links where it.is_connected()

// Returns none if the joins don't connect all of the tables.
pub fn connect(size: TableCount, joins: [(Position, Position)]) -> Graph? {
  var neighbors: [TableSet; max_tables] = [0; max_tables]
  for (left, right) in joins {
    neighbors[left] = adding(neighbors[left], right)
    neighbors[right] = adding(neighbors[right], left)
  }

  Graph.of(Links { size, neighbors })
}

// A step is a set of tables that some join order produces by a join. Smaller steps come first.
pub fn Links.steps(self) -> List<TableSet> {
  var is_reached = [false; 256], steps = List<TableSet>()
  is_reached[0] = true
  for joined in 0..=@all_tables() {
    if not is_reached[joined] { continue }
    if joined.count_ones() >= 2 { steps.push(joined) }
    for next in 0..@size {
      if @can_join(joined, next) { is_reached[adding(joined, next)] = true }
    }
  }

  steps.sorted_by(step => step.count_ones())
}
