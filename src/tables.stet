// Counts the ways to finish a committee from each position, working back from the last group.
import parallel
import ./count { Count }
import ./diagram { Node }
import ./plan { Plan, Position }
import ./subsets { choose }

// A count for each position in one layer, by seats left, then row, then column.
pub data Table { counts: List<List<List<Count>>> }

pub fn Table.at(self, position: Position) -> read Count {
  @counts[position.seats][position.row][position.column]
}

// Hands out the table for each layer in turn, from first to last.
//
// The tables are worked out in the opposite order, and all of them together may not fit in memory.
// So this keeps a few, and works out the others again from the nearest one that it has.
pub type Sweep { kept: List<Kept> }

data Kept { layer: Size, table: Table }

pub fn Sweep.new(plan: Plan) -> Sweep {
  Sweep { kept: [Kept { layer: plan.groups.size, table: Table { counts: [[[:small(1)]]] } }] }
}

// The table for the layer that the sweep was last moved to.
pub fn Sweep.table(self) -> read Table { @kept[@kept.size - 1].table }

pub fn Sweep.move_to(edit self, plan: Plan, layer: Size) {
  require layer <= plan.groups.size

  while @kept[@kept.size - 1].layer < layer { @kept.truncate(@kept.size - 1) }
  while @kept[@kept.size - 1].layer > layer {
    nearest = @kept[@kept.size - 1]
    halfway = (layer + nearest.layer) / 2
    table = work_back(plan, nearest, halfway)
    @kept.push(Kept { layer: halfway, table })
  }
}

fn work_back(plan: Plan, from: Kept, layer: Size) -> Table {
  require layer < from.layer

  var table = table_before(plan, from.layer - 1, from.table, choices(plan, from.layer - 1))
  for at in reverse layer..from.layer - 1 {
    table = table_before(plan, at, table, choices(plan, at))
  }

  table
}

// The number of ways for group `at` to fill each number of seats that may be left.
pub fn choices(plan: Plan, at: Size) -> List<Count> {
  size = plan.groups[at].size
  List.filled_by(plan.rows[at].by_seats.size, taken => Count.of(choose(size, taken)))
}

// Returns the table for layer `at`, given the next one and the ways for that group to take each
// number of seats.
pub fn table_before(plan: Plan, at: Size, later: Table, weights: [Count]) -> Table {
  var counts = List<List<List<Count>>>()
  for seats, rows in plan.rows[at].by_seats {
    columns = plan.columns[at].nodes(seats)
    counts.push(parallel.map(rows, row => row_before(seats, row, columns, later, weights)))
  }

  Table { counts }
}

fn row_before(
  seats: Size,
  row: Node,
  columns: [Node],
  later: Table,
  weights: [Count],
) -> List<Count> {
  var counts = List.filled(columns.size, Count.small(0))
  for taken, edge in row.edges {
    next_row = edge else continue
    source = later.counts[seats - taken][next_row]
    for at, column in columns {
      if column.next(taken) is some(next) { counts[at].add_product(weights[taken], source[next]) }
    }
  }

  counts
}
