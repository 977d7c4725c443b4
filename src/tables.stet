// Counts the ways to finish a committee from each position, working back from the last group.
import parallel
import ./count { Count }
import ./diagram { Node }
import ./plan { Plan, Position }
import ./subsets { binomial, choose }

pub spec fn from_start(plan: Plan, including: Size?) -> Int {
  if plan.start is some(start) { endings(plan, 0, start, including) } else { 0 }
}

// The number of ways to finish from a position at group `at`'s turn. If `including` names a group,
// which is this one or a later one, one given member of it has to have a seat.
pub spec fn endings(plan: Plan, at: Int, position: Position, including: Size?) -> Int {
  decreases (plan.rules.groups.size - at, 2, 0)
  claim result >= 0

  if 0 <= at < plan.rules.groups.size {
    return endings_below(plan, at, position, position.seats + 1, including)
  }

  if position.seats == 0 { 1 } else { 0 }
}

// Those in which that group takes fewer than `limit` seats.
pub spec fn endings_below(
  plan: Plan,
  at: Int,
  position: Position,
  limit: Int,
  including: Size?,
) -> Int {
  decreases (plan.rules.groups.size - at, 1, limit)
  claim result >= 0

  if limit <= 0 or not (0 <= at < plan.rules.groups.size) { return 0 }
  endings_below(plan, at, position, limit - 1, including)
    + ways(plan, at, limit - 1, including) * endings_after(plan, at, position, limit - 1, including)
}

// The ways to finish once `taken` particular members of that group have seats.
pub spec fn endings_after(
  plan: Plan,
  at: Int,
  position: Position,
  taken: Int,
  including: Size?,
) -> Int {
  decreases (plan.rules.groups.size - at, 0, 0)
  claim result >= 0

  if not (0 <= at < plan.rules.groups.size) { return 0 }
  next = plan.step(at, position, taken) else return 0
  endings(plan, at + 1, next, if including == at { none } else { including })
}

// The number of ways for group `at` to fill `taken` seats.
pub spec fn ways(plan: Plan, at: Int, taken: Int, including: Size?) -> Int {
  claim result >= 0

  group = plan.rules.groups.get(at) else return 0
  if including == at { binomial(group.size - 1, taken - 1) } else { binomial(group.size, taken) }
}

// A count for each position in one layer, by seats left, then row, then column.
pub data Table { counts: List<List<List<Count>>> }

pub fn Table.at(self, position: Position) -> read Count {
  @counts[position.seats][position.row][position.column]
}

pub spec fn Table.counts_endings(self, plan: Plan, at: Int, including: Size?) -> Bool {
  every seats, rows in @counts {
    every row, counts in rows { row_counts_endings(counts, plan, at, seats, row, including) }
  }
}

pub spec fn row_counts_endings(
  counts: [Count],
  plan: Plan,
  at: Int,
  seats: Size,
  row: Size,
  including: Size?,
) -> Bool {
  every column: Size {
    if column < counts.size {
      counts[column].value() == endings(plan, at, Position { seats, row, column }, including)
    }
  }
}

// Hands out the table for each layer in turn, from first to last.
//
// The tables are worked out in the opposite order, and all of them together may not fit in memory.
// So this keeps a few, and works out the others again from the nearest one that it has.
pub type Sweep { kept: List<Kept> }

data Kept { layer: Size, table: Table }

pub spec fn Sweep.is_for(self, plan: Plan) -> Bool {
  every kept in @kept { kept.table.counts_endings(plan, kept.layer, none) }
}

pub spec fn Sweep.is_at(self, plan: Plan, layer: Int) -> Bool {
  @kept.size > 0 and @kept[@kept.size - 1].table.counts_endings(plan, layer, none)
}

pub fn Sweep.new(plan: Plan) -> Sweep {
  claim result.is_for(plan)

  Sweep { kept: [Kept { layer: plan.rules.groups.size, table: Table { counts: [[[:small(1)]]] } }] }
}

// The table for the layer that the sweep was last moved to.
pub fn Sweep.table(self) -> read Table { @kept[@kept.size - 1].table }

pub fn Sweep.move_to(edit self, plan: Plan, layer: Size) {
  proved require @is_for(plan)
  claim @is_for(plan) and @is_at(plan, layer)

  loop {
    nearest = @kept[@kept.size - 1]
    if nearest.layer == layer { return }
    if nearest.layer < layer {
      @kept.truncate(@kept.size - 1)
    } else {
      halfway = (layer + nearest.layer) / 2
      table = work_back(plan, nearest, halfway)
      @kept.push(Kept { layer: halfway, table })
    }
  }
}

fn work_back(plan: Plan, from: Kept, layer: Size) -> Table {
  proved require layer < from.layer and from.table.counts_endings(plan, from.layer, none)
  claim result.counts_endings(plan, layer, none)

  var table = table_before(plan, from.layer - 1, from.table, choices(plan, from.layer - 1))
  for at in reverse layer..from.layer - 1 {
    table = table_before(plan, at, table, choices(plan, at))
  }

  table
}

// The number of ways for group `at` to fill each number of seats that may be left.
pub fn choices(plan: Plan, at: Size) -> List<Count> {
  claim are_choices(result, plan, at, none)

  size = plan.rules.groups[at].size
  List.filled_by(plan.rows[at].by_seats.size, taken => Count.of(choose(size, taken)))
}

// The same, if one given member has to be among them.
fn choices_with_member(plan: Plan, at: Size) -> List<Count> {
  claim are_choices(result, plan, at, at)

  others = Size.of(plan.rules.groups[at].size - 1)
  List.filled_by(plan.rows[at].by_seats.size, taken => {
    if others is some(n) { Count.of(choose(n, taken - 1)) } else { :small(0) }
  })
}

pub spec fn are_choices(weights: [Count], plan: Plan, at: Size, including: Size?) -> Bool {
  at < plan.rules.groups.size
    and every taken, weight in weights { weight.value() == ways(plan, at, taken, including) }
}

// Returns a table for layer `at` that counts only the endings with one given member of that group.
pub fn table_with_member(plan: Plan, at: Size, later: Table) -> Table {
  proved require later.counts_endings(plan, at + 1, none)
  claim result.counts_endings(plan, at, at)

  table_before(plan, at, later, choices_with_member(plan, at))
}

// Returns the table for layer `at`, given the next one and the ways for that group to take each
// number of seats.
fn table_before(plan: Plan, at: Size, later: Table, weights: [Count]) -> Table {
  claim every including: Size? {
    if is_exact(plan, at, later, weights, including) { result.counts_endings(plan, at, including) }
  }

  var counts = List<List<List<Count>>>()
  for seats, rows in plan.rows[at].by_seats {
    counts.push(
      parallel.filled_by(rows.size, row => row_before(plan, at, seats, row, later, weights))
    )
  }

  Table { counts }
}

spec fn is_exact(plan: Plan, at: Size, later: Table, weights: [Count], including: Size?) -> Bool {
  (including is none or including == at)
    and are_choices(weights, plan, at, including)
    and later.counts_endings(plan, at + 1, none)
}

fn row_before(
  plan: Plan,
  at: Size,
  seats: Size,
  row: Size,
  later: Table,
  weights: [Count],
) -> List<Count> {
  claim every including: Size? {
    if is_exact(plan, at, later, weights, including) {
      row_counts_endings(result, plan, at, seats, row, including)
    }
  }

  node = plan.rows[at].nodes(seats)[row]
  columns = plan.columns[at].nodes(seats)
  var counts = List.filled(columns.size, Count.small(0))
  for taken in 0..seats + 1 {
    invariant every including: Size?, column: Size {
      if column < counts.size and is_exact(plan, at, later, weights, including) {
        counts[column].value()
          == endings_below(plan, at, Position { seats, row, column }, taken, including)
      }
    }

    next_row = node.next(taken) else continue
    add_row(edit counts, columns, taken, weights[taken], later.counts[seats - taken][next_row])
  }

  counts
}

// Adds to each column's count `weight` times the count in `source` that its edge leads to.
fn add_row(edit counts: [Count], columns: [Node], taken: Int, weight: Count, source: [Count]) {
  require counts.size == columns.size
  claim every at in 0..counts.size {
    is_added(counts[at], (old counts)[at], columns[at].edge(taken), weight, source)
  }

  for at, column in columns {
    if column.next(taken) is some(next) { counts[at].add_product(weight, source[next]) }
  }
}

spec fn is_added(sum: Count, before: Count, edge: Size?, weight: Count, source: [Count]) -> Bool {
  next = edge else return sum.value() == before.value()
  next < source.size and sum.value() == before.value() + weight.value() * source[next].value()
}
