// What arrivals are worth, which is the number of committees that they lead to. Only proofs use
// this.
//
// A table has a block for each number of seats left, and a block has rows of counts.
import ./count { Count }
import ./plan { Plan, Position }
import ./tables { endings_below }

// Counts the endings from layer `at` that have one given member of `group`, and in which group `at`
// leaves at least `left` seats.
pub spec data Worth { plan: Plan, at: Int, group: Size, left: Int }

pub spec fn Worth.of(self, seats: Int, row: Int, column: Int) -> Int {
  position = position_at(seats, row, column) else return 0
  endings_below(@plan, @at, position, seats + 1 - @left, @group)
}

spec fn position_at(seats: Int, row: Int, column: Int) -> Position? {
  Position { seats: try Size.of(seats), row: try Size.of(row), column: try Size.of(column) }
}

pub spec fn Worth.of_row(self, counts: [Count], seats: Int, row: Int) -> Int {
  if counts.size == 0 { return 0 }
  last = counts.size - 1
  @of_row(counts[..last], seats, row) + counts[last].value() * @of(seats, row, last)
}

pub spec fn Worth.of_block(self, rows: [List<Count>], seats: Int) -> Int {
  if rows.size == 0 { return 0 }
  last = rows.size - 1
  @of_block(rows[..last], seats) + @of_row(rows[last], seats, last)
}

pub spec fn Worth.of_table(self, blocks: [List<List<Count>>]) -> Int {
  if blocks.size == 0 { return 0 }
  last = blocks.size - 1
  @of_table(blocks[..last]) + @of_block(blocks[last], last)
}

pub spec fn Worth.next_layer(self) -> Worth { Worth { ..self, at: @at + 1, left: 0 } }
pub spec fn Worth.leaving_more(self) -> Worth { Worth { ..self, left: @left + 1 } }

// The next layer's block has all the worth of `earlier` that leaves exactly `left` seats.
pub spec fn Worth.is_carried(self, earlier: [List<List<Count>>], block: [List<Count>]) -> Bool {
  @next_layer().of_block(block, @left) == @of_table(earlier) - @leaving_more().of_table(earlier)
}

pub proof fn blocks_add_up(
  plan: Plan,
  at: Int,
  group: Size,
  earlier: [List<List<Count>>],
  later: [List<List<Count>>],
) {
  require every left, block in later { Worth { plan, at, group, left }.is_carried(earlier, block) }

  spec whole = Worth { plan, at, group, left: 0 }
  claim whole.next_layer().of_table(later)
    == whole.of_table(earlier) - Worth { ..whole, left: later.size }.of_table(earlier)

  if later.size > 0 {
    blocks_add_up(plan, at, group, earlier, later[..later.size - 1])
  }
}

pub proof fn one_count_changed(
  worth: Worth,
  a: [Count],
  b: [Count],
  seats: Int,
  row: Int,
  column: Int,
) {
  require a.size == b.size,
    0 <= column < a.size,
    every at in 0..a.size { at == column or a[at] == b[at] }
  claim worth.of_row(b, seats, row)
    == worth.of_row(a, seats, row)
      + (b[column].value() - a[column].value()) * worth.of(seats, row, column)

  last = a.size - 1
  if column < last {
    one_count_changed(worth, a[..last], b[..last], seats, row, column)
  }
}

pub proof fn one_row_changed(
  worth: Worth,
  a: [List<Count>],
  b: [List<Count>],
  seats: Int,
  row: Int,
) {
  require a.size == b.size, 0 <= row < a.size, every at in 0..a.size { at == row or a[at] == b[at] }
  claim worth.of_block(b, seats) - worth.of_row(b[row], seats, row)
    == worth.of_block(a, seats) - worth.of_row(a[row], seats, row)

  last = a.size - 1
  if row < last { one_row_changed(worth, a[..last], b[..last], seats, row) }
}

pub proof fn one_block_changed(
  worth: Worth,
  a: [List<List<Count>>],
  b: [List<List<Count>>],
  seats: Int,
) {
  require a.size == b.size,
    0 <= seats < a.size,
    every at in 0..a.size { at == seats or a[at] == b[at] }
  claim worth.of_table(b) - worth.of_block(b[seats], seats)
    == worth.of_table(a) - worth.of_block(a[seats], seats)

  last = a.size - 1
  if seats < last { one_block_changed(worth, a[..last], b[..last], seats) }
}

pub spec fn is_empty(rows: [List<Count>]) -> Bool {
  every counts in rows {
    every count in counts { count.value() == 0 }
  }
}

pub proof fn empty_table(worth: Worth, blocks: [List<List<Count>>]) {
  require every rows in blocks { is_empty(rows) }
  claim worth.of_table(blocks) == 0

  if blocks.last() is some(rows) {
    empty_table(worth, blocks[..blocks.size - 1])
    worthless_block(worth, rows, blocks.size - 1)
  }
}

// Group `at` can't leave as many seats as `worth` asks for if it finds fewer, or if the next layer
// has no position with so many.
spec fn Worth.is_unreachable(self, seats: Int) -> Bool {
  seats < @left
    or (0 <= @at < @group < @plan.rules.groups.size
      and @at + 1 < @plan.rows.size
      and @plan.rows[@at + 1].by_seats.size <= @left)
}

pub proof fn unreachable_table(worth: Worth, blocks: [List<List<Count>>]) {
  require worth.is_unreachable(blocks.size - 1)
  claim worth.of_table(blocks) == 0

  if blocks.last() is some(rows) {
    unreachable_table(worth, blocks[..blocks.size - 1])
    worthless_block(worth, rows, blocks.size - 1)
  }
}

pub proof fn worthless_block(worth: Worth, rows: [List<Count>], seats: Int) {
  require is_empty(rows) or worth.is_unreachable(seats)
  claim worth.of_block(rows, seats) == 0

  if rows.last() is some(counts) {
    worthless_block(worth, rows[..rows.size - 1], seats)
    worthless_row(worth, counts, seats, rows.size - 1)
  }
}

proof fn worthless_row(worth: Worth, counts: [Count], seats: Int, row: Int) {
  require worth.is_unreachable(seats) or every count in counts { count.value() == 0 }
  claim worth.of_row(counts, seats, row) == 0

  if counts.size > 0 {
    worthless_row(worth, counts[..counts.size - 1], seats, row)
    if worth.is_unreachable(seats) and position_at(seats, row, counts.size - 1) is some(position) {
      no_endings(worth, position, seats + 1 - worth.left)
    }
  }
}

proof fn no_endings(worth: Worth, position: Position, limit: Int) {
  require worth.is_unreachable(position.seats), limit <= position.seats + 1 - worth.left
  decreases limit
  claim endings_below(worth.plan, worth.at, position, limit, worth.group) == 0

  if limit > 0 { no_endings(worth, position, limit - 1) }
}
