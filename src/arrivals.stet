// Counts the ways to reach each position, working on from the first group.
//
// A committee passes through one position in each layer. So the sum over a layer, of the ways to
// arrive times the ways to finish, is the same for every layer. That's all that the claims say of
// the arrivals, and all that the chances need.
import parallel
import ./count { Count }
import ./plan { Plan, Position }
import ./tables { Table, are_choices, endings, ways }
import ./worth { Worth }

// The number of committees that start with these arrivals at layer `at`, and have one given member
// of this group.
pub spec fn committees_through(arrivals: Table, plan: Plan, at: Int, group: Size) -> Int {
  Worth { plan, at, group, left: 0 }.of_table(arrivals.counts)
}

pub fn at_start(plan: Plan, start: Position) -> Table {
  claim every group in 0..plan.rules.groups.size {
    committees_through(result, plan, 0, group) == endings(plan, 0, start, group)
  }

  var counts = List.filled_by(start.seats + 1, seats => no_arrivals(plan, 0, seats))
  spec empty = counts
  counts[start.seats][start.row][start.column] = :small(1)
  prove every group in 0..plan.rules.groups.size {
    Worth { plan, at: 0, group, left: 0 }.of_table(counts) == endings(plan, 0, start, group)
  } by {
    whole = Worth { plan, at: 0, group, left: 0 }
    (seats, row) = (start.seats, start.row)
    worth.empty_table(whole, empty)
    worth.one_count_changed(whole, empty[seats][row], counts[seats][row], seats, row, start.column)
    worth.one_row_changed(whole, empty[seats], counts[seats], seats, row)
    worth.one_block_changed(whole, empty, counts, seats)
  }

  Table { counts }
}

fn no_arrivals(plan: Plan, at: Size, seats: Size) -> List<List<Count>> {
  claim worth.is_empty(result)

  width = plan.columns[at].nodes(seats).size
  plan.rows[at].nodes(seats).map(_ => List.filled(width, Count.small(0)))
}

// Given the ways to reach each position in layer `at`, returns those for the next layer.
pub fn after(plan: Plan, at: Size, earlier: Table) -> Table {
  claim every group in at + 1..plan.rules.groups.size {
    committees_through(result, plan, at + 1, group) == committees_through(earlier, plan, at, group)
  }

  weights = tables.choices(plan, at)
  counts = parallel.filled_by(
    plan.rows[at + 1].by_seats.size,
    left => block_after(plan, at, left, weights, earlier),
  )
  prove every group in at + 1..plan.rules.groups.size {
    Worth { plan, at: at + 1, group, left: 0 }.of_table(counts)
      == committees_through(earlier, plan, at, group)
  } by {
    worth.blocks_add_up(plan, at, group, earlier.counts, counts)
    worth.unreachable_table(Worth { plan, at, group, left: counts.size }, earlier.counts)
  }

  Table { counts }
}

// The next layer's arrivals that have `left` seats left.
fn block_after(
  plan: Plan,
  at: Size,
  left: Size,
  weights: [Count],
  earlier: Table,
) -> List<List<Count>> {
  proved require are_choices(weights, plan, at, none)
  claim every group in at + 1..plan.rules.groups.size {
    Worth { plan, at, group, left }.is_carried(earlier.counts, result)
  }

  var block = no_arrivals(plan, at + 1, left)
  spec skipped = earlier.counts[..min(left, earlier.counts.size)]
  prove every group in at + 1..plan.rules.groups.size {
    Worth { plan, at, group, left }.is_carried(skipped, block)
  } by {
    part = Worth { plan, at, group, left }
    worth.worthless_block(part.next_layer(), block, left)
    worth.unreachable_table(part, skipped)
    worth.unreachable_table(part.leaving_more(), skipped)
  }

  for seats in left..earlier.counts.size {
    invariant every group in at + 1..plan.rules.groups.size {
      Worth { plan, at, group, left }.is_carried(
        earlier.counts[..min(seats, earlier.counts.size)],
        block,
      )
    }

    carry_block(edit block, plan, Move { at, seats, left }, weights, earlier.counts[seats])
  }

  block
}

// Group `at` finds `seats` seats, and leaves `left` of them.
data Move { at: Size, seats: Size, left: Size }

spec fn Move.worth(self, plan: Plan, group: Size) -> Worth {
  Worth { plan, at: @at, group, left: @left }
}

// The next layer's block gained all that these rows send to it.
spec fn Move.carried_rows(
  self,
  plan: Plan,
  rows: [List<Count>],
  before: [List<Count>],
  now: [List<Count>],
) -> Bool {
  every group in @at + 1..plan.rules.groups.size {
    @block_gain(plan, group, before, now) == @sent_by_block(plan, group, rows)
  }
}

spec fn Move.block_gain(
  self,
  plan: Plan,
  group: Size,
  before: [List<Count>],
  now: [List<Count>],
) -> Int {
  later = @worth(plan, group).next_layer()
  later.of_block(now, @left) - later.of_block(before, @left)
}

spec fn Move.row_gain(
  self,
  plan: Plan,
  group: Size,
  row: Int,
  before: [Count],
  now: [Count],
) -> Int {
  later = @worth(plan, group).next_layer()
  later.of_row(now, @left, row) - later.of_row(before, @left, row)
}

// The part of these arrivals' worth that makes this move.
spec fn Move.sent_by_block(self, plan: Plan, group: Size, rows: [List<Count>]) -> Int {
  part = @worth(plan, group)
  part.of_block(rows, @seats) - part.leaving_more().of_block(rows, @seats)
}

spec fn Move.sent_by_row(self, plan: Plan, group: Size, counts: [Count], row: Int) -> Int {
  part = @worth(plan, group)
  part.of_row(counts, @seats, row) - part.leaving_more().of_row(counts, @seats, row)
}

fn carry_block(
  edit block: [List<Count>],
  plan: Plan,
  move: Move,
  weights: [Count],
  rows: [List<Count>],
) {
  proved require are_choices(weights, plan, move.at, none)
  claim move.carried_rows(plan, rows, old block, block)

  nodes = plan.rows[move.at].nodes(move.seats)
  for row, source in rows {
    spec before = block
    edge = nodes[row].next(move.seats - move.left)
    if edge is some(next_row) {
      carry_row(edit block[next_row], plan, move, row, next_row, weights, source)
    }

    prove every group in move.at + 1..plan.rules.groups.size {
      move.block_gain(plan, group, before, block) == move.sent_by_row(plan, group, source, row)
    } by {
      if edge is some(next_row) {
        worth.one_row_changed(
          move.worth(plan, group).next_layer(),
          before,
          block,
          move.left,
          next_row,
        )
      } else {
        dead_end_sends_nothing(move, plan, group, source, row)
      }
    }
  }
}

fn carry_row(
  edit target: [Count],
  plan: Plan,
  move: Move,
  row: Size,
  next_row: Size,
  weights: [Count],
  source: [Count],
) {
  proved require are_choices(weights, plan, move.at, none)
    and move.at < plan.rows.size
    and plan.rows[move.at].edge(move.seats, row, move.seats - move.left) == next_row
  claim every group in move.at + 1..plan.rules.groups.size {
    move.row_gain(plan, group, next_row, old target, target)
      == move.sent_by_row(plan, group, source, row)
  }

  taken = move.seats - move.left
  columns = plan.columns[move.at].nodes(move.seats)
  for column, count in source {
    invariant every group in move.at + 1..plan.rules.groups.size {
      move.row_gain(plan, group, next_row, old target, target)
        == move.sent_by_row(plan, group, source[..column], row)
    }

    next = columns[column].next(taken) else continue
    spec before = target
    target[next].add_product(weights[taken], count)
    prove every group in move.at + 1..plan.rules.groups.size {
      move.row_gain(plan, group, next_row, old target, target)
        == move.sent_by_row(plan, group, source[..column + 1], row)
    } by {
      later = move.worth(plan, group).next_layer()
      worth.one_count_changed(later, before, target, move.left, next_row, next)
      one_edge(move, plan, group, row, column, Position {
        seats: move.left,
        row: next_row,
        column: next,
      })
    }
  }
}

proof fn one_edge(move: Move, plan: Plan, group: Size, row: Size, column: Size, next: Position) {
  spec taken = move.seats - move.left
  spec part = move.worth(plan, group)

  require move.at < group < plan.rules.groups.size
  require plan.step(move.at, Position { seats: move.seats, row, column }, taken) == next

  claim part.of(move.seats, row, column)
    == part.leaving_more().of(move.seats, row, column)
      + ways(plan, move.at, taken, none) * part.next_layer().of(move.left, next.row, next.column)
}

proof fn dead_end_sends_nothing(move: Move, plan: Plan, group: Size, counts: [Count], row: Size) {
  require move.at < plan.rows.size,
    plan.rows[move.at].edge(move.seats, row, move.seats - move.left) is none
  claim move.sent_by_row(plan, group, counts, row) == 0

  if counts.size > 0 {
    dead_end_sends_nothing(move, plan, group, counts[..counts.size - 1], row)
  }
}
