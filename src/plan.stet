// Follows all the quotas at once, through a pair of diagrams.
//
// One diagram for all the quotas would need a node for each combination of tallies, which soon
// means many millions. So the attributes are divided between two small diagrams, and a position is
// a node of each. The counts for one layer then form plain tables of rows and columns.
import ./diagram { Diagram, Layer, accepts }
import ./rules { Committee, Rules, fills }
import ./subsets { size_of }

pub data Position { seats: Size, row: Size, column: Size }

// There's no start if either diagram alone rules out every committee.
pub type Plan {
  pub readonly rules: Rules,
  pub readonly rows: List<Layer>,
  pub readonly columns: List<Layer>,
  pub readonly start: Position?,
}

// The paths from the start are just the valid committees.
pub spec fn Plan.is_faithful(self) -> Bool {
  (if @start is some(start) { start.seats == @rules.seats } else { true })
    and every committee: Committee {
      @rules.allows(committee) == (@start is some(start) and @finishes(0, start, committee))
    }
}

// The ending, which covers the groups from `at` on, traces a path from this position to the end.
pub spec fn Plan.finishes(self, at: Int, position: Position, ending: [List<Bool>]) -> Bool {
  claim if result and 0 <= at <= @rules.groups.size { ending.size == @rules.groups.size - at }

  if not (0 <= at < @rules.groups.size) { return ending.size == 0 and position.seats == 0 }
  ending.size > 0
    and ending[0].size == @rules.groups[at].size
    and @step(at, position, size_of(ending[0])) is some(next)
    and @finishes(at + 1, next, ending[1..])
}

pub spec fn Plan.step(self, at: Int, position: Position, taken: Int) -> Position? {
  if not (0 <= at < min(@rows.size, @columns.size) and 0 <= taken <= position.seats) { return none }
  row = try @rows[at].edge(position.seats, position.row, taken)
  column = try @columns[at].edge(position.seats, position.column, taken)
  Position { seats: position.seats - taken, row, column }
}

// The rows' diagram follows the attributes `in_rows`, and the columns' diagram the others.
pub fn Plan.new(rules: Rules, in_rows: [Size]) -> Plan {
  claim result.rules == rules and result.is_faithful()

  row_quotas = rules.quotas.filter(quota => in_rows.has(quota.attribute))
  column_quotas = rules.quotas.filter(quota => not in_rows.has(quota.attribute))
  columns = Diagram.new(rules.groups, column_quotas, rules.seats)
  rows = Diagram.new(rules.groups, row_quotas, rules.seats, guide: columns.layers[1..])
  start = if rows.root is some(row) and columns.root is some(column) {
    some(Position { seats: rules.seats, row, column })
  } else {
    none
  }

  spec column_root = columns.root
  plan = Plan { rules, rows: take rows.layers, columns: take columns.layers, start }
  prove every committee: Committee {
    rules.allows(committee) == (start is some(first) and plan.finishes(0, first, committee))
  } by {
    if start is some(first) { both_diagrams_accept(plan, 0, first, committee) }
    if rules.allows(committee) or (start is some(first) and plan.finishes(0, first, committee)) {
      diagram.accepted_keeps_to(plan.columns, column_root, rules.groups, rules.seats, committee)
    }
  }

  plan
}

// The position after group `at` takes `taken` seats, unless that's a dead end.
pub fn Plan.next(self, at: Size, position: Position, taken: Int) -> Position? {
  claim result == @step(at, position, taken)

  row = try @rows[at].nodes(position.seats)[position.row].next(taken)
  column = try @columns[at].nodes(position.seats)[position.column].next(taken)
  Position { seats: try Size.of(position.seats - taken), row, column }
}

proof fn both_diagrams_accept(plan: Plan, at: Int, position: Position, ending: [List<Bool>]) {
  spec groups = plan.rules.groups

  require 0 <= at <= groups.size
  require plan.rows.size == groups.size + 1, plan.columns.size == groups.size + 1
  decreases groups.size - at

  claim plan.finishes(at, position, ending)
    == (fills(groups[at..], position.seats, ending)
      and accepts(plan.rows[at..], position.seats, position.row, ending)
      and accepts(plan.columns[at..], position.seats, position.column, ending))

  if at < groups.size and ending.size > 0 {
    if plan.step(at, position, size_of(ending[0])) is some(next) {
      both_diagrams_accept(plan, at + 1, next, ending[1..])
    }
  }
}
