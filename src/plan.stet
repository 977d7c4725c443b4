// Follows all the quotas at once, through a pair of diagrams.
//
// One diagram for all the quotas would need a node for each combination of tallies, which soon
// means many millions. So the attributes are divided between two small diagrams, and a position is
// a node of each. The counts for one layer then form plain tables of rows and columns.
import big { Nat }
import ./diagram { Diagram, Layer }
import ./rules { Group, Quota, Rules }

pub data Position { seats: Size, row: Size, column: Size }

// There's no start if either diagram alone rules out every committee.
pub data Plan { groups: List<Group>, rows: List<Layer>, columns: List<Layer>, start: Position? }

pub fn Plan.new(rules: Rules) -> Plan {
  in_rows = row_attributes(rules.quotas, rules.seats)
  row_quotas = rules.quotas.filter(quota => in_rows.has(quota.attribute))
  column_quotas = rules.quotas.filter(quota => not in_rows.has(quota.attribute))
  rows = Diagram.new(rules.groups, row_quotas, rules.seats)
  columns = Diagram.new(rules.groups, column_quotas, rules.seats)
  start = if rows.root is some(row) and columns.root is some(column) {
    some(Position { seats: rules.seats, row, column })
  } else {
    none
  }

  Plan { groups: rules.groups, rows: take rows.layers, columns: take columns.layers, start }
}

// The position after group `at` takes `taken` seats, unless that's a dead end.
pub fn Plan.next(self, at: Size, position: Position, taken: Int) -> Position? {
  if not (0 <= taken <= position.seats) { return none }
  row = try (try (try @rows.get(at)).nodes(position.seats).get(position.row)).next(taken)
  column = try (try (try @columns.get(at)).nodes(position.seats).get(position.column)).next(taken)
  Position { seats: position.seats - taken, row, column }
}

// Roughly how many different tallies of an attribute's categories have to be told apart. Where
// there's no real maximum, all tallies from the minimum up are alike.
pub fn tally_count(quotas: [Quota], attribute: Size, seats: Size) -> Nat {
  var product = Nat.from_u64(1)
  for quota in quotas {
    if quota.attribute != attribute { continue }
    highest = if quota.max < seats { quota.max } else { quota.min }
    product = product.mul(Nat.from_u64(u64(highest + 1)))
  }

  product
}

// Divides the attributes so that the diagrams are of similar size. This only affects speed.
// Attribute 0 costs little, since the groups are sorted by it and so its categories come in turn.
fn row_attributes(quotas: [Quota], seats: Size) -> List<Size> {
  var in_rows = List<Size>(), rows = Nat.from_u64(1), columns = Nat.from_u64(1)
  for attribute in Set.of(quotas.map(quota => quota.attribute)) {
    if attribute == 0 { continue }
    tallies = tally_count(quotas, attribute, seats)
    if rows.compare(columns) <= 0 {
      in_rows.push(attribute)
      rows = rows.mul(tallies)
    } else {
      columns = columns.mul(tallies)
    }
  }

  in_rows
}
