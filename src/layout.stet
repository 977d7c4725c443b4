// How the valid committees are counted.
//
// Everything here, and in effort.stet and narrowing.stet, may be tuned. It affects only speed and
// the notice of a long count, since the lottery's claims hold for any layout.
import big { Nat }
import ./effort
import ./narrowing
import ./reordering { is_order }
import ./rules { Quota, Rules }

// The groups are counted in order of their ranks, and the rows' diagram follows the attributes
// `in_rows`. `heaviness` is the guess at what that costs.
pub data Layout { ranks: List<Size>, in_rows: List<Size>, heaviness: F64 = 0.0 }

// A count that's lighter than this is over in a moment.
const slight = 0.001

// Measured: in any order but the numbering's, a draw takes 10 to 25 counts. This allows for guesses
// that are out, too.
const counts_per_draw = 40.0

// Keeps to the numbering's order, unless even a draw would be quicker in another.
pub fn Layout.choose(rules: Rules) -> Layout {
  published = Layout.published(rules)
  to_beat = published.heaviness / counts_per_draw
  if published.heaviness < slight or to_beat < effort.least_heaviness(rules) { return published }
  narrow = Layout.narrow(rules)
  if narrow.heaviness < to_beat { narrow } else { published }
}

pub fn Layout.looks_long(self) -> Bool { @heaviness > 1.0 }

// Follows the order of the numbering.
pub fn Layout.published(rules: Rules) -> Layout {
  in_rows = row_attributes(rules.quotas, rules.seats)
  ranks = List.filled_by(rules.groups.size, at => Size(at))
  Layout { ranks, in_rows, heaviness: effort.heaviness(rules, in_rows) }
}

// Divides the attributes so that the diagrams are of similar size. Attribute 0 costs little, since
// the groups are sorted by it and so its categories come in turn.
fn row_attributes(quotas: [Quota], seats: Size) -> List<Size> {
  var in_rows = List<Size>(), rows = Nat.from_u64(1), columns = Nat.from_u64(1)
  for attribute in Set.of(quotas.map(quota => quota.attribute)) {
    if attribute == 0 { continue }
    tallies = guess_tallies(quotas, attribute, seats)
    if rows.compare(columns) <= 0 {
      in_rows.push(attribute)
      rows = rows.mul(tallies)
    } else {
      columns = columns.mul(tallies)
    }
  }

  in_rows
}

// Roughly how many different tallies of an attribute's categories have to be told apart. Where
// there's no real maximum, all tallies from the minimum up are alike. This is kept apart from
// `published_weight` in roster.stet, so that a better guess renumbers nothing.
fn guess_tallies(quotas: [Quota], attribute: Size, seats: Size) -> Nat {
  var product = Nat.from_u64(1)
  for quota in quotas {
    if quota.attribute != attribute { continue }
    highest = if quota.max < seats { quota.max } else { quota.min }
    product = product.mul(Nat.from_u64(u64(highest + 1)))
  }

  product
}

// The heaviest attribute starts in the rows, and each other joins it if that helps.
fn Layout.narrow(rules: Rules) -> Layout {
  var layout = Layout { ranks: narrowing.ranks(rules), in_rows: [0] }
  reordered = rules.reordered(layout.group_order(rules.groups.size))
  layout.heaviness = effort.heaviness(reordered, layout.in_rows)
  for attribute in Set.of(rules.quotas.map(quota => quota.attribute)) {
    if attribute == 0 { continue }
    in_rows = layout.in_rows + [attribute]
    heaviness = effort.heaviness(reordered, in_rows)
    if heaviness < layout.heaviness { (layout.in_rows, layout.heaviness) = (in_rows, heaviness) }
  }

  layout
}

// Puts the last few groups in order, and numbers them from the first of those. So one layout serves
// for all that's left of a draw.
pub fn Layout.group_order(self, groups: Size) -> List<Size> {
  claim is_order(result, groups)

  ranks = @ranks[@ranks.size - groups..]
  var order = List.filled_by(groups, at => Size(at))
  prove is_order(order, groups)
  order.sort_by_int(at => ranks[at])
  order
}
