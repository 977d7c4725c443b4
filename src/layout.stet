// How the valid committees are counted. This affects only speed.
import ./plan { row_attributes }
import ./reordering { is_order }
import ./rules { Rules }

// The groups are counted in order of their ranks, and the rows' diagram follows the attributes
// `in_rows`.
pub data Layout { ranks: List<Size>, in_rows: List<Size> }

// Follows the order of the numbering.
pub fn Layout.published(rules: Rules) -> Layout {
  Layout {
    ranks: List.filled_by(rules.groups.size, at => Size(at)),
    in_rows: row_attributes(rules.quotas, rules.seats),
  }
}

// Puts the last few groups in order, and numbers them from the first of those. So one layout serves
// for all that's left of a draw.
pub fn Layout.order(self, groups: Size) -> List<Size> {
  claim is_order(result, groups)

  ranks = @ranks[@ranks.size - groups..]
  var order = List.filled_by(groups, at => Size(at))
  prove is_order(order, groups)
  order.sort_by_int(at => ranks[at])
  order
}
