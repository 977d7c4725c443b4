// Names the volunteers who are shut out by the quotas, or guaranteed a seat.
import big { Nat }
import ./fates { Fate, all_with_fate, are_exact }
import ./names { indented_names, indented_lines }
import ./pool { Pool }
import ./roster { Roster }

// What becomes of a warning that has nobody to name.
pub type IfNobody = say_so | say_nothing

// Of those who are available, names any who are on no valid committee, and any who are on all of
// them. `appearances` has a count for each group.
pub fn text(roster: Roster, appearances: [Nat], total: Nat, if_nobody: IfNobody) -> Text {
  proved require are_exact(roster, appearances, total)
  claim result.bytes == due(roster, if_nobody)

  shut_out = fates.find(roster, appearances, total, :shut_out)
  guaranteed = fates.find(roster, appearances, total, :guaranteed)
  warning(roster.pool, shut_out, :shut_out, if_nobody)
    + warning(roster.pool, guaranteed, :guaranteed, if_nobody)
}

pub spec fn due(roster: Roster, if_nobody: IfNobody) -> [u8] {
  naming(roster.pool, all_with_fate(roster, :shut_out), :shut_out, if_nobody)
    + naming(roster.pool, all_with_fate(roster, :guaranteed), :guaranteed, if_nobody)
}

spec fn naming(pool: Pool, affected: [Size], fate: Fate, if_nobody: IfNobody) -> [u8] {
  if affected.size == 0 and if_nobody == :say_nothing { return [] }
  if affected.size == 0 { return "Nobody is {fate.wording}.\n".bytes }
  subject = if affected.size == 1 { "volunteer is" } else { "volunteers are" }
  "WARNING: ".bytes
    + decimal_with_commas(affected.size)
    + " {subject} {fate.wording}:\n".bytes
    + indented_lines(pool, affected)
}

fn warning(pool: Pool, affected: [Size], fate: Fate, if_nobody: IfNobody) -> Text {
  claim result.bytes == naming(pool, affected, fate, if_nobody)

  if affected.is_empty() {
    return if if_nobody == :say_so { "Nobody is {fate.wording}.\n" } else { "" }
  }

  lines = indented_names(pool, affected)
  "WARNING: {affected.size.with_noun("volunteer is", "volunteers are")} {fate.wording}:\n{lines}"
}
