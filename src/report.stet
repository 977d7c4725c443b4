// The text that's published.
import big { Nat }
import unicode
import ./audit
import ./fates { Fate, all_with_fate, are_exact }
import ./figures { fraction, last_number, percentage, with_commas }
import ./pool { Pool }
import ./record { Event }
import ./roster { Roster }
import ./text_table { format_table }

// Each file's SHA-256, in hexadecimal.
pub data Hashes { volunteers: Text, quotas: Text, record: Text? }

// Opens every report, and identifies all that the numbering depends on.
pub fn heading(hashes: Hashes, roster: Roster, total: Nat, has_record: Bool) -> Text {
  var text = "Volunteers SHA-256: {hashes.volunteers}\nQuotas SHA-256:     {hashes.quotas}\n"
  if hashes.record is some(hash) { text.add("Record SHA-256:     {hash}\n") }
  text + summary(roster, total, has_record)
}

fn summary(roster: Roster, total: Nat, has_record: Bool) -> Text {
  to_fill = if has_record { "Seats to fill: {roster.rules.seats}\n" } else { "" }
  """
    Volunteers: {roster.pool.volunteers.size}, in {roster.members.size.with_noun("group", "groups")}
    Seats: {roster.seats}
    {to_fill}Valid committees: {with_commas(total)}
    {ignored_columns(roster.pool)}
    """
}

fn ignored_columns(pool: Pool) -> Text {
  if pool.ignored_columns.is_empty() { return "" }
  "Columns without quotas: {pool.ignored_columns.join(", ")}\n"
}

// Of those who are available, names any who are on no valid committee, and any who are on all of
// them. `appearances` has a count for each group.
pub fn warnings(roster: Roster, appearances: [Nat], total: Nat) -> Text {
  proved require are_exact(roster, appearances, total)
  claim result.bytes == due_warnings(roster)

  shut_out = fates.find(roster, appearances, total, :shut_out)
  guaranteed = fates.find(roster, appearances, total, :guaranteed)
  warning(roster.pool, shut_out, :shut_out) + warning(roster.pool, guaranteed, :guaranteed)
}

pub spec fn due_warnings(roster: Roster) -> [u8] {
  naming(roster.pool, all_with_fate(roster, :shut_out), :shut_out)
    + naming(roster.pool, all_with_fate(roster, :guaranteed), :guaranteed)
}

// What has to be said even beside a plain list of names: any columns without quotas, and the
// warnings that name someone.
pub fn cautions(roster: Roster, appearances: [Nat], total: Nat) -> Text {
  proved require are_exact(roster, appearances, total)
  claim result.bytes == due_cautions(roster)

  shut_out = fates.find(roster, appearances, total, :shut_out)
  guaranteed = fates.find(roster, appearances, total, :guaranteed)
  var text = ignored_columns(roster.pool)
  if not shut_out.is_empty() { text.add(warning(roster.pool, shut_out, :shut_out)) }
  if not guaranteed.is_empty() { text.add(warning(roster.pool, guaranteed, :guaranteed)) }
  text
}

pub spec fn due_cautions(roster: Roster) -> [u8] {
  ignored_columns(roster.pool).bytes
    + naming_any(roster, :shut_out)
    + naming_any(roster, :guaranteed)
}

spec fn naming_any(roster: Roster, fate: Fate) -> [u8] {
  affected = all_with_fate(roster, fate)
  if affected.size == 0 { [] } else { naming(roster.pool, affected, fate) }
}

spec fn naming(pool: Pool, affected: [Size], fate: Fate) -> [u8] {
  if affected.size == 0 { return "Nobody is {fate.wording}.\n".bytes }
  subject = if affected.size == 1 { "volunteer is" } else { "volunteers are" }
  "WARNING: ".bytes
    + decimal_with_commas(affected.size)
    + " {subject} {fate.wording}:\n".bytes
    + name_lines(pool, affected)
}

spec fn name_lines(pool: Pool, affected: [Size]) -> [u8] {
  affected.flat_map(at => if at < pool.volunteers.size {
    "  {pool.volunteers[at].name}\n".bytes
  } else {
    []
  })
}

fn warning(pool: Pool, affected: [Size], fate: Fate) -> Text {
  claim result.bytes == naming(pool, affected, fate)

  if affected.is_empty() { return "Nobody is {fate.wording}.\n" }
  names = list_names(pool, affected)
  "WARNING: {affected.size.with_noun("volunteer is", "volunteers are")} {fate.wording}:\n{names}"
}

fn list_names(pool: Pool, volunteers: [Size]) -> Text {
  claim result.bytes == name_lines(pool, volunteers)

  var names = ""
  for at in volunteers { names.add("  {pool.volunteers[at].name}\n") }

  names
}

pub fn history(pool: Pool, events: [Event]) -> Text {
  var text = ""
  for event in events {
    match event {
      :withdrew(at) => text.add("Withdrew: {pool.volunteers[at].name}\n")
      :drawn(draw) => {
        text.add("Number {with_commas(draw.number)} of {with_commas(draw.total)} seated:\n")
        text.add(list_names(pool, draw.newly_seated))
      }
    }
  }

  text
}

pub fn newly_seated(pool: Pool, seated: [Size]) -> Text {
  "Newly seated:\n{list_names(pool, pool.newcomers(seated))}"
}

// Lists the volunteers in the order that the numbering follows.
pub fn chances(roster: Roster, appearances: [Nat], total: Nat) -> Text {
  proved require are_exact(roster, appearances, total)

  var rows: List<List<Text>> = [["group"] + headings(roster.pool) + ["chance", "exactly"]]
  for group, members in roster.members {
    if_available = chance_cells(appearances[group], total)
    for at in members {
      chance = match roster.pool.volunteers[at].standing {
        :available => if_available
        :sitting => chance_cells(total, total)
        :withdrawn => chance_cells(Nat.zero(), total)
      }

      rows.push(["{group + 1}"] + cells(roster.pool, at) + chance)
    }
  }

  var alignments = List.filled(rows[0].size, unicode.Align.left)
  alignments[0] = :right
  alignments[rows[0].size - 2] = :right
  format_table(rows, alignments)
    + "The chances add up to exactly {roster.seats}, the number of seats.\n"
}

// Starting again, unlike taking a remainder, leaves every number equally likely.
pub fn how_to_draw(total: Nat) -> Text {
  last = last_number(total)
  if last.is_zero() {
    return "There's nothing to draw. The only committee is number 0.\n"
  }

  """
    To draw, pick a number from 0 to {with_commas(last)} in public.
    Roll a ten-sided die {last.decimal().size.with_noun("time", "times")}, for its digits from left to right.
    As soon as the number is bound to be too high, start again from the first digit.

    """
}

pub fn committee(pool: Pool, number: Nat, seated: [Size]) -> Text {
  "Committee number {with_commas(number)}:\n{membership(pool, seated)}"
}

// The list that `verify --committee` reads.
pub fn plain_names(pool: Pool, seated: [Size]) -> Text {
  claim result.bytes == plain_lines(pool, seated)

  var names = ""
  for at in seated { names.add("{pool.volunteers[at].name}\n") }

  names
}

pub spec fn plain_lines(pool: Pool, seated: [Size]) -> [u8] {
  seated.flat_map(at => if at < pool.volunteers.size {
    pool.volunteers[at].name.bytes + "\n".bytes
  } else {
    []
  })
}

pub fn sitting_committee(pool: Pool, seated: [Size]) -> Text {
  "Sitting committee:\n{membership(pool, seated)}"
}

// Lists the members, and then the seats that each category has beside its quota.
fn membership(pool: Pool, seated: [Size]) -> Text {
  members = format_table([headings(pool)] + seated.map(at => cells(pool, at)), [])
  if pool.attributes.is_empty() { members } else { "{members}\n{tallies(pool, seated)}" }
}

pub const draw_unchecked =
  "No --number was given, so this doesn't show that this committee was drawn.\n"

fn tallies(pool: Pool, seated: [Size]) -> Text {
  var rows: List<List<Text>> = [["attribute", "category", "min", "seats", "max"]]
  for attribute_at, attribute in pool.attributes {
    for category_at, category in attribute.categories {
      held = audit.seats_held(pool, seated, attribute_at, category_at)
      most = category.max.map(n => "{n}") else "-"
      rows.push([attribute.name, category.name, "{category.min}", "{held}", most])
    }
  }

  format_table(rows, [:left, :left, :right, :right, :right])
}

fn headings(pool: Pool) -> List<Text> {
  ["name"] + pool.attributes.map(attribute => attribute.name)
}

fn cells(pool: Pool, at: Size) -> List<Text> {
  volunteer = pool.volunteers[at]
  var row: List<Text> = [volunteer.name]
  for attribute, category in volunteer.categories {
    row.push(pool.attributes[attribute].categories[category].name)
  }

  row
}

fn chance_cells(part: Nat, total: Nat) -> List<Text> {
  [percentage(part, total), fraction(part, total)]
}
