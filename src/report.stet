// The sections of the reports that are published, apart from the warnings.
import big { Nat }
import unicode
import ./audit
import ./fates { are_exact }
import ./figures { fraction, last_number, percentage, with_commas }
import ./names { indented_names }
import ./pool { Pool }
import ./record { Event }
import ./roster { Roster }
import ./text_table { format_table }
import ./warnings

// Each file's SHA-256, in hexadecimal.
pub data Hashes { volunteers: Text, quotas: Text, record: Text? }

// Opens every report, and identifies all that the numbering depends on.
pub fn heading(hashes: Hashes, roster: Roster, total: Nat, has_record: Bool) -> Text {
  var text = "Volunteers SHA-256: {hashes.volunteers}\nQuotas SHA-256:     {hashes.quotas}\n"
  if hashes.record is some(hash) { text.add("Record SHA-256:     {hash}\n") }
  text + summary(roster, total, has_record)
}

fn summary(roster: Roster, total: Nat, has_record: Bool) -> Text {
  to_fill = if has_record { "Seats to fill: {roster.rules.seats}\n" } else { "" }
  """
    Volunteers: {roster.pool.volunteers.size}, in {roster.members.size.with_noun("group", "groups")}
    Seats: {roster.seats}
    {to_fill}Valid committees: {with_commas(total)}
    {ignored_columns(roster.pool)}
    """
}

fn ignored_columns(pool: Pool) -> Text {
  if pool.ignored_columns.is_empty() { return "" }
  "Columns without quotas: {pool.ignored_columns.join(", ")}\n"
}

// What has to be said even beside a plain list of names: any columns without quotas, and the
// warnings that name someone.
pub fn notes_beside_names(roster: Roster, appearances: [Nat], total: Nat) -> Text {
  proved require are_exact(roster, appearances, total)
  claim result.bytes == due_beside_names(roster)

  ignored_columns(roster.pool) + warnings.text(roster, appearances, total, :say_nothing)
}

pub spec fn due_beside_names(roster: Roster) -> [u8] {
  ignored_columns(roster.pool).bytes + warnings.due(roster, :say_nothing)
}

pub fn history(pool: Pool, events: [Event]) -> Text {
  var text = ""
  for event in events {
    match event {
      :withdrew(at) => text.add("Withdrew: {pool.volunteers[at].name}\n")
      :drawn(draw) => {
        text.add("Number {with_commas(draw.number)} of {with_commas(draw.total)} seated:\n")
        text.add(indented_names(pool, draw.newly_seated))
      }
    }
  }

  text
}

pub fn newly_seated(pool: Pool, seated: [Size]) -> Text {
  "Newly seated:\n{indented_names(pool, pool.newcomers(seated))}"
}

// Lists the volunteers in the order that the numbering follows.
pub fn chances(roster: Roster, appearances: [Nat], total: Nat) -> Text {
  proved require are_exact(roster, appearances, total)

  var rows: List<List<Text>> = [["group"] + headings(roster.pool) + ["chance", "exactly"]]
  for group, members in roster.members {
    if_available = chance_cells(appearances[group], total)
    for at in members {
      chance = match roster.pool.volunteers[at].standing {
        :available => if_available
        :sitting => chance_cells(total, total)
        :withdrawn => chance_cells(Nat.zero(), total)
      }

      rows.push(["{group + 1}"] + cells(roster.pool, at) + chance)
    }
  }

  var alignments = List.filled(rows[0].size, unicode.Align.left)
  alignments[0] = :right
  alignments[rows[0].size - 2] = :right
  format_table(rows, alignments)
    + "The chances add up to exactly {roster.seats}, the number of seats.\n"
}

// Starting again, unlike taking a remainder, leaves every number equally likely.
pub fn how_to_draw(total: Nat) -> Text {
  last = last_number(total)
  if last.is_zero() {
    return "There's nothing to draw. The only committee is number 0.\n"
  }

  """
    To draw, pick a number from 0 to {with_commas(last)} in public.
    Roll a ten-sided die {last.decimal().size.with_noun("time", "times")}, for its digits from left to right.
    As soon as the number is bound to be too high, start again from the first digit.

    """
}

pub fn committee(pool: Pool, number: Nat, seated: [Size]) -> Text {
  "Committee number {with_commas(number)}:\n{membership(pool, seated)}"
}

pub fn sitting_committee(pool: Pool, seated: [Size]) -> Text {
  "Sitting committee:\n{membership(pool, seated)}"
}

// Lists the members, and then the seats that each category has beside its quota.
fn membership(pool: Pool, seated: [Size]) -> Text {
  members = format_table([headings(pool)] + seated.map(at => cells(pool, at)), [])
  if pool.attributes.is_empty() { members } else { "{members}\n{tallies(pool, seated)}" }
}

pub const draw_unchecked =
  "No --number was given, so this doesn't show that this committee was drawn.\n"

fn tallies(pool: Pool, seated: [Size]) -> Text {
  var rows: List<List<Text>> = [["attribute", "category", "min", "seats", "max"]]
  for attribute_at, attribute in pool.attributes {
    for category_at, category in attribute.categories {
      held = audit.seats_held(pool, seated, attribute_at, category_at)
      most = category.max.map(n => "{n}") else "-"
      rows.push([attribute.name, category.name, "{category.min}", "{held}", most])
    }
  }

  format_table(rows, [:left, :left, :right, :right, :right])
}

fn headings(pool: Pool) -> List<Text> {
  ["name"] + pool.attributes.map(attribute => attribute.name)
}

fn cells(pool: Pool, at: Size) -> List<Text> {
  volunteer = pool.volunteers[at]
  var row: List<Text> = [volunteer.name]
  for attribute, category in volunteer.categories {
    row.push(pool.attributes[attribute].categories[category].name)
  }

  row
}

fn chance_cells(part: Nat, total: Nat) -> List<Text> {
  [percentage(part, total), fraction(part, total)]
}
