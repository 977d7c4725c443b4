// Reads the rows of a record, without applying them.
import big { Nat }
import ./pool { Pool }
import ./sheet { Row, Sheet }
import ./typed

pub data Entry { line: Size, content: Content }

// A volunteer is given by their position in the pool. The last two cases say what to correct. They
// aren't failures yet, since a draw above the row may turn out to be the first mistake.
pub type Content = withdrew(Size) | drawn(Nat) | split_number(Text) | unreadable(Text)

// As in the other files, a row of the wrong size is reported before a missing or repeated column.
// Each row is read before either check, because a split number may be why it's too long.
pub fn read_entries(text: Str, pool: Pool) -> List<Entry> {
  sheet = Sheet.read_ragged(text)
  (event_at, value_at) = (sheet.find_column("event"), sheet.find_column("value"))
  var positions = Map<Text, Size>(), entries = List<Entry>()
  for at, volunteer in pool.volunteers { positions[typed.key(volunteer.name)] = at }

  for row in sheet.rows {
    content = read_row(row, event_at, value_at, positions)
    if sheet.wrong_size(row) is some(fault) {
      fail row.mistake(if content is :split_number(cause) { "{fault}: {cause}" } else { fault })
    }

    entries.push(Entry { line: row.line, content })
  }

  sheet.check_column("event")
  sheet.check_column("value")
  entries
}

fn read_row(row: Row, event_at: Size?, value_at: Size?, positions: Map<Text, Size>) -> Content {
  (event, value) = (row.cell_or_blank(event_at), row.cell_or_blank(value_at))
  match typed.key(event) {
    "withdrew" => read_withdrawal(value, positions)
    "drawn" => read_draw(value, row.cell_or_blank(value_at.map(at => at + 1)))
    else => :unreadable("the event has to be \"withdrew\" or \"drawn\", and not \"{event}\"")
  }
}

fn read_withdrawal(name: Str, positions: Map<Text, Size>) -> Content {
  volunteer = positions.get(typed.key(name)) else return :unreadable("\"{name}\" isn't a volunteer")
  :withdrew(volunteer)
}

// Without quotes, 12,345 is two cells, and mustn't be read as 12.
fn read_draw(value: Str, next_cell: Str) -> Content {
  if typed.is_three_digits(next_cell) {
    cause = "the number may be cut at a comma, since the next cell is \"{next_cell}\""
    return :split_number("{cause}. Quote the whole number, or move that column")
  }

  number = typed.long_number(value) else return :unreadable("\"{value}\" isn't a whole number")
  :drawn(number)
}
