// Replays the record of draws and withdrawals, to find who is sitting and who is out.
import big { Nat }
import ./pool { Pool }
import ./report
import ./selection { Selection }
import ./sheet { Row, Sheet }
import ./typed

// Volunteers are given by their positions in the pool.
pub type Event = withdrew(Size) | drawn(Draw)

pub data Draw { number: Nat, total: Nat, newly_seated: List<Size> }

// The pool has the standings that follow from the history.
pub type Record { pub readonly pool: Pool, pub readonly history: List<Event> }
  claim @pool.is_categorized()

pub fn Record.replay(text: Str, take pool: Pool, seats: Size, before_long_count: fn()) -> Record {
  proved require pool.is_categorized()

  sheet = Sheet.read(text)
  (event_at, value_at) = (sheet.column("event"), sheet.column("value"))
  var positions = Map<Text, Size>()
  for at, volunteer in pool.volunteers { positions[typed.key(volunteer.name)] = at }

  var record = Record { pool, history: [] }
  for row in sheet.rows {
    (event, value) = (row.cells[event_at], row.cells[value_at])
    match typed.key(event) {
      "withdrew" => {
        volunteer =
          positions.get(typed.key(value)) else fail row.mistake("\"{value}\" isn't a volunteer")
        record.withdraw(volunteer, row)
      }
      "drawn" => {
        number = typed.long_number(value) else fail row.mistake("\"{value}\" isn't a whole number")
        record.draw(number, seats, row, before_long_count)
      }
      else => fail row.mistake("the event has to be \"withdrew\" or \"drawn\", and not \"{event}\"")
    }
  }

  record
}

fn Record.withdraw(edit self, volunteer: Size, row: Row) {
  if @pool.volunteers[volunteer].standing == :withdrawn {
    fail row.mistake("{@pool.volunteers[volunteer].name} has already withdrawn")
  }

  @pool.volunteers[volunteer].standing = :withdrawn
  @history.push(:withdrew(volunteer))
}

fn Record.draw(edit self, number: Nat, seats: Size, row: Row, before_long_count: fn()) {
  if @pool.everyone_who_is(:sitting).size == seats { fail row.mistake(report.no_vacancy) }

  selection = Selection.count(@pool, seats, before_long_count) catch e {
    fail row.mistake(e.message)
  }

  total = selection.lottery.total
  members = selection.members_at(number) else fail row.mistake(report.number_range(total))

  newly_seated = @pool.newcomers(members)
  for member in newly_seated { @pool.volunteers[member].standing = :sitting }
  @history.push(:drawn(Draw { number, total, newly_seated }))
}
