// The command line: reads the files, and prints a report or says what's wrong.
import big { Nat }
import cli
import codec
import io
import sha256
import system
import ./audit
import ./chances { appearances }
import ./names { plain_lines, plain_names }
import ./notice
import ./obstacle { CauseOrder }
import ./pool { Pool }
import ./record { Event, Record }
import ./refusals
import ./report
import ./selection { Selection, selection_for }
import ./sheet
import ./typed
import ./warnings

// Fills a committee by lot, within quotas. VOLUNTEERS is a CSV file with a name column and a column
// for each attribute. QUOTAS is one with the columns attribute, category, min and max.
type Command =
  | chances(Setup)         // count the valid committees, and list each volunteer's chance
  | draw(Setup, Draw)      // turn a number that was drawn in public into a committee
  | verify(Setup, Verify)  // check a committee against the quotas, and find its number

data Setup {
  volunteers: cli.File,
  quotas: cli.File,
  seats: Seats,       // the size of the committee
  record: cli.File?,  // the draws and withdrawals so far, in the columns event and value
}

data Draw {
  number: Text,  // the number that was drawn
  names: Bool,   // print just the members' names, with any warnings on standard error
}

data Verify {
  committee: cli.File,  // the members' names, one on each line
  number: Text?,        // refuse the committee unless this is its number
}

type Seats = Int where it >= 1

Command is cli.Cli

Setup is cli.Cli {
  volunteers as "VOLUNTEERS", quotas as "QUOTAS", seats as "--seats N", record as "--record FILE"
}

Draw is cli.Cli { number as "--number DIGITS" }
Verify is cli.Cli { committee as "--committee FILE", number as "--number DIGITS" }

// `refused` means that the input was understood, and the answer is no.
type Failure = refused(Text) | bad_input(Text) | lost_output(Text)

// What the files and --seats say. The pool has the standings that any record leaves.
data Inputs { hashes: report.Hashes, pool: Pool, seats: Size, history: List<Event> = [] }

// A record may have no rows, and so no history.
data Loaded { selection: Selection, heading: Text, has_record: Bool, history: List<Event> }

fn main() -> u8 {
  command = cli.read<Command>("lot", reject_repeats: true) catch e { return cli.report(e) }
  output = notice.if_slow(() => run(command)) catch failure {
    return match failure {
      :refused(message) => complain(1, message)
      :bad_input(message) => complain(2, message)
      :lost_output(message) => complain(3, message)
    }
  }

  io.write_stdout(output) catch e { return complain(3, "the output is incomplete: {e}") }
  0
}

fn complain(exit_code: u8, message: Str) -> u8 {
  io.report(exit_code, "lot: {system.unquoted_line(message)}")
}

fn run(command: Command) -> Text {
  match command {
    :chances(setup) => publish_chances(load(setup))
    :draw(setup, draw) if draw.names => publish_names(read_number(draw.number), load(setup))
    :draw(setup, draw) => publish_draw(read_number(draw.number), load(setup))
    :verify(setup, verify) => {
      verify_committee(verify.number.map(text => read_number(text)), verify.committee, load(setup))
    }
  }
}

// The warnings come straight after the heading, and so before any chance or committee.
spec fn Loaded.warns_first(self, output: Str) -> Bool {
  due = warnings.due(@selection.roster, :say_so)
  (@heading.bytes + "\n".bytes + due).is_prefix_of(output.bytes)
}

fn Loaded.has_vacancy(self) -> Bool { @selection.roster.sitting.size < @selection.roster.seats }

fn Loaded.history_section(self) -> Text { report.history(@selection.roster.pool, @history) }

fn Loaded.newly_seated_section(self, seated: [Size]) -> Text {
  if @has_record { report.newly_seated(@selection.roster.pool, seated) } else { "" }
}

// Puts a blank line before each section that isn't empty.
fn spaced(sections: [Text]) -> Text {
  sections.map(section => if section.is_empty() { "" } else { "\n{section}" }).join("")
}

fn publish_chances(loaded: Loaded) -> Text {
  claim succeeds == loaded.has_vacancy()
  claim if succeeds { loaded.warns_first(result) }

  if not loaded.has_vacancy() { fail Failure.refused(refusals.no_vacancy) }
  (roster, lottery) = (loaded.selection.roster, loaded.selection.lottery)
  counts = appearances(lottery)
  warned = warnings.text(roster, counts, lottery.total, :say_so)
  "{loaded.heading}\n{warned}" + spaced([
    loaded.history_section(),
    report.chances(roster, counts, lottery.total),
    report.how_to_draw(lottery.total),
  ])
}

fn publish_draw(number: Nat, loaded: Loaded) -> Text {
  claim fails
    == (not loaded.has_vacancy() or number.value() >= loaded.selection.lottery.total.value())
  claim if succeeds { loaded.warns_first(result) }
  claim before report.committee(_, shown, members) {
    shown == number
      and loaded.selection.members_at(number) is some(drawn)
      and drawn == members
      and loaded.selection.allows(members)
      and loaded.selection.number(members) == number.value()
  }

  seated = draw_members(number, loaded)
  (roster, total) = (loaded.selection.roster, loaded.selection.lottery.total)
  warned = warnings.text(roster, appearances(loaded.selection.lottery), total, :say_so)
  "{loaded.heading}\n{warned}" + spaced([
    loaded.history_section(),
    loaded.newly_seated_section(seated),
    report.committee(roster.pool, number, seated),
  ])
}

// Returns the list for standard output, once any notes have been written to standard error.
fn publish_names(number: Nat, loaded: Loaded) -> Text {
  claim (fails Failure.refused(_))
    == (not loaded.has_vacancy() or number.value() >= loaded.selection.lottery.total.value())

  // These are the members that `publish_draw` shows, and `verify_members` accepts.
  claim if succeeds {
    loaded.selection.members_at(number) is some(drawn)
      and result.bytes == plain_lines(loaded.selection.roster.pool, drawn)
      and loaded.selection.allows(drawn)
      and loaded.selection.number(drawn) == number.value()
  }

  spec due = report.due_beside_names(loaded.selection.roster)
  claim if succeeds and due.size > 0 {
    any Stderr.write(written) returned :done { written == due }
  }

  seated = draw_members(number, loaded)
  (roster, lottery) = (loaded.selection.roster, loaded.selection.lottery)
  notes = report.notes_beside_names(roster, appearances(lottery), lottery.total)
  if not notes.is_empty() and Stderr.write(notes) is not :done {
    fail Failure.lost_output("the warnings couldn't be written")
  }

  plain_names(roster.pool, seated)
}

fn draw_members(number: Nat, loaded: Loaded) -> List<Size> {
  if not loaded.has_vacancy() { fail Failure.refused(refusals.no_vacancy) }
  (roster, total) = (loaded.selection.roster, loaded.selection.lottery.total)
  seated = loaded.selection.members_at(number) else fail Failure.refused(refusals.draw_again(total))

  if not audit.breaches(roster.pool, roster.seats, seated).is_empty() {
    panic("a drawn committee meets every quota")
  }

  seated
}

fn verify_committee(announced: Nat?, file: cli.File, loaded: Loaded) -> Text {
  names = read_text(file)
  seated = loaded.selection.roster.pool.find_names(names) catch e { fail mistake_in(file, e) }
  verify_members(announced, seated, loaded)
}

fn verify_members(announced: Nat?, seated: [Size], loaded: Loaded) -> Text {
  proved require loaded.selection.roster.pool.has_all(seated)
  claim succeeds
    == (loaded.selection.allows(seated)
      and (if announced is some(given) {
        loaded.has_vacancy() and given.value() == loaded.selection.number(seated)
      } else {
        true
      }))

  claim before report.committee(_, shown, members) {
    is_permutation(members, seated) and shown.value() == loaded.selection.number(seated)
  }

  if announced is not none and not loaded.has_vacancy() {
    fail Failure.refused(refusals.no_vacancy)
  }

  roster = loaded.selection.roster
  breaches = audit.breaches(roster.pool, roster.seats, seated)
  if not breaches.is_empty() { fail Failure.refused(refusals.invalid_committee(breaches)) }

  members = seated.sorted()
  if not loaded.has_vacancy() {
    return loaded.heading
      + spaced([loaded.history_section(), report.sitting_committee(roster.pool, members)])
  }

  number = loaded.selection.number_of(seated) else panic("every valid committee has a number")
  if announced is some(other) and other.compare(number) != 0 {
    fail Failure.refused(refusals.wrong_number(number, other))
  }

  output = loaded.heading + spaced([
    loaded.history_section(),
    loaded.newly_seated_section(members),
    report.committee(roster.pool, number, members),
  ])

  if announced is none { "{output}\n{report.draw_unchecked}" } else { output }
}

// Prepares the draw that follows any record, and refuses it if no committee is valid.
fn load(setup: Setup) -> Loaded {
  claim before read_inputs(given) { identical(given, setup) }
  claim if succeeds {
    result.selection.roster.seats == setup.seats
      and result.selection.lottery.total.value() > 0
      and any read_inputs(_) returned as_read { result.selection.roster.pool == as_read.pool }
  }

  // Record.draw makes the same claim, so a `drawn` row repeats what `draw` did.
  claim if succeeds {
    identical(
      result.selection,
      selection_for(result.selection.roster.pool, result.selection.roster.seats),
    )
  }

  claim if fails Failure.refused(_) {
    any read_inputs(_) returned as_read { as_read.pool.allows_none(setup.seats) }
  }

  inputs = read_inputs(setup)
  has_record = setup.record is not none
  causes: CauseOrder = if has_record { :shortage_first } else { :usual }
  selection = Selection.count(take inputs.pool, inputs.seats, causes, notice.give) catch e {
    fail Failure.refused(e.message)
  }

  heading = report.heading(inputs.hashes, selection.roster, selection.lottery.total, has_record)
  Loaded { selection, heading, has_record, history: inputs.history }
}

fn read_inputs(setup: Setup) -> Inputs {
  claim if succeeds {
    result.seats == setup.seats
      and result.pool.is_categorized()
      and if setup.record is none {
        any Pool.read(_, _) returned as_read { result.pool == as_read }
      } else {
        any Record.replay(_, _, _, _) returned replayed { result.pool == replayed.pool }
      }
  }

  claim before Record.replay(_, start, size, _) {
    size == setup.seats and any Pool.read(_, _) returned as_read { start == as_read }
  }

  (volunteers, quotas) = (read_text(setup.volunteers), read_text(setup.quotas))
  attributes = pool.read_quotas(quotas) catch e { fail mistake_in(setup.quotas, e) }
  everyone = Pool.read(volunteers, attributes) catch e { fail mistake_in(setup.volunteers, e) }
  seats = Size.of(setup.seats) else fail Failure.bad_input("--seats is too large")
  var hashes = report.Hashes { volunteers: hash(volunteers), quotas: hash(quotas), record: none }
  file = setup.record else return Inputs { hashes, pool: everyone, seats }

  text = read_text(file)
  hashes.record = hash(text)
  record = Record.replay(text, everyone, seats, notice.give) catch e { fail mistake_in(file, e) }
  Inputs { hashes, pool: record.pool, seats, history: record.history }
}

fn read_number(text: Str) -> Nat {
  typed.long_number(text) else fail Failure.bad_input("--number has to be a whole number")
}

fn read_text(file: cli.File) -> Text {
  bytes = notice.except_during(() => io.reader(file.path()).read_all()) catch e {
    fail Failure.bad_input(e.unquoted())
  }

  bytes.into_text() else fail Failure.bad_input("{file.text()}: save this file as UTF-8")
}

fn mistake_in(file: cli.File, mistake: sheet.Mistake) -> Failure {
  :bad_input("{file.text()}, line {mistake.line}: {mistake.message}")
}

fn hash(text: Str) -> Text { codec.hex(sha256.sha256(text)) }
