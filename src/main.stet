// The command line: reads the files, and prints a report or says what's wrong.
import big { Nat }
import cli
import codec
import io
import sha256
import system
import ./audit
import ./chances { appearances }
import ./pool { Pool }
import ./report
import ./selection { Selection }
import ./sheet
import ./typed

// Fills a committee by lot, within quotas. VOLUNTEERS is a CSV file with a name column and a column
// for each attribute. QUOTAS is one with the columns attribute, category, min and max.
type Command =
  | chances(Setup)         // count the valid committees, and list each volunteer's chance
  | draw(Setup, Draw)      // turn a number that was drawn in public into a committee
  | verify(Setup, Verify)  // check a committee against the quotas, and find its number

data Setup {
  volunteers: cli.File,
  quotas: cli.File,
  seats: Seats,  // the size of the committee
}

data Draw {
  number: Text,  // the number that was drawn
}

data Verify {
  committee: cli.File,  // the members' names, one on each line
  number: Text?,        // refuse the committee unless this is its number
}

type Seats = Int where it >= 1

Command is cli.Cli

Setup is cli.Cli {
  volunteers as "VOLUNTEERS", quotas as "QUOTAS", seats as "--seats N"
}

Draw is cli.Cli { number as "--number DIGITS" }
Verify is cli.Cli { committee as "--committee FILE", number as "--number DIGITS" }

// `refused` means that the input was understood, and the answer is no.
type Failure = refused(Text) | bad_input(Text)

// `heading` opens every report, and identifies all that the numbering depends on.
data Loaded { selection: Selection, heading: Text }

fn main() -> u8 {
  command = cli.read<Command>("lot") catch e { return cli.report(e) }
  output = run(command) catch failure {
    return match failure {
      :refused(message) => complain(1, message)
      :bad_input(message) => complain(2, message)
    }
  }

  io.write_stdout(output) catch e { return complain(3, "the output is incomplete: {e}") }
  0
}

fn complain(exit_code: u8, message: Str) -> u8 {
  io.report(exit_code, "lot: {system.unquoted_line(message)}")
}

fn run(command: Command) -> Text {
  match command {
    :chances(setup) => publish_chances(load(setup))
    :draw(setup, draw) => publish_draw(read_number(draw.number), load(setup))
    :verify(setup, verify) => {
      verify_committee(verify.number.map(text => read_number(text)), verify.committee, load(setup))
    }
  }
}

// The warnings come straight after the heading, and so before any chance or committee.
spec fn Loaded.warns_first(self, output: Str) -> Bool {
  (@heading.bytes + "\n".bytes + report.due_warnings(@selection.roster)).is_prefix_of(output.bytes)
}

fn publish_chances(loaded: Loaded) -> Text {
  claim loaded.warns_first(result)

  (roster, lottery) = (loaded.selection.roster, loaded.selection.lottery)
  counts = appearances(lottery)
  [
    loaded.heading,
    report.warnings(roster, counts, lottery.total),
    report.chances(roster, counts, lottery.total),
    report.how_to_draw(lottery.total),
  ].join("\n")
}

fn publish_draw(number: Nat, loaded: Loaded) -> Text {
  claim fails == (number.value() >= loaded.selection.lottery.total.value())
  claim if succeeds { loaded.warns_first(result) }
  claim before report.committee(_, shown, members) {
    shown == number
      and loaded.selection.allows(members)
      and loaded.selection.number(members) == number.value()
  }

  (roster, total) = (loaded.selection.roster, loaded.selection.lottery.total)
  seated = loaded.selection.members_at(number)
    else fail Failure.refused("{report.number_range(total)}, so draw the number again")

  if not audit.breaches(roster.pool, roster.seats, seated).is_empty() {
    panic("a drawn committee meets every quota")
  }

  [
    loaded.heading,
    report.warnings(roster, appearances(loaded.selection.lottery), total),
    report.committee(roster.pool, number, seated),
  ].join("\n")
}

fn verify_committee(announced: Nat?, file: cli.File, loaded: Loaded) -> Text {
  names = read_text(file)
  seated = loaded.selection.roster.pool.find_names(names) catch e { fail mistake_in(file, e) }
  verify_members(announced, seated, loaded)
}

fn verify_members(announced: Nat?, seated: [Size], loaded: Loaded) -> Text {
  proved require loaded.selection.roster.pool.has_all(seated)
  claim succeeds
    == (loaded.selection.allows(seated)
      and (if announced is some(given) {
        given.value() == loaded.selection.number(seated)
      } else {
        true
      }))

  claim before report.committee(_, shown, members) {
    is_permutation(members, seated) and shown.value() == loaded.selection.number(seated)
  }

  roster = loaded.selection.roster
  breaches = audit.breaches(roster.pool, roster.seats, seated)
  if not breaches.is_empty() {
    fail Failure.refused("this committee isn't valid: {breaches.join("; ")}")
  }

  number = loaded.selection.number_of(seated) else panic("every valid committee has a number")
  if announced is some(other) and other.compare(number) != 0 {
    (actual, claimed) = (report.with_commas(number), report.with_commas(other))
    fail Failure.refused("this committee is valid, but its number is {actual} and not {claimed}")
  }

  output = [loaded.heading, report.committee(roster.pool, number, seated.sorted())].join("\n")
  if announced is none { "{output}\n{report.draw_unchecked}" } else { output }
}

// Refuses rules that no committee meets.
fn load(setup: Setup) -> Loaded {
  claim if succeeds {
    result.selection.roster.seats == setup.seats
      and result.selection.lottery.total.value() > 0
      and any Pool.read(_, _) returned as_read { result.selection.roster.pool == as_read }
  }

  claim if fails Failure.refused(_) {
    any Pool.read(_, _) returned as_read { as_read.allows_none(setup.seats) }
  }

  (volunteers, quotas) = (read_text(setup.volunteers), read_text(setup.quotas))
  attributes = pool.read_quotas(quotas) catch e { fail mistake_in(setup.quotas, e) }
  everyone = Pool.read(volunteers, attributes) catch e { fail mistake_in(setup.volunteers, e) }
  seats = Size.of(setup.seats) else fail Failure.bad_input("--seats is too large")
  selection = Selection.count(everyone, seats, warn_of_long_count) catch e {
    fail Failure.refused(e.message)
  }

  total = selection.lottery.total
  hashes = "Volunteers SHA-256: {hash(volunteers)}\nQuotas SHA-256:     {hash(quotas)}\n"
  Loaded { heading: hashes + report.summary(selection.roster, total), selection }
}

fn warn_of_long_count() {
  advice = "Fewer categories, or no maximums where they aren't needed, make it much quicker"
  io.print_error("lot: this may take minutes, or more memory than there is. {advice}.")
}

fn read_number(text: Str) -> Nat {
  typed.long_number(text) else fail Failure.bad_input("--number has to be a whole number")
}

fn read_text(file: cli.File) -> Text {
  bytes = io.reader(file.path()).read_all() catch e { fail Failure.bad_input(e.unquoted()) }
  bytes.into_text() else fail Failure.bad_input("{file.text()}: save this file as UTF-8")
}

fn mistake_in(file: cli.File, mistake: sheet.Mistake) -> Failure {
  :bad_input("{file.text()}, line {mistake.line}: {mistake.message}")
}

fn hash(text: Str) -> Text { codec.hex(sha256.sha256(text)) }
