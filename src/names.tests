// These tests run `draw --names`, and give its list to `verify`.
import server/scenarios { CommandResult, write_file }
import ./commands { complaint, lot, verify, with_example, with_files }
import ./example

const volunteers = """
  name,region,stage
  Salma Ezzat,Delta,early
  Mona Adel,Cairo,early
  Youssef Hanna,Delta,senior
  Hoda Mansour,Cairo,senior
  Karim Fahmy,Cairo,early
  Nadia Lotfy,Delta,senior

  """

const quotas = """
  attribute,category,min,max
  region,Cairo,1,2
  region,Delta,1,2
  stage,early,1,2
  stage,senior,1,2

  """

test "the names are in the file's order, and verify accepts them" with scenarios {
  names = "Salma Ezzat\nMona Adel\nHoda Mansour\n"
  stdout = """
    Volunteers SHA-256: d961363627a831ffe8c170b88469e6d425f4bb99028b1721f3988f52bae4adc3
    Quotas SHA-256:     091eefc2a72063a7d82b61f94416c7af44b31d15eb9f396b9976b2bb5b0719d2
    Volunteers: 6, in 4 groups
    Seats: 3
    Valid committees: 16

    Committee number 7:
    name          region  stage
    Salma Ezzat   Delta   early
    Mona Adel     Cairo   early
    Hoda Mansour  Cairo   senior

    attribute  category  min  seats  max
    region     Cairo       1      2    2
    region     Delta       1      1    2
    stage      early       1      2    2
    stage      senior      1      1    2

    """

  with_files(volunteers, quotas, () => {
    expect lot("draw", "--number 7 --names", seats: 3) == CommandResult { stdout: names }
    expect verify(names, "--number 7", seats: 3) == CommandResult { stdout }
  })
}

test "a name keeps its spelling, and isn't quoted" with scenarios {
  volunteer_text = """
    name,region
    هُدى منصور,الدلتا
    "Fahmy, Karim ""Kimo\"\"\",القاهرة
    منى عادل,القاهرة
    أحمد عبد الله ١٢,الدلتا
    سلمى عزت,القاهرة

    """

  quota_text = "attribute,category,min,max\nregion,القاهرة,1,2\nregion,الدلتا,1,2\n"
  names = "هُدى منصور\nFahmy, Karim \"Kimo\"\nأحمد عبد الله ١٢\n"
  with_files(volunteer_text, quota_text, () => {
    expect lot("draw", "--names --number ٠", seats: 3) == CommandResult { stdout: names }
    expect verify(names, "--number ٠", seats: 3).exit_code == 0
  })
}

test "with a record, the list has the sitting members too" with scenarios {
  names = "Salma Ezzat\nYoussef Hanna\nHoda Mansour\n"
  with_files(volunteers, quotas, () => {
    write_file("r.csv", "event,value\ndrawn,7\nwithdrew,Mona Adel\n")
    expect lot("draw", "--record r.csv --number 0 --names", seats: 3)
      == CommandResult { stdout: names }
    expect verify(names, "--record r.csv --number 0", seats: 3).exit_code == 0
  })
}

test "draw refuses in the same way with --names" with scenarios {
  (options, seats, exit_code, cause) = each(
    ("--number 16", 3, 1, "numbered from 0 to 15"),
    ("--record full.csv --number 0", 3, 1, "no seat is vacant"),
    ("--number 0", 7, 1, "no committee meets the quotas"),
    ("--number 1.5", 7, 2, "--number has to be a whole number"),
    ("--record typo.csv --number 0", 3, 2, "typo.csv, line 2"),
    ("--record x.csv --number 0", 3, 2, "no such file"),
    ("--record full.csv", 3, 2, "--number"),
  )

  with_files(volunteers, quotas, () => {
    write_file("full.csv", "event,value\ndrawn,7\n")
    write_file("typo.csv", "event,value\nwithdrew,Muna\n")
    refusal = lot("draw", "{options} --names", seats)
    expect refusal.exit_code == exit_code and refusal.stdout == ""
    expect refusal.stderr.contains(cause)
    expect refusal == lot("draw", options, seats)
  })
}

test "only draw takes --names, and it has no value" with scenarios {
  unknown = complaint(2, "unknown option --names (see --help)")
  with_files(volunteers, quotas, () => {
    expect lot("chances", "--names", seats: 3) == unknown
    expect verify("Salma Ezzat\nMona Adel\nHoda Mansour\n", "--names", seats: 3) == unknown

    refusal = lot("draw", "--number 7 {each("--names=true", "--names c.txt")}", seats: 3)
    expect refusal.exit_code == 2 and refusal.stdout == ""
  })
}

test "the shut out and the guaranteed are still named, apart from the list" with scenarios {
  stderr = """
    WARNING: 1 volunteer is shut out by the quotas:
      Tarek Nabil
    WARNING: 1 volunteer is guaranteed a seat:
      Laila Soliman

    """

  with_example(() => {
    expect lot("draw", "--number 17 --names") == CommandResult { stdout: example.committee, stderr }
    expect lot("draw", "--number 25 --names") == lot("draw", "--number 25")
  })
}

test "an attribute that has lost its quotas is still named, apart from the list" with scenarios {
  with_files(volunteers, quotas.cut_text("stage,").0, () => {
    expect lot("draw", "--number 0 --names", seats: 3) == CommandResult {
      stdout: "Salma Ezzat\nMona Adel\nYoussef Hanna\n",
      stderr: "Columns without quotas: stage\n",
    }
  })
}

// Draws two volunteers whose cells hold `first` and `second`, for two seats.
fn expect_spelled_as_in_report(first: Str, second: Str) {
  rows = [first, second].map(name => "\"{name.replace("\"", "\"\"")}\",Cairo\n").join("")
  with_files("name,region\n{rows}", "attribute,category,min,max\nregion,Cairo,,\n", () => {
    report = lot("draw", "--number 0", seats: 2)
    listed = lot("draw", "--number 0 --names", seats: 2)
    if first.has('\n') or first.has('\r') or second.has('\n') or second.has('\r') {
      expect listed.exit_code == 2 and listed == report
      return
    }

    (_, some(rest)) = report.stdout.cut_text("  region\n") else panic("no table: {report.stderr}")

    // `lines` would drop a byte-order mark from the first name.
    unmarked = rest.replace("\u{200e}", "")
    names = unmarked.split('\n').list()[..2].map(row => "{row.trim_suffix("Cairo").trim_end()}\n")
    expect listed.exit_code == 0 and listed.stdout == names.join("")
    expect verify(listed.stdout, "--number 0", seats: 2).exit_code == 0
  })
}

test "an odd name is spelled as in the report, and verify accepts it" with scenarios {
  odd = each(
    "\u{feff}Mona",  // At the top of the list, this looks like a byte-order mark.
    "\u{feff} \u{301}Mona",
    "  Mona\t\u{a0}Adel ",
    "Mona\u{2028}Adel\u{85}\u{b}\u{c}",
    "Mona\nAdel",
    "\u{200f}منى\u{61c} \u{202e}عادل\u{2067}",
    "من\u{200d}ـى\u{200c}",
    "\u{fee3}\u{fea4}\u{fee4}\u{feaa}",
    "Mona\u{1b}[31m\u{0}",
    "\"Mona\"; Adel | #1",
    "name",
  )

  expect_spelled_as_in_report(odd, "Salma")
  expect_spelled_as_in_report("Salma", odd)
}

test "any name is spelled as in the report, and verify accepts it" (odd: Text) with scenarios {
  expect_spelled_as_in_report("{odd} 1", "Salma {odd} 2")
}
