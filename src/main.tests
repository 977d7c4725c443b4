// These tests run the real main on a simulated machine.
import server/scenarios { CommandResult, run_command, write_file }
import ./commands { complaint, lot, recorded, verify, with_example, with_files }
import ./example

const one_from_each = "attribute,category,min,max\nregion,Cairo,1,1\nregion,Delta,1,1\n"

test "chances publishes the count, the warnings and each chance" with scenarios {
  with_example(() => {
    expect lot("chances") == CommandResult { stdout: example.chances }
  })
}

test "with no quotas, everyone has the same chance" with scenarios {
  with_example(() => {
    write_file("q.csv", "attribute,category,min,max\n")
    output = lot("chances", seats: 3).stdout
    expect output.contains("Valid committees: 120\n")
    expect output.contains("Nobody is shut out by the quotas.\nNobody is guaranteed a seat.\n")
    expect output.count("30.00%  3/10\n") == 10
  })
}

test "an attribute that has lost its quotas is named" with scenarios {
  with_files(example.volunteers, example.quotas.cut_text("stage,").0, () => {
    expect lot("chances").stdout.contains("Valid committees: 36\nColumns without quotas: stage\n\n")
  })
}

test "columns without quotas are named as the volunteers file has them" with scenarios {
  volunteer_text = """
    Stage,name,REGION,,phone
    early,Mona,Cairo,,0100
    senior,Karim,Cairo,x,0111
    early,Salma,Delta,,

    """

  stdout = """
    Volunteers SHA-256: 3f276ca7c4550524fbeff4caf983dde04707466334ec2cefba5dcb9c98303202
    Quotas SHA-256:     e69e715c1cce25fe769566c5866e065e8168f5b56360e77e322e822d81064f45
    Volunteers: 3, in 2 groups
    Seats: 2
    Valid committees: 2
    Columns without quotas: Stage, phone

    Nobody is shut out by the quotas.
    WARNING: 1 volunteer is guaranteed a seat:
      Salma

    group  name   region  chance  exactly
        1  Mona   Cairo   50.00%  1/2
        1  Karim  Cairo   50.00%  1/2
        2  Salma  Delta     100%  1
    The chances add up to exactly 2, the number of seats.

    To draw, pick a number from 0 to 1 in public.
    Roll a ten-sided die 1 time, for its digits from left to right.
    As soon as the number is bound to be too high, start again from the first digit.

    """

  with_files(volunteer_text, one_from_each, () => {
    expect lot("chances", seats: 2) == CommandResult { stdout }
  })
}

test "bad input is reported with its file and line" with scenarios {
  with_example(() => {
    write_file("typo.csv", example.volunteers + "Ali,Ciaro,surgery,early\n")
    write_file("old.csv", [0xe3, 0xe4, 0xec])
    expect run_command("chances typo.csv q.csv --seats 5")
      == complaint(2, "typo.csv, line 12: region \"Ciaro\" isn't in the quotas file")
    expect run_command("chances q.csv v.csv --seats 5")
      == complaint(2, "v.csv, line 1: there's no column called \"attribute\"")
    expect run_command("chances old.csv q.csv --seats 5")
      == complaint(2, "old.csv: save this file as UTF-8")
    expect run_command("chances x.csv q.csv --seats 5")
      == complaint(2, "x.csv: no such file or folder")
    expect lot("chances", seats: 0).exit_code == 2
    expect lot("chances", seats: 1 << 62) == complaint(2, "--seats is too large")
  })
}

const spans_lines = "a quote isn't closed on this line, so a cell spans lines. Look for a stray \""

test "ditto marks don't drop a volunteer" with scenarios {
  rows = "Mona,Cairo,Kasr\nKarim,Cairo,\"\nHoda,Cairo,\"\nSalma,Delta,Tanta\n"
  with_files("name,region,hospital\n" + rows, one_from_each, () => {
    expect lot("chances", seats: 2) == complaint(2, "v.csv, line 3: {spans_lines}")
  })
}

test "ditto marks don't drop a quota" with scenarios {
  rows = "region,Cairo,1,1,bylaw 4\nregion,Delta,1,1,\"\nregion,Sinai,1,1,\"\n"
  with_files(
    "name,region\nMona,Cairo\nSalma,Delta\n",
    "attribute,category,min,max,why\n" + rows,
    () => {
      expect lot("chances", seats: 2) == complaint(2, "q.csv, line 3: {spans_lines}")
    },
  )
}

test "a real two-line address is refused too" with scenarios {
  rows = "Mona,Cairo,\"1 Nile St\r\nGiza\"\r\nSalma,Delta,Tanta\r\n"
  with_files("name,region,address\r\n" + rows, one_from_each, () => {
    expect lot("draw", "--number 0", seats: 2) == complaint(2, "v.csv, line 2: {spans_lines}")
  })
}

const namesake_advice = "If they're two people, add a membership number to each name"

test "someone who is listed twice doesn't get two chances" with scenarios {
  (name, again) = each(
    ("عبد الله حسن", "عبدالله حسن"),
    ("Ali Omar", "Ali Omar\u{206c}"),
    ("محمد", "\u{fee3}\u{fea4}\u{fee4}\u{feaa}"),  // The letters' shapes, as pasted from a PDF.
    ("أحمد علي", "احمد على"),
    ("مُنى كمال 12", "منی کمال ١٢"),
  )

  with_example(() => {
    write_file(
      "v.csv",
      example.volunteers + "{name},Cairo,surgery,early\n{again},Cairo,surgery,early\n",
    )
    expect lot("chances")
      == complaint(2, "v.csv, line 13: \"{again}\" is also on line 12. {namesake_advice}")
  })
}

test "one doctor doesn't take two seats under two spellings" with scenarios {
  with_files("name,region\nأحمد علي,Cairo\nMona,Cairo\nاحمد على,Delta\n", one_from_each, () => {
    expect lot("draw", "--number 0", seats: 2)
      == complaint(2, "v.csv, line 4: \"احمد على\" is also on line 2. {namesake_advice}")
  })
}

test "near names stay apart, and a cell may be quoted within its line" with scenarios {
  volunteer_text = """
    name,region,address
    عمر,Cairo,"1 Nile St, Giza"
    عمرو,Cairo,"the ""old"" clinic"
    علا,Delta,Tanta
    علاء,Delta,

    """

  stdout = """
    Volunteers SHA-256: 6e90e42e4adfe3aad6afc5852e74839a0e6324c65a6c4b39d8878657412054ba
    Quotas SHA-256:     e69e715c1cce25fe769566c5866e065e8168f5b56360e77e322e822d81064f45
    Volunteers: 4, in 2 groups
    Seats: 2
    Valid committees: 4
    Columns without quotas: address

    Nobody is shut out by the quotas.
    Nobody is guaranteed a seat.

    Committee number 2:
    name  region
    \u{200e}عمرو\u{200e}  Cairo
    \u{200e}علا\u{200e}   Delta

    attribute  category  min  seats  max
    region     Cairo       1      1    1
    region     Delta       1      1    1

    """

  with_files(volunteer_text, one_from_each, () => {
    expect lot("draw", "--number 2", seats: 2) == CommandResult { stdout }
  })
}

test "an invisible character changes no blank and no number" with scenarios {
  with_example(() => {
    write_file("v.csv", example.volunteers + "\u{200b}\n")
    write_file("q.csv", example.quotas.replace("Sinai,1,", "Sinai,1\u{200b},\u{200b}"))
    result = lot("draw", "--number 17\u{200b}")
    expect result.stderr == ""
    expect members_in(result.stdout) == members_in(example.draw)
  })
}

test "damaged files are refused or counted, and never crash the command" (
  position: u16,
  new_byte: u8?,
  in_quotas: Bool,
) with scenarios {
  var damaged = copy (if in_quotas { example.quotas } else { example.volunteers }).bytes
  at = Int(position) % damaged.size
  if new_byte is some(byte) { damaged[at] = byte } else { damaged.truncate(at) }
  with_example(() => {
    write_file(if in_quotas { "q.csv" } else { "v.csv" }, damaged)
    result = lot("chances")
    expect result.exit_code <= 2 and result.stdout.is_empty() == (result.exit_code != 0)
  })
}

test "draw names the shut out and the guaranteed, and then the committee" with scenarios {
  with_example(() => {
    expect lot("draw", "--number 17") == CommandResult { stdout: example.draw }
    expect lot("draw", "--number ٠١٧") == CommandResult { stdout: example.draw }
  })
}

test "a number that's out of range is refused, and not wrapped around" with scenarios {
  with_example(() => {
    expect lot("draw", "--number 25")
      == complaint(1, "the committees are numbered from 0 to 24, so draw the number again")
    expect lot("draw", "--number 1.5") == complaint(2, "--number has to be a whole number")
  })
}

// The names between a draw's column headings and the blank line after its members.
fn members_in(output: Str) -> List<Text> {
  (_, some(rest)) = output.cut_text("\nCommittee number ") else panic("no committee: {output}")
  rest.cut_text("\n\n").0.lines()[2..].map(line => "{line.cut_text("  ").0}")
}

test "all the draws differ, and each volunteer is on their published share" with scenarios {
  with_example(() => {
    committees = List.filled_by(25, number => members_in(lot("draw", "--number {number}").stdout))

    expect Set.of(committees).size == 25
    names = example.volunteers.lines()[1..].map(line => "{line.cut(',').0}")
    expect names.map(name => committees.count(members => members.has(name)))
      == [13, 13, 8, 0, 15, 10, 10, 13, 18, 25]
  })
}

test "verify finds the number of each committee that can be drawn" with scenarios {
  with_example(() => {
    for number in 0..25 {
      output = lot("draw", "--number {number}").stdout
      names = members_in(output).reversed().join("\r\n").upper_ascii()
      without_warnings = output.split_text("\n\n").filter(part => not part.contains("WARNING"))
      caveat = "No --number was given, so this doesn't show that this committee was drawn."
      expect verify("\u{feff}{names}\n\n")
        == CommandResult { stdout: without_warnings.join("\n\n") + "\n{caveat}\n" }
    }
  })
}

test "verify without a number says that it doesn't show a draw" with scenarios {
  volunteer_text = """
    name,region,phone
    Mona,Cairo,0100
    Karim,Cairo,0111
    Salma,Delta,0122

    """

  stdout = """
    Volunteers SHA-256: 53983ddcb3d9228235f4d9283605f9fd54055357328f352339e61aa23eab48e9
    Quotas SHA-256:     e69e715c1cce25fe769566c5866e065e8168f5b56360e77e322e822d81064f45
    Volunteers: 3, in 2 groups
    Seats: 2
    Valid committees: 2
    Columns without quotas: phone

    Committee number 1:
    name   region
    Karim  Cairo
    Salma  Delta

    attribute  category  min  seats  max
    region     Cairo       1      1    1
    region     Delta       1      1    1

    No --number was given, so this doesn't show that this committee was drawn.

    """

  with_files(volunteer_text, one_from_each, () => {
    expect verify("Salma\nKarim\n", seats: 2) == CommandResult { stdout }
  })
}

test "verify matches other spellings, and prints those of the files" with scenarios {
  volunteer_text = "name,region\nأحمد علي,القاهرة\nفاطمة,القاهره\nإيمان,الدلتا\n"
  quota_text = "attribute,category,min,max\nregion,القاهرة,1,1\nregion,الدلتا,1,1\n"
  stdout = """
    Volunteers SHA-256: 5c283fd4fca00bea7c69d9fae30f7caa6727a9729892b49baf5a6a6bfce36919
    Quotas SHA-256:     0849f5191947cf7d440b99d223e707d9224d4c748e083c5e1ccc53df3961eb87
    Volunteers: 3, in 2 groups
    Seats: 2
    Valid committees: 2

    Committee number 1:
    name   region
    \u{200e}فاطمة\u{200e}  \u{200e}القاهرة\u{200e}
    \u{200e}إيمان\u{200e}  \u{200e}الدلتا\u{200e}

    attribute  category  min  seats  max
    region     \u{200e}القاهرة\u{200e}     1      1    1
    region     \u{200e}الدلتا\u{200e}      1      1    1

    """

  with_files(volunteer_text, quota_text, () => {
    names = "ايمان\nفاطمه\n"
    expect verify(names, "--number 1", seats: 2) == CommandResult { stdout }
  })
}

test "verify says why it refuses a committee" with scenarios {
  with_example(() => {
    expect verify(example.committee, "--number 17").exit_code == 0
    expect verify(example.committee, "--number 16")
      == complaint(1, "this committee is valid, but its number is 17 and not 16")
    expect verify(example.committee.replace("Karim Fahmy", "Tarek Nabil")) == complaint(
      1,
      "this committee isn't valid: specialty \"psychiatry\" has 2 seats, above its maximum of 1",
    )
    expect verify(example.committee.replace("Nadia Lotfy", "Karim Fahmy"))
      == complaint(1, "this committee isn't valid: Karim Fahmy is listed twice")
    expect verify(example.committee + "Nobody\n")
      == complaint(2, "c.txt, line 6: \"Nobody\" isn't a volunteer")
  })
}

fn expect_obstacle(quota_text: Str, seats: Int, reason: Str) {
  write_file("q.csv", quota_text)
  refusal = complaint(1, "no committee meets the quotas: {reason}")
  expect lot("chances", "", seats) == refusal
  expect lot("draw", "--number 0", seats) == refusal
}

test "quotas that can't be met are explained" with scenarios {
  with_example(() => {
    expect_obstacle(example.quotas, 1 << 50, "there are {1 << 50} seats and only 10 volunteers")
    expect_obstacle(
      example.quotas,
      3,
      "the minimums for region need 4 seats, and the committee has 3",
    )
    expect_obstacle(
      example.quotas,
      7,
      "within the maximums for specialty, the volunteers can fill only 6 of the seats",
    )
    expect_obstacle(
      example.quotas + "region,Canal,1,2\n",
      5,
      "region \"Canal\" has 0 volunteers for a minimum of 1",
    )
    expect_obstacle(
      example.quotas.replace("psychiatry,0,1", "psychiatry,0,0"),
      5,
      "each attribute's quotas can be met, but these volunteers can't meet them all at once",
    )
  })
}

test "a seat for each of 27 regions out of 15 is refused without a count" with scenarios {
  var quota_text = "attribute,category,min,max\n", volunteer_text = "name,region,specialty\n"
  for n in 0..27 { quota_text.add("region,r{n},1,2\n") }
  for n in 0..23 { quota_text.add("specialty,s{n},0,2\n") }
  for n in 0..600 { volunteer_text.add("V{n},r{n % 27},s{n % 23}\n") }

  with_example(() => {
    write_file("v.csv", volunteer_text)
    expect_obstacle(
      quota_text,
      15,
      "the minimums for region need 27 seats, and the committee has 15",
    )
  })
}

test "categories that nobody is in bring no notice of a long count" with scenarios {
  var quota_text = "attribute,category,min,max\n", volunteer_text = "name,region,specialty\n"
  for n in 0..30 {
    quota_text.add("region,r{n},0,1\nspecialty,s{n},0,1\n")
    volunteer_text.add("V{n},r{n},s0\n")
  }

  with_example(() => {
    write_file("q.csv", quota_text.replace("s0,0,1", "s0,0,"))
    write_file("v.csv", volunteer_text)
    result = lot("chances", seats: 12)
    expect result.stderr == ""
    expect result.stdout.contains("Valid committees: 86,493,225\n")
  })
}

test "quotas that may be slow to count get a notice, apart from the report" with scenarios {
  var quota_text = "attribute,category,min,max\n", volunteer_text = "name,region,specialty\n"

  // Only a specialty that has every seat breaks its quota, so the count is quicker than it looks.
  for n in 0..29 { quota_text.add("region,r{n},0,1\nspecialty,s{n},0,11\n") }
  for n in 0..300 { volunteer_text.add("V{n},r{n % 29},s{n % 25}\n") }

  with_example(() => {
    write_file("q.csv", quota_text)
    write_file("v.csv", volunteer_text)
    result = lot("chances", seats: 12)
    expect result.stderr.starts_with("lot: this may take minutes")
    expect result.stdout.contains("Valid committees: 77,564,996,024,662,667,075\n")

    member = lot("draw", "--number 59 --names", seats: 12).stdout.lines()[0]
    write_file("r.csv", "event,value\ndrawn,59\nwithdrew,{member}\n")
    expect lot("chances", recorded, seats: 12).stderr == result.stderr
  })
}
