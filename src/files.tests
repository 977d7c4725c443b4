// These tests give the commands files that are odd, mistaken or damaged.
import server/scenarios { CommandResult, run_command, write_file }
import ./commands { complaint, lot, members_in, one_from_each, with_example, with_files }
import ./example

test "bad input is reported with its file and line" with scenarios {
  with_example(() => {
    write_file("typo.csv", example.volunteers + "Ali,Ciaro,surgery,early\n")
    write_file("old.csv", [0xe3, 0xe4, 0xec])
    expect run_command("chances typo.csv q.csv --seats 5")
      == complaint(2, "typo.csv, line 12: region \"Ciaro\" isn't in the quotas file")
    expect run_command("chances q.csv v.csv --seats 5")
      == complaint(2, "v.csv, line 1: there's no column called \"attribute\"")
    expect run_command("chances old.csv q.csv --seats 5")
      == complaint(2, "old.csv: save this file as UTF-8")
    expect run_command("chances x.csv q.csv --seats 5")
      == complaint(2, "x.csv: no such file or folder")
  })
}

const spans_lines = "a quote isn't closed on this line, so a cell spans lines. Look for a stray \""

test "ditto marks don't drop a volunteer" with scenarios {
  rows = "Mona,Cairo,Kasr\nKarim,Cairo,\"\nHoda,Cairo,\"\nSalma,Delta,Tanta\n"
  with_files("name,region,hospital\n" + rows, one_from_each, () => {
    expect lot("chances", seats: 2) == complaint(2, "v.csv, line 3: {spans_lines}")
  })
}

test "ditto marks don't drop a quota" with scenarios {
  rows = "region,Cairo,1,1,bylaw 4\nregion,Delta,1,1,\"\nregion,Sinai,1,1,\"\n"
  with_files(
    "name,region\nMona,Cairo\nSalma,Delta\n",
    "attribute,category,min,max,why\n" + rows,
    () => {
      expect lot("chances", seats: 2) == complaint(2, "q.csv, line 3: {spans_lines}")
    },
  )
}

test "a real two-line address is refused too" with scenarios {
  rows = "Mona,Cairo,\"1 Nile St\r\nGiza\"\r\nSalma,Delta,Tanta\r\n"
  with_files("name,region,address\r\n" + rows, one_from_each, () => {
    expect lot("draw", "--number 0", seats: 2) == complaint(2, "v.csv, line 2: {spans_lines}")
  })
}

const namesake_advice = "If they're two people, add a membership number to each name"

test "someone who is listed twice doesn't get two chances" with scenarios {
  (name, again) = each(
    ("عبد الله حسن", "عبدالله حسن"),
    ("Ali Omar", "Ali Omar\u{206c}"),
    ("محمد", "\u{fee3}\u{fea4}\u{fee4}\u{feaa}"),  // The letters' shapes, as pasted from a PDF.
    ("أحمد علي", "احمد على"),
    ("مُنى كمال 12", "منی کمال ١٢"),
  )

  with_example(() => {
    write_file(
      "v.csv",
      example.volunteers + "{name},Cairo,surgery,early\n{again},Cairo,surgery,early\n",
    )
    expect lot("chances")
      == complaint(2, "v.csv, line 13: \"{again}\" is also on line 12. {namesake_advice}")
  })
}

test "one doctor doesn't take two seats under two spellings" with scenarios {
  with_files("name,region\nأحمد علي,Cairo\nMona,Cairo\nاحمد على,Delta\n", one_from_each, () => {
    expect lot("draw", "--number 0", seats: 2)
      == complaint(2, "v.csv, line 4: \"احمد على\" is also on line 2. {namesake_advice}")
  })
}

test "near names stay apart, and a cell may be quoted within its line" with scenarios {
  volunteer_text = """
    name,region,address
    عمر,Cairo,"1 Nile St, Giza"
    عمرو,Cairo,"the ""old"" clinic"
    علا,Delta,Tanta
    علاء,Delta,

    """

  stdout = """
    Volunteers SHA-256: 6e90e42e4adfe3aad6afc5852e74839a0e6324c65a6c4b39d8878657412054ba
    Quotas SHA-256:     e69e715c1cce25fe769566c5866e065e8168f5b56360e77e322e822d81064f45
    Volunteers: 4, in 2 groups
    Seats: 2
    Valid committees: 4
    Columns without quotas: address

    Nobody is shut out by the quotas.
    Nobody is guaranteed a seat.

    Committee number 2:
    name  region
    \u{200e}عمرو\u{200e}  Cairo
    \u{200e}علا\u{200e}   Delta

    attribute  category  min  seats  max
    region     Cairo       1      1    1
    region     Delta       1      1    1

    """

  with_files(volunteer_text, one_from_each, () => {
    expect lot("draw", "--number 2", seats: 2) == CommandResult { stdout }
  })
}

test "each file may have its own separator and line endings" with scenarios {
  volunteers =
    "\u{feff}name\tregion\r\nMona\tCairo\r\nTarek\tCanal\r\nKarim\tCairo\r\nLaila\tSinai\r\n"
  quotas = "attribute;category;min;max\nregion;Cairo;1;2\nregion;Canal;0;0\nregion;Sinai;1;\n"
  stderr = """
    WARNING: 1 volunteer is shut out by the quotas:
      Tarek
    WARNING: 1 volunteer is guaranteed a seat:
      Laila

    """

  with_files(volunteers, quotas, () => {
    expect lot("draw", "--number 1 --names", seats: 2)
      == CommandResult { stdout: "Karim\nLaila\n", stderr }
  })
}

test "an invisible character changes no blank and no number" with scenarios {
  with_example(() => {
    write_file("v.csv", example.volunteers + "\u{200b}\n")
    write_file("q.csv", example.quotas.replace("Sinai,1,", "Sinai,1\u{200b},\u{200b}"))
    result = lot("draw", "--number 17\u{200b}")
    expect result.stderr == ""
    expect members_in(result.stdout) == members_in(example.draw)
  })
}

test "damaged files are refused or counted, and never crash the command" (
  position: u16,
  new_byte: u8?,
  in_quotas: Bool,
) with scenarios {
  var damaged = copy (if in_quotas { example.quotas } else { example.volunteers }).bytes
  at = Int(position) % damaged.size
  if new_byte is some(byte) { damaged[at] = byte } else { damaged.truncate(at) }
  with_example(() => {
    write_file(if in_quotas { "q.csv" } else { "v.csv" }, damaged)
    result = lot("chances")
    expect result.exit_code <= 2 and result.stdout.is_empty() == (result.exit_code != 0)
  })
}
