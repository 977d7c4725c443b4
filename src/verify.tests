// These tests run `verify` without a record.
import server/scenarios { CommandResult }
import ./commands {
  complaint, lot, members_in, one_from_each, verify, with_example, with_files, with_six_volunteers,
}
import ./example

test "verify finds the number of each committee that can be drawn" with scenarios {
  with_example(() => {
    for number in 0..25 {
      output = lot("draw", "--number {number}").stdout
      names = members_in(output).reversed().join("\r\n").upper_ascii()
      without_warnings = output.split_text("\n\n").filter(part => not part.contains("WARNING"))
      caveat = "No --number was given, so this doesn't show that this committee was drawn."
      expect verify("\u{feff}{names}\n\n")
        == CommandResult { stdout: without_warnings.join("\n\n") + "\n{caveat}\n" }
    }
  })
}

test "verify without a number says that it doesn't show a draw" with scenarios {
  volunteer_text = """
    name,region,phone
    Mona,Cairo,0100
    Karim,Cairo,0111
    Salma,Delta,0122

    """

  stdout = """
    Volunteers SHA-256: 53983ddcb3d9228235f4d9283605f9fd54055357328f352339e61aa23eab48e9
    Quotas SHA-256:     e69e715c1cce25fe769566c5866e065e8168f5b56360e77e322e822d81064f45
    Volunteers: 3, in 2 groups
    Seats: 2
    Valid committees: 2
    Columns without quotas: phone

    Committee number 1:
    name   region
    Karim  Cairo
    Salma  Delta

    attribute  category  min  seats  max
    region     Cairo       1      1    1
    region     Delta       1      1    1

    No --number was given, so this doesn't show that this committee was drawn.

    """

  with_files(volunteer_text, one_from_each, () => {
    expect verify("Salma\nKarim\n", seats: 2) == CommandResult { stdout }
  })
}

test "verify matches other spellings, and prints those of the files" with scenarios {
  volunteer_text = "name,region\nأحمد علي,القاهرة\nفاطمة,القاهره\nإيمان,الدلتا\n"
  quota_text = "attribute,category,min,max\nregion,القاهرة,1,1\nregion,الدلتا,1,1\n"
  stdout = """
    Volunteers SHA-256: 5c283fd4fca00bea7c69d9fae30f7caa6727a9729892b49baf5a6a6bfce36919
    Quotas SHA-256:     0849f5191947cf7d440b99d223e707d9224d4c748e083c5e1ccc53df3961eb87
    Volunteers: 3, in 2 groups
    Seats: 2
    Valid committees: 2

    Committee number 1:
    name   region
    \u{200e}فاطمة\u{200e}  \u{200e}القاهرة\u{200e}
    \u{200e}إيمان\u{200e}  \u{200e}الدلتا\u{200e}

    attribute  category  min  seats  max
    region     \u{200e}القاهرة\u{200e}     1      1    1
    region     \u{200e}الدلتا\u{200e}      1      1    1

    """

  with_files(volunteer_text, quota_text, () => {
    names = "ايمان\nفاطمه\n"
    expect verify(names, "--number 1", seats: 2) == CommandResult { stdout }
  })
}

test "verify says why it refuses a committee" with scenarios {
  with_example(() => {
    expect verify(example.committee, "--number 17").exit_code == 0
    expect verify(example.committee, "--number 16")
      == complaint(1, "this committee is valid, but its number is 17 and not 16")
    expect verify(example.committee.replace("Karim Fahmy", "Tarek Nabil")) == complaint(
      1,
      "this committee isn't valid: specialty \"psychiatry\" has 2 seats, above its maximum of 1",
    )
    expect verify(example.committee.replace("Nadia Lotfy", "Karim Fahmy"))
      == complaint(1, "this committee isn't valid: Karim Fahmy is listed twice")
    expect verify(example.committee + "Nobody\n")
      == complaint(2, "c.txt, line 6: \"Nobody\" isn't a volunteer")
  })
}

test "a valid committee is refused if it has another number" with scenarios {
  with_six_volunteers(() => {
    expect verify("Salma\nMona\nYoussef\n", "--number 4", seats: 3)
      == complaint(1, "this committee is valid, but its number is 5 and not 4")
  })
}
