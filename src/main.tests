// These tests run `chances` and `draw`, and try the options.
import server/scenarios { CommandResult, write_file }
import ./commands {
  complaint, lot, members_in, one_from_each, with_example, with_files, with_six_volunteers,
}
import ./example

test "chances publishes the count, the warnings and each chance" with scenarios {
  with_example(() => {
    expect lot("chances") == CommandResult { stdout: example.chances }
  })
}

test "chances says so if nobody is shut out or guaranteed a seat" with scenarios {
  stdout = """
    Volunteers SHA-256: cf5c5eab8350617f842446b63802d8c6c5f263a108633c8425fc2621a5c90ead
    Quotas SHA-256:     b42f8a5a05feb3dabb3f8e8db4531f820be40fb8e6e2ea7f88dee724bff17dde
    Volunteers: 6, in 4 groups
    Seats: 3
    Valid committees: 16

    Nobody is shut out by the quotas.
    Nobody is guaranteed a seat.

    group  name     region  stage   chance  exactly
        1  Mona     Cairo   early   50.00%  1/2
        1  Karim    Cairo   early   50.00%  1/2
        2  Salma    Delta   early   50.00%  1/2
        3  Hoda     Cairo   senior  50.00%  1/2
        4  Youssef  Delta   senior  50.00%  1/2
        4  Nadia    Delta   senior  50.00%  1/2
    The chances add up to exactly 3, the number of seats.

    To draw, pick a number from 0 to 15 in public.
    Roll a ten-sided die 2 times, for its digits from left to right.
    As soon as the number is bound to be too high, start again from the first digit.

    """

  with_six_volunteers(() => { expect lot("chances", seats: 3) == CommandResult { stdout } })
}

test "with a seat for everyone, there's nothing to draw" with scenarios {
  stdout = """
    Volunteers SHA-256: fc51178324085d61f58147c707bf8d6f20de4d845b8f76c58fcec15543b931bc
    Quotas SHA-256:     5115be21563d647aafc6924a4a7b922d9709dac1c9160fcfbecf3928e2d0749b
    Volunteers: 2, in 1 group
    Seats: 2
    Valid committees: 1

    Nobody is shut out by the quotas.
    WARNING: 2 volunteers are guaranteed a seat:
      Mona
      Karim

    group  name   chance  exactly
        1  Mona     100%  1
        1  Karim    100%  1
    The chances add up to exactly 2, the number of seats.

    There's nothing to draw. The only committee is number 0.

    """

  with_files("name\nMona\nKarim\n", "attribute,category,min,max\n", () => {
    expect lot("chances", seats: 2) == CommandResult { stdout }
  })
}

test "with no quotas, everyone has the same chance" with scenarios {
  with_example(() => {
    write_file("q.csv", "attribute,category,min,max\n")
    output = lot("chances", seats: 3).stdout
    expect output.contains("Valid committees: 120\n")
    expect output.contains("Nobody is shut out by the quotas.\nNobody is guaranteed a seat.\n")
    expect output.count("30.00%  3/10\n") == 10
  })
}

test "an attribute that has lost its quotas is named" with scenarios {
  with_files(example.volunteers, example.quotas.cut_text("stage,").0, () => {
    expect lot("chances").stdout.contains("Valid committees: 36\nColumns without quotas: stage\n\n")
  })
}

test "columns without quotas are named as the volunteers file has them" with scenarios {
  volunteer_text = """
    Stage,name,REGION,,phone
    early,Mona,Cairo,,0100
    senior,Karim,Cairo,x,0111
    early,Salma,Delta,,

    """

  stdout = """
    Volunteers SHA-256: 3f276ca7c4550524fbeff4caf983dde04707466334ec2cefba5dcb9c98303202
    Quotas SHA-256:     e69e715c1cce25fe769566c5866e065e8168f5b56360e77e322e822d81064f45
    Volunteers: 3, in 2 groups
    Seats: 2
    Valid committees: 2
    Columns without quotas: Stage, phone

    Nobody is shut out by the quotas.
    WARNING: 1 volunteer is guaranteed a seat:
      Salma

    group  name   region  chance  exactly
        1  Mona   Cairo   50.00%  1/2
        1  Karim  Cairo   50.00%  1/2
        2  Salma  Delta     100%  1
    The chances add up to exactly 2, the number of seats.

    To draw, pick a number from 0 to 1 in public.
    Roll a ten-sided die 1 time, for its digits from left to right.
    As soon as the number is bound to be too high, start again from the first digit.

    """

  with_files(volunteer_text, one_from_each, () => {
    expect lot("chances", seats: 2) == CommandResult { stdout }
  })
}

test "draw names the shut out and the guaranteed, and then the committee" with scenarios {
  with_example(() => {
    expect lot("draw", "--number 17") == CommandResult { stdout: example.draw }
    expect lot("draw", "--number ٠١٧") == CommandResult { stdout: example.draw }
  })
}

test "a number that's out of range is refused, and not wrapped around" with scenarios {
  with_example(() => {
    expect lot("draw", "--number 25")
      == complaint(1, "the committees are numbered from 0 to 24, so draw the number again")
    expect lot("draw", "--number 1.5") == complaint(2, "--number has to be a whole number")
  })
}

test "all the draws differ, and each volunteer is on their published share" with scenarios {
  with_example(() => {
    committees = List.filled_by(25, number => members_in(lot("draw", "--number {number}").stdout))

    expect Set.of(committees).size == 25
    names = example.volunteers.lines()[1..].map(line => "{line.cut(',').0}")
    expect names.map(name => committees.count(members => members.has(name)))
      == [13, 13, 8, 0, 15, 10, 10, 13, 18, 25]
  })
}

test "a number of seats that's out of range is refused" with scenarios {
  with_example(() => {
    expect lot("chances", seats: 0).exit_code == 2
    expect lot("chances", seats: 1 << 62) == complaint(2, "--seats is too large")
  })
}

test "an option that takes a value is refused if it's given twice" with scenarios {
  (command, options, name) = each(
    ("verify", "--committee c.txt --number 8 --number 7", "--number"),
    ("verify", "--committee c.txt --number 7 --committee=c.txt", "--committee"),
    ("draw", "--number=7 --names --number 7", "--number"),
    ("draw", "--record r.csv --number 7 --record r.csv", "--record"),
    ("chances", "--seats 5", "--seats"),
  )

  with_example(() => {
    write_file("c.txt", example.committee)
    write_file("r.csv", "event,value\n")
    result = lot(command, options)
    expect result.exit_code == 2 and result.stdout == ""
    expect result.stderr.starts_with("lot: {name} was given twice")
  })
}

test "--names takes no value, and may be repeated" with scenarios {
  with_example(() => {
    expect lot("draw", "--names --number 7 --names") == lot("draw", "--number 7 --names")
  })
}
