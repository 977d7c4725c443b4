// These tests run the commands on files with Arabic in them, and look at the marks in the tables.
import server/scenarios { CommandResult, run_command }
import ./main

fn lot(command: Str, volunteers: Str, quotas: Str) -> CommandResult {
  var result = CommandResult {}
  scenarios.run(
    main.main,
    autostart: false,
    files: [("v.csv", volunteers), ("q.csv", quotas)],
    () => { result = run_command(command) },
  )

  result
}

test "a quota's minimum and maximum stay in their columns beside Arabic" with scenarios {
  volunteers = "name,region\nمنى,القاهرة\nKarim,القاهرة\nهدى,القاهرة\nسلمى,Delta\n"
  quotas = "attribute,category,min,max\nregion,القاهرة,1,3\nregion,Delta,1,\n"
  stdout = """
    Volunteers SHA-256: 615e42b52b7b3382fea473ec62f438436fedf77b73b5923bcc209c6348f8c7da
    Quotas SHA-256:     0c743aaaea7c9350f7e69132de3a0a16a934b6507ec216d9a6f722db32937655
    Volunteers: 4, in 2 groups
    Seats: 3
    Valid committees: 3

    Nobody is shut out by the quotas.
    WARNING: 1 volunteer is guaranteed a seat:
      سلمى

    Committee number 0:
    name   region
    \u{200e}منى\u{200e}    \u{200e}القاهرة\u{200e}
    Karim  \u{200e}القاهرة\u{200e}
    \u{200e}سلمى\u{200e}   Delta

    attribute  category  min  seats  max
    region     \u{200e}القاهرة\u{200e}     1      2    3
    region     Delta       1      1    -

    """

  expect lot("draw v.csv q.csv --seats 3 --number 0", volunteers, quotas)
    == CommandResult { stdout }
}

test "an Arabic heading is marked, and a warning isn't" with scenarios {
  volunteers = "name,المنطقة\nمنى,القاهرة\nKarim,القاهرة\nسلمى,Delta\n"
  quotas = "attribute,category,min,max\nالمنطقة,القاهرة,1,1\nالمنطقة,Delta,1,1\n"
  stdout = """
    Volunteers SHA-256: cf639ef330316ec31ed29e610406b0e77c713859266a58fada880bb25a69e0bf
    Quotas SHA-256:     17d31a93cd38451226156d5fa4ab742492e0d069ededb63cb25bf044877cea9c
    Volunteers: 3, in 2 groups
    Seats: 2
    Valid committees: 2

    Nobody is shut out by the quotas.
    WARNING: 1 volunteer is guaranteed a seat:
      سلمى

    group  name   \u{200e}المنطقة\u{200e}  chance  exactly
        1  \u{200e}منى\u{200e}    \u{200e}القاهرة\u{200e}  50.00%  1/2
        1  Karim  \u{200e}القاهرة\u{200e}  50.00%  1/2
        2  \u{200e}سلمى\u{200e}   Delta      100%  1
    The chances add up to exactly 2, the number of seats.

    To draw, pick a number from 0 to 1 in public.
    Roll a ten-sided die 1 time, for its digits from left to right.
    As soon as the number is bound to be too high, start again from the first digit.

    """

  expect lot("chances v.csv q.csv --seats 2", volunteers, quotas) == CommandResult { stdout }
}
