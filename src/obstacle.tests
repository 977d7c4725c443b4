import server/scenarios { write_file }
import ./commands { complaint, lot, one_from_each, recorded, with_example, with_files, with_record }
import ./example

const quotas = """
  attribute,category,min,max
  stage,early,,1
  stage,late,,1
  region,Cairo,,
  region,Sinai,1,
  """

fn without(withdrawn: [Size]) -> Pool {
  volunteers = "name,stage,region\nA,early,Cairo\nB,early,Cairo\nC,late,Sinai"
  var everyone = Pool.read(volunteers, pool.read_quotas(quotas))
  for at in withdrawn { everyone.volunteers[at].standing = :withdrawn }
  everyone
}

test "those who withdrew can't fill a seat" {
  expect find(without([0]), 2, :usual) is none
  expect find(without([0, 1]), 2, :usual) == "there are 2 seats and only 1 volunteer"
  expect find(without([2]), 2, :usual)
    == "within the maximums for stage, the volunteers can fill only 1 of the seats"
}

test "a shortage is found even where another cause comes first" {
  expect find_shortage(without([2])) == "region \"Sinai\" has 0 volunteers for a minimum of 1"
  expect find_shortage(without([0, 1])) is none
}

fn expect_obstacle(quota_text: Str, seats: Int, reason: Str) {
  write_file("q.csv", quota_text)
  refusal = complaint(1, "no committee meets the quotas: {reason}")
  expect lot("chances", "", seats) == refusal
  expect lot("draw", "--number 0", seats) == refusal
}

test "quotas that can't be met are explained" with scenarios {
  with_example(() => {
    expect_obstacle(example.quotas, 1 << 50, "there are {1 << 50} seats and only 10 volunteers")
    expect_obstacle(
      example.quotas,
      3,
      "the minimums for region need 4 seats, and the committee has 3",
    )
    expect_obstacle(
      example.quotas,
      7,
      "within the maximums for specialty, the volunteers can fill only 6 of the seats",
    )
    expect_obstacle(
      example.quotas + "region,Canal,1,2\n",
      5,
      "region \"Canal\" has 0 volunteers for a minimum of 1",
    )
    expect_obstacle(
      example.quotas.replace("psychiatry,0,1", "psychiatry,0,0"),
      5,
      "each attribute's quotas can be met, but these volunteers can't meet them all at once",
    )
  })
}

test "quotas that only conflict with each other are refused" with scenarios {
  volunteer_text = """
    name,region,stage
    Mona,Cairo,early
    Karim,Cairo,early
    Salma,Delta,senior
    Nadia,Delta,senior

    """

  quota_text = one_from_each + "stage,early,2,2\nstage,senior,0,2\n"
  with_files(volunteer_text, quota_text, () => {
    cause = "each attribute's quotas can be met, but these volunteers can't meet them all at once"
    expect lot("draw", "--number 0", seats: 2)
      == complaint(1, "no committee meets the quotas: {cause}")
  })
}

test "a seat for each of 27 regions out of 15 is refused without a count" with scenarios {
  var quota_text = "attribute,category,min,max\n", volunteer_text = "name,region,specialty\n"
  for n in 0..27 { quota_text.add("region,r{n},1,2\n") }
  for n in 0..23 { quota_text.add("specialty,s{n},0,2\n") }
  for n in 0..600 { volunteer_text.add("V{n},r{n % 27},s{n % 23}\n") }

  with_example(() => {
    write_file("v.csv", volunteer_text)
    expect_obstacle(
      quota_text,
      15,
      "the minimums for region need 27 seats, and the committee has 15",
    )
  })
}

test "a category that has too few volunteers left is named" with scenarios {
  cause = "after 1 withdrawal, region \"Sinai\" has 0 volunteers for a minimum of 1"
  with_record("event,value\ndrawn,17\nwithdrew,Laila Soliman\n", () => {
    expect lot("chances", recorded) == complaint(1, "no committee meets the quotas: {cause}")
  })
}

test "only with a record does a short category come before other causes" with scenarios {
  refusal = "no committee meets the quotas"
  with_record("event,value\n", () => {
    write_file("v.csv", example.volunteers.cut_text("Salma").0)
    expect lot("chances", recorded)
      == complaint(1, "{refusal}: region \"Delta\" has 0 volunteers for a minimum of 1")
    expect lot("chances") == complaint(1, "{refusal}: there are 5 seats and only 4 volunteers")
  })
}

test "even a record without rows puts a short category before too few volunteers" with scenarios {
  refusal = "no committee meets the quotas"
  quota_text = "attribute,category,min,max\nregion,Cairo,1,2\nregion,Delta,1,2\n"
  with_files("name,region\nMona,Cairo\nKarim,Cairo\n", quota_text, () => {
    expect lot("chances", seats: 3)
      == complaint(1, "{refusal}: there are 3 seats and only 2 volunteers")

    write_file("r.csv", "event,value\n")
    expect lot("chances", recorded, seats: 3)
      == complaint(1, "{refusal}: region \"Delta\" has 0 volunteers for a minimum of 1")

    // A `drawn` row keeps the usual order.
    write_file("r.csv", "event,value\ndrawn,0\n")
    expect lot("chances", recorded, seats: 3)
      == complaint(2, "r.csv, line 2: {refusal}: there are 3 seats and only 2 volunteers")
  })
}
