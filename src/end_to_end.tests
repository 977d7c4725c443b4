// Compares the commands with the models in society.tests and term.tests, on random files.
import random
import server/scenarios { CommandResult, write_file }
import ./commands { complaint, lot, recorded, verify, with_files }
import ./society { Society, has_a_committee, random_society }
import ./term { Term, random_term }

fn with_society(society: Society, scene: fn()) {
  with_files(society.volunteers_file(), society.quotas_file(), scene)
}

fn names_of(members: [Int]) -> Text { members.map(n => "V{n}\n").join("") }

fn warning(names: [Int], fate: Str) -> Text {
  if names.is_empty() { return "Nobody is {fate}.\n" }
  subject = if names.size == 1 { "volunteer is" } else { "volunteers are" }
  "WARNING: {names.size} {subject} {fate}:\n" + names.map(n => "  V{n}\n").join("")
}

// The volunteers who are listed after this opening.
fn members_after(opening: Str, output: Str) -> List<Int> {
  (_, some(rest)) = output.cut_text(opening) else panic("{opening} isn't in {output}")
  rest.lines().filter_map(line => (try line.cut(' ').0.strip_prefix("V")).to_int())
}

// The table of chances, without its padding and percentages.
fn chance_rows(output: Str) -> List<Text> {
  rows = output.lines().filter(line => line.contains("%"))
  rows.map(row => row.words().filter(word => not word.ends_with("%")).join(" "))
}

// `counts` has the number of committees that each volunteer is on.
fn Society.chance_rows(self, counts: [Int], total: Int) -> List<Text> {
  var rows = List<List<Text>>()
  for at, group in @groups() {
    for n in group {
      common = counts[n].gcd(total)
      chance = "{counts[n] / common}" + if common == total { "" } else { "/{total / common}" }
      categories = @attributes().map(attribute => "c{@volunteers[n][attribute]}")
      rows.push(["{at + 1}", "V{n}"] + categories + [chance])
    }
  }

  rows.map(cells => cells.join(" "))
}

test "the count, the warnings, the chances and a draw match the model" (seed: u64) with scenarios {
  society = random_society(seed, has_a_committee)
  committees = society.committees()
  total = committees.size
  everyone = society.everyone()
  counts = everyone.map(n => committees.count(members => members.has(n)))
  opening = "Valid committees: {total}\nColumns without quotas: phone\n\n"
    + warning(everyone.filter(n => counts[n] == 0), "shut out by the quotas")
    + warning(everyone.filter(n => counts[n] == total), "guaranteed a seat")

  with_society(society, () => {
    published = lot("chances", seats: society.seats).stdout
    expect published.contains(opening + "\ngroup ")
    expect chance_rows(published) == society.chance_rows(counts, total)

    number = Int(seed % u64(total))
    drawn = lot("draw", "--number {number}", society.seats).stdout
    expect members_after(opening + "\nCommittee number {number}:\n", drawn) == committees[number]
  })
}

test "verify gives a valid committee the model's number, and no other" (seed: u64) with scenarios {
  society = random_society(seed, has_a_committee)
  committees = society.committees()
  var rng = random.new(seed)
  number = rng.below(committees.size)
  var members = copy committees[number]
  rng.shuffle(edit members)

  with_society(society, () => {
    found = verify(names_of(members), seats: society.seats)
    expect found.exit_code == 0
    expect members_after("\nCommittee number {number}:\n", found.stdout) == committees[number]

    confirmed = verify(names_of(members), "--number {number}", society.seats)
    caveat = "No --number was given, so this doesn't show that this committee was drawn."
    expect found == CommandResult { ..confirmed, stdout: "{confirmed.stdout}\n{caveat}\n" }

    other = (number + 1 + rng.below(committees.size)) % (committees.size + 1)
    expect verify(names_of(members), "--number {other}", society.seats)
      == complaint(1, "this committee is valid, but its number is {number} and not {other}")
  })
}

test "every report names the columns whose quotas have gone missing" (seed: u64) with scenarios {
  var society = random_society(seed, has_a_committee), rng = random.new(seed)
  lost = society.attributes().filter(_ => rng.below(2) == 0)
  society.limits.retain(limit => not lost.has(limit.attribute))
  headings = society.columns.filter_map(column => match column {
    :name => none
    :phone => some(copy "phone")
    :attribute(attribute) => if lost.has(attribute) { some("a{attribute}") } else { none }
  })

  committees = society.committees()
  lines = "\nValid committees: {committees.size}\nColumns without quotas: {headings.join(", ")}\n\n"
  with_society(society, () => {
    expect lot("chances", seats: society.seats).stdout.contains(lines)
    expect lot("draw", "--number 0", society.seats).stdout.contains(lines)
    expect verify(names_of(committees[0]), seats: society.seats).stdout.contains(lines)
  })
}

fn Society.faults(self, members: [Int]) -> List<Text> {
  var faults = List<Text>()
  if members.size != @seats {
    faults.push("it has {members.size.with_noun("member", "members")} instead of {@seats}")
  }

  for at, n in members {
    if members[..at].has(n) { faults.push("V{n} is listed twice") }
  }

  for limit in @attributes().flat_map(attribute => @limits_on(attribute)) {
    held = @held(members, limit)
    fact = "a{limit.attribute} \"c{limit.category}\" has {held.with_noun("seat", "seats")}"
    if held < limit.min { faults.push("{fact}, below its minimum of {limit.min}") }
    if limit.max is some(most) and held > most {
      faults.push("{fact}, above its maximum of {most}")
    }
  }

  faults
}

test "verify gives every fault of a committee that's been altered" (seed: u64) with scenarios {
  society = random_society(seed, has_a_committee)
  committees = society.committees()
  var rng = random.new(seed)
  valid = committees[rng.below(committees.size)]
  var short = copy valid
  _ = short.remove(rng.below(short.size))
  one_replaced = society.everyone().map(n => short + [n])
  one_added = valid + [rng.below(society.volunteers.size)]

  with_society(society, () => {
    for members in one_replaced + [short, one_added] {
      found = verify(names_of(members), seats: society.seats)
      if committees.find(members.sorted()) is some(number) {
        expect found.exit_code == 0 and found.stdout.contains("\nCommittee number {number}:\n")
      } else {
        expect found
          == complaint(1, "this committee isn't valid: {society.faults(members).join("; ")}")
      }
    }
  })
}

type Cause = few_volunteers | few_in_category | high_minimums | low_maximums | conflict

// The first cause that a society without a valid committee has. Whether an attribute is at fault,
// and how many seats it can fill, are found by trying every subset.
fn Society.obstacle(self) -> (Cause, Text) {
  if @subsets().is_empty() {
    only = @volunteers.size.with_noun("volunteer", "volunteers")
    return (:few_volunteers, "there are {@seats} seats and only {only}")
  }

  attributes = @attributes()
  attribute = attributes.first_where(each => not @can_meet(@limits_on(each)))
    else return (
      :conflict,
      "each attribute's quotas can be met, but these volunteers can't meet them all at once",
    )

  limits = @limits_on(attribute)
  if limits.first_where(each => @held(@everyone(), each) < each.min) is some(limit) {
    has = @held(@everyone(), limit).with_noun("volunteer", "volunteers")
    name = "a{attribute} \"c{limit.category}\""
    return (:few_in_category, "{name} has {has} for a minimum of {limit.min}")
  }

  needed = limits.sum(limit => limit.min)
  if needed > @seats {
    shortfall = "need {needed} seats, and the committee has {@seats}"
    return (:high_minimums, "the minimums for a{attribute} {shortfall}")
  }

  var smaller = copy self
  while not smaller.can_meet(limits) { smaller.seats -= 1 }
  shortfall = "the volunteers can fill only {smaller.seats} of the seats"
  (:low_maximums, "within the maximums for a{attribute}, {shortfall}")
}

test "with no valid committee, every command gives the model's cause" (seed: u64) with scenarios {
  cause = each(Cause.all)
  society =
    random_society(seed, found => not has_a_committee(found) and found.obstacle().0 == cause)
  expected = complaint(1, "no committee meets the quotas: {society.obstacle().1}")
  with_society(society, () => {
    expect lot("chances", seats: society.seats) == expected
    expect lot("draw", "--number 0", society.seats) == expected
    expect verify(names_of([0]), seats: society.seats) == expected
  })
}

// Runs the scene on the first society and record from this seed that are wanted.
fn with_term(seed: u64, is_wanted: fn(Term) -> Bool, scene: fn(Society, Term)) {
  var rng = random.new(seed)
  loop {
    society = random_society(u64(rng.below(1 << 40)), found => found.committees().size > 1)
    term = random_term(society, edit rng)
    if not is_wanted(term) { continue }
    with_society(society, () => {
      write_file("r.csv", term.record)
      scene(society, term)
    })

    return
  }
}

fn Term.has_next_draw(self) -> Bool { @vacant() > 0 and not @committees().is_empty() }

// A report from the middle of its heading to the end of the history.
fn Term.opening(self, warnings: Str) -> Text {
  counts = "Seats to fill: {@vacant()}\nValid committees: {@committees().size}\n"
  var text = "{counts}Columns without quotas: phone\n\n"
  if not warnings.is_empty() { text.add("{warnings}\n") }
  if not @history.is_empty() { text.add("{@history}\n") }
  text
}

test "the draw that follows a record matches the model" (seed: u64) with scenarios {
  with_term(
    seed,
    term => term.has_next_draw(),
    (society, term) => {
      committees = term.committees()
      total = committees.size
      counts = society.everyone().map(n => term.committees_with(n))
      available =
        society.everyone().filter(n => not term.sitting.has(n) and not term.withdrawn.has(n))
      warnings = warning(available.filter(n => counts[n] == 0), "shut out by the quotas")
        + warning(available.filter(n => counts[n] == total), "guaranteed a seat")

      published = lot("chances", recorded, society.seats).stdout
      expect published.contains(term.opening(warnings) + "group ")
      expect chance_rows(published) == society.chance_rows(counts, total)

      number = Int(seed % u64(total))
      members = committees[number]
      result = "Newly seated:\n{term.newcomer_lines(members)}\nCommittee number {number}:\n"
      drawn = lot("draw", "{recorded} --number {number}", society.seats).stdout
      expect members_after(term.opening(warnings) + result, drawn) == members

      verified = verify(names_of(members.reversed()), recorded, society.seats).stdout
      expect members_after(term.opening("") + result, verified) == members
    },
  )
}

// `term` has the record that `options` names, or no rows if there's none.
fn expect_plain_list(society: Society, term: Term, options: Str, seed: u64) {
  committees = term.committees()
  number = Int(seed % u64(committees.size))
  available = society.everyone().filter(n => not term.sitting.has(n) and not term.withdrawn.has(n))
  var stderr = "Columns without quotas: phone\n"
  for (count, fate) in [(0, "shut out by the quotas"), (committees.size, "guaranteed a seat")] {
    affected = available.filter(n => term.committees_with(n) == count)
    if not affected.is_empty() { stderr.add(warning(affected, fate)) }
  }

  listed = lot("draw", "--names --number {number} {options}", society.seats)
  expect listed == CommandResult { stdout: committees[number].map(n => "V{n}\n").join(""), stderr }

  expect verify(listed.stdout, "--number {number} {options}", society.seats).exit_code == 0

  too_high = "--number {committees.size} {options}"
  expect lot("draw", "--names {too_high}", society.seats) == lot("draw", too_high, society.seats)
}

test "--names lists the model's committee, and verify accepts it" (seed: u64) with scenarios {
  society = random_society(seed, has_a_committee)
  term = Term { seats: society.seats, at_first: society.committees() }
  with_society(society, () => expect_plain_list(society, term, "", seed))
}

test "--names lists the whole committee that follows a record" (seed: u64) with scenarios {
  with_term(
    seed,
    term => term.has_next_draw(),
    (society, term) => expect_plain_list(society, term, recorded, seed),
  )
}

test "verify refuses a committee that ignores the record" (seed: u64) with scenarios {
  with_term(
    seed,
    term => 0 < term.committees().size < term.at_first.size,
    (society, term) => {
      struck_out = term.at_first.filter(members => not term.faults(members).is_empty())
      members = struck_out[Int(seed % u64(struck_out.size))]
      expect verify(names_of(members), recorded, society.seats)
        == complaint(1, "this committee isn't valid: {term.faults(members).join("; ")}")
    },
  )
}

test "a record that leaves no seat vacant has the model's committee" (seed: u64) with scenarios {
  with_term(
    seed,
    term => term.vacant() == 0,
    (society, term) => {
      verified = verify(names_of(term.sitting.reversed()), recorded, society.seats).stdout
      expect members_after(term.opening("") + "Sitting committee:\n", verified) == term.sitting
      expect lot("chances", recorded, society.seats) == complaint(1, "no seat is vacant")
    },
  )
}

test "if withdrawals leave no committee, any short category is named" (seed: u64) with scenarios {
  with_term(
    seed,
    term => term.committees().is_empty(),
    (society, term) => {
      found = lot("chances", recorded, society.seats)
      expect found.exit_code == 1 and found.stdout == ""
      expect found.stderr.starts_with("lot: no committee meets the quotas: ")
      expect lot("draw", "{recorded} --number 0", society.seats) == found
      expect verify(names_of([0]), recorded, society.seats) == found

      left = society.everyone().filter(n => not term.withdrawn.has(n))
      short = society.limits.filter(limit => society.held(left, limit) < limit.min)
      expect found.stderr.contains("for a minimum of") == not short.is_empty()
      expect short.is_empty()
        or short.any(limit => found.stderr.contains("a{limit.attribute} \"c{limit.category}\""))
    },
  )
}
