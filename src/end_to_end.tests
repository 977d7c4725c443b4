// Compares the commands with the model in society.tests, on random files.
import server/scenarios { CommandResult, run_command }
import ./main
import ./society { Society, has_a_committee, random_society }

fn with_files(society: Society, scene: fn()) {
  scenarios.run(main.main, autostart: false, () => {
    society.write_files()
    scene()
  })
}

fn lot(command: Str, society: Society, options: Str = "") -> CommandResult {
  run_command("{command} v.csv q.csv --seats {society.seats} {options}".trim())
}

fn warning(names: [Int], fate: Str) -> Text {
  if names.is_empty() { return "Nobody is {fate}.\n" }
  subject = if names.size == 1 { "volunteer is" } else { "volunteers are" }
  "WARNING: {names.size} {subject} {fate}:\n" + names.map(n => "  V{n}\n").join("")
}

// The volunteers who are listed after this opening.
fn members_after(opening: Str, output: Str) -> List<Int> {
  (_, some(rest)) = output.cut_text(opening) else panic("{opening} isn't in {output}")
  rest.lines().filter_map(line => (try line.cut(' ').0.strip_prefix("V")).to_int())
}

test "the count, the warnings, the chances and a draw match the model" (seed: u64) with scenarios {
  society = random_society(seed, has_a_committee)
  committees = society.committees()
  total = committees.size
  everyone = society.everyone()
  counts = everyone.map(n => committees.count(members => members.has(n)))
  opening = "Valid committees: {total}\n\n"
    + warning(everyone.filter(n => counts[n] == 0), "shut out by the quotas")
    + warning(everyone.filter(n => counts[n] == total), "guaranteed a seat")

  var expected_rows = List<List<Text>>()
  for at, group in society.groups() {
    for n in group {
      common = counts[n].gcd(total)
      chance = "{counts[n] / common}" + if common == total { "" } else { "/{total / common}" }
      categories = society.attributes().map(attribute => "c{society.volunteers[n][attribute]}")
      expected_rows.push(["{at + 1}", "V{n}"] + categories + [chance])
    }
  }

  with_files(society, () => {
    published = lot("chances", society).stdout
    expect published.contains(opening + "\ngroup ")
    rows = published.lines().filter(line => line.contains("%"))
    expect rows.map(row => row.words().filter(word => not word.ends_with("%")).join(" "))
      == expected_rows.map(cells => cells.join(" "))

    number = Int(seed % u64(total))
    drawn = lot("draw", society, "--number {number}").stdout
    expect members_after(opening + "\nCommittee number {number}:\n", drawn) == committees[number]
  })
}
