// Compares the commands with a model that's written from SPEC.md and README.md, on random files.
import random
import server/scenarios { run_command, write_file }
import ./main

const attributes = 3
const categories = 3

// Volunteer `n` is called Vn, and `quotas` has a minimum and a maximum by attribute and category.
data Society { volunteers: List<List<Int>>, quotas: List<List<(Int, Int?)>>, seats: Int }

// The quotas are set around the first few volunteers, so there's always a valid committee.
fn random_society(seed: u64) -> Society {
  var rng = random.new(seed)
  size = 1 + rng.below(9)
  volunteers = List.filled_by(size, _ => List.filled_by(attributes, _ => rng.below(categories)))
  seats = 1 + rng.below(size)
  quotas = List.filled_by(attributes, attribute => List.filled_by(categories, category => {
    held = volunteers[..seats].count(volunteer => volunteer[attribute] == category)
    (max(held - rng.below(3), 0), if rng.below(4) == 0 { none } else { some(held + rng.below(3)) })
  }))

  Society { volunteers, quotas, seats }
}

fn Society.write_files(self) {
  var volunteers = "a2,name,a0,a1\n", quotas = "attribute,category,min,max\n"
  for n, own in @volunteers { volunteers.add("c{own[2]},V{n},c{own[0]},c{own[1]}\n") }
  for attribute, limits in @quotas {
    for category, (low, high) in limits {
      quotas.add("a{attribute},c{category},{low},{high.map(n => "{n}") else ""}\n")
    }
  }

  write_file("v.csv", volunteers)
  write_file("q.csv", quotas)
}

fn Society.is_valid(self, members: [Int]) -> Bool {
  for attribute, limits in @quotas {
    for category, (low, high) in limits {
      held = members.count(n => @volunteers[n][attribute] == category)
      if held < low or (high is some(most) and held > most) { return false }
    }
  }

  members.size == @seats
}

fn Society.groups(self) -> List<List<Int>> {
  order = [0, 1, 2].sorted_by(attribute => {
    var weight = 1
    for (low, high) in @quotas[attribute] {
      weight *= if high is some(most) and most < @seats { most + 1 } else { low + 1 }
    }

    -weight
  })

  keys = @volunteers.map(own => order.map(attribute => own[attribute]))
  everyone = List.filled_by(keys.size, n => n)
  Set.of(keys.sorted()).map(key => everyone.filter(n => keys[n] == key))
}

// The valid committees, in the order of their numbers.
fn Society.committees(self) -> List<List<Int>> {
  everyone = List.filled_by(@volunteers.size, n => n)
  subsets = List.filled_by(1 << everyone.size, bits => everyone.filter(n => ((bits >> n) & 1) == 1))
  groups = @groups()
  subsets.filter(members => @is_valid(members)).sorted_by(members => groups.map(group => {
    chosen = group.filter(n => members.has(n))
    (chosen.size, chosen)
  }))
}

fn warning(names: [Int], fate: Str) -> Text {
  if names.is_empty() { return "Nobody is {fate}.\n" }
  subject = if names.size == 1 { "volunteer is" } else { "volunteers are" }
  "WARNING: {names.size} {subject} {fate}:\n" + names.map(n => "  V{n}\n").join("")
}

test "the count, the warnings, the chances and a draw match the model" (seed: u64) with scenarios {
  society = random_society(seed)
  committees = society.committees()
  total = committees.size
  everyone = List.filled_by(society.volunteers.size, n => n)
  counts = everyone.map(n => committees.count(members => members.has(n)))
  opening = "Valid committees: {total}\n\n"
    + warning(everyone.filter(n => counts[n] == 0), "shut out by the quotas")
    + warning(everyone.filter(n => counts[n] == total), "guaranteed a seat")

  var expected_rows = List<Text>()
  for at, group in society.groups() {
    for n in group {
      common = counts[n].gcd(total)
      chance = "{counts[n] / common}" + if common == total { "" } else { "/{total / common}" }
      expected_rows.push("{at + 1} V{n} {chance}")
    }
  }

  scenarios.run(main.main, autostart: false, () => {
    society.write_files()
    published = run_command("chances v.csv q.csv --seats {society.seats}").stdout
    expect published.contains(opening + "\ngroup ")
    rows = published.lines()
      .map(line => line.words().list())
      .filter(words => { words.size == 7 and words[1].starts_with("V") })
    expect rows.map(words => "{words[0]} {words[1]} {words[6]}") == expected_rows

    number = Int(seed % u64(total))
    drawn = run_command("draw v.csv q.csv --seats {society.seats} --number {number}").stdout
    (_, some(rest)) =
      drawn.cut_text(opening + "\nCommittee number {number}:\n") else panic("{drawn}")
    expect rest.lines().filter_map(line => (try line.cut(' ').0.strip_prefix("V")).to_int())
      == committees[number]
  })
}
