// Small random societies, and a model of the commands that's written from SPEC.md and README.md.
import random { Rng }

// A row of the quotas file. Attribute `a` is called "a{a}" there, and category `c` "c{c}".
pub data Limit { attribute: Int, category: Int, min: Int, max: Int? }

// Volunteer `n` is called Vn, and has a category for each attribute. `limits` is in the order of
// the quotas file, and `columns` in that of the volunteers file.
pub data Society {
  volunteers: List<List<Int>>,
  limits: List<Limit>,
  columns: List<Column>,
  seats: Int,
}

pub type Column = name | phone | attribute(Int)

// Returns the first society from this seed that's wanted.
pub fn random_society(seed: u64, is_wanted: fn(Society) -> Bool) -> Society {
  var rng = random.new(seed)
  loop {
    society = any_society(edit rng)
    if is_wanted(society) { return society }
  }
}

// Up to 9 volunteers, and up to 4 attributes of up to 4 categories. Each attribute's quotas are set
// around some of the volunteers, so that they bind. Now and then an attribute has a sample of its
// own, or a quota or the number of seats is set blindly, so there may be no valid committee.
fn any_society(edit rng: Rng) -> Society {
  categories = List.filled_by(rng.below(5), _ => 1 + rng.below(4))
  volunteers = List.filled_by(1 + rng.below(9), _ => categories.map(count => rng.below(count)))
  seats = 1 + rng.below(volunteers.size)
  slack = 1 + rng.below(4)

  var sample = copy volunteers, limits = List<Limit>(), columns: List<Column> = [:name, :phone]
  for attribute, count in categories {
    columns.push(:attribute(attribute))
    if attribute == 0 or rng.below(4) == 0 { rng.shuffle(edit sample) }
    for category in 0..count {
      held = sample[..seats].count(own => own[attribute] == category)
      target = if rng.below(20) == 0 { rng.below(4) } else { held }
      most = if rng.below(4) == 0 { none } else { some(target + rng.below(slack)) }
      limits.push(Limit { attribute, category, min: max(target - rng.below(slack), 0), max: most })
    }
  }

  rng.shuffle(edit columns)
  if rng.below(4) > 0 { rng.shuffle(edit limits) }
  Society {
    volunteers,
    limits,
    columns,
    seats: if rng.below(8) == 0 { 1 + rng.below(10) } else { seats },
  }
}

pub fn Society.volunteers_file(self) -> Text {
  var rows = List<List<Text>>()
  rows.push(@columns.map(column => match column {
    :name => "name"
    :phone => "phone"
    :attribute(attribute) => "a{attribute}"
  }))

  for n, own in @volunteers {
    rows.push(@columns.map(column => match column {
      :name => "V{n}"
      :phone => "010{n}"
      :attribute(attribute) => "c{own[attribute]}"
    }))
  }

  rows.map(cells => cells.join(",")).join("\n")
}

// Some minimums of 0 are left blank.
pub fn Society.quotas_file(self) -> Text {
  var quotas = "attribute,category,min,max\n"
  for at, limit in @limits {
    low = if limit.min == 0 and at % 2 == 0 { "" } else { "{limit.min}" }
    quotas.add("a{limit.attribute},c{limit.category},{low},{limit.max.map(n => "{n}") else ""}\n")
  }

  quotas
}

pub fn Society.everyone(self) -> List<Int> { List.filled_by(@volunteers.size, n => n) }

// In the order that the quotas file first names them.
pub fn Society.attributes(self) -> List<Int> {
  Set.of(@limits.map(limit => limit.attribute)).keys()
}

pub fn Society.limits_on(self, attribute: Int) -> List<Limit> {
  @limits.filter(limit => limit.attribute == attribute)
}

pub fn Society.held(self, members: [Int], limit: Limit) -> Int {
  members.count(n => @volunteers[n][limit.attribute] == limit.category)
}

pub fn Society.meets(self, members: [Int], limits: [Limit]) -> Bool {
  limits.all(limit => limit.min <= @held(members, limit) <= (limit.max else members.size))
}

// Every way to fill the seats, whatever the quotas say.
pub fn Society.subsets(self) -> List<List<Int>> {
  everyone = @everyone()
  List
    .filled_by(1 << everyone.size, bits => everyone.filter(n => ((bits >> n) & 1) == 1))
    .filter(members => members.size == @seats)
}

pub fn Society.can_meet(self, limits: [Limit]) -> Bool {
  @subsets().any(members => @meets(members, limits))
}

pub fn has_a_committee(society: Society) -> Bool { society.can_meet(society.limits) }

pub fn Society.groups(self) -> List<List<Int>> {
  order = @attributes().sorted_by(attribute => {
    var weight = 1
    for limit in @limits_on(attribute) {
      weight *= if limit.max is some(most) and most < @seats { most + 1 } else { limit.min + 1 }
    }

    -weight
  })

  keys = @volunteers.map(own => order.map(attribute => {
    @limits_on(attribute).find_where(limit => limit.category == own[attribute])
      else panic("every category has a row")
  }))

  Set.of(keys.sorted()).map(key => @everyone().filter(n => keys[n] == key))
}

// The valid committees, in the order of their numbers.
pub fn Society.committees(self) -> List<List<Int>> {
  groups = @groups()
  @subsets().filter(members => @meets(members, @limits)).sorted_by(members => groups.map(group => {
    chosen = group.filter(n => members.has(n))
    (chosen.size, chosen)
  }))
}
