// Checks a committee against the files as they were read, without using the groups.
import ./pool { Pool, are_distinct }

pub fn seats_held(pool: Pool, seated: [Size], attribute: Size, category: Size) -> Int {
  claim result == pool.held(seated, attribute, category)

  seated.count(member => pool.volunteers[member].categories[attribute] == category)
}

// Says what's wrong with the committee, if anything.
pub fn breaches(pool: Pool, seats: Size, seated: [Size]) -> List<Text> {
  claim if pool.has_all(seated) { result.is_empty() == pool.allows(seats, seated) }

  var found = List<Text>()
  if seated.size != seats {
    found.push("it has {seated.size.with_noun("member", "members")} instead of {seats}")
  }

  var seen = Set<Size>()
  for at, member in seated {
    invariant every other: Size { seen.has(other) == seated[..at].has(other) }
    invariant found.is_empty() == (seated.size == seats and are_distinct(seated[..at]))

    if not seen.add(member) { found.push("{pool.volunteers[member].name} is listed twice") }
  }

  found + broken_standings(pool, seen) + broken_quotas(pool, seated)
}

fn broken_standings(pool: Pool, seated: Set<Size>) -> List<Text> {
  claim result.is_empty() == pool.is_respected_by(seated.keys())

  var found = List<Text>()
  for at, volunteer in pool.volunteers {
    match volunteer.standing {
      :sitting if not seated.has(at) => found.push("it lacks {volunteer.name}, who is sitting")
      :withdrawn if seated.has(at) => found.push("it has {volunteer.name}, who withdrew")
      else => {}
    }
  }

  found
}

fn broken_quotas(pool: Pool, seated: [Size]) -> List<Text> {
  claim result.is_empty() == pool.is_met_by(seated)

  var found = List<Text>()
  for attribute_at, attribute in pool.attributes {
    for category_at, category in attribute.categories {
      held = seats_held(pool, seated, attribute_at, category_at)
      fact = "{attribute.name} \"{category.name}\" has {held.with_noun("seat", "seats")}"
      if held < category.min { found.push("{fact}, below its minimum of {category.min}") }
      if category.max is some(most) and held > most {
        found.push("{fact}, above its maximum of {most}")
      }
    }
  }

  found
}
