// Puts the volunteers into groups, in the order that the numbering follows.
//
// A change to this order changes which committee each number gives, so that past draws could no
// longer be verified. README.md publishes it.
import ./plan { tally_count }
import ./pool { Pool, Volunteer }
import ./rules { Committee, Group, Quota, Rules }

// `members` has the volunteers of each of the rules' groups, by their positions in the pool.
pub data Roster { pool: Pool, rules: Rules, members: List<List<Size>> }

pub fn Roster.new(take pool: Pool, seats: Size) -> Roster {
  // Counting is quickest if the attribute with the most tallies is dealt with a category at a time.
  as_listed = List.filled_by(pool.attributes.size, at => Size(at))
  listed_quotas = quotas_in_order(pool, as_listed, seats)
  tallies = as_listed.map(attribute => tally_count(listed_quotas, attribute, seats))
  var order = copy as_listed
  order.sort_with((a, b) => tallies[a].compare(tallies[b]) > 0)

  var by_categories = Map<List<Size>, List<Size>>()
  for at, volunteer in pool.volunteers {
    categories = order.map(attribute => volunteer.categories[attribute])
    by_categories.get_or_insert(categories, []).push(at)
  }

  sorted = by_categories.keys().sorted()
  members = sorted.map(categories => by_categories[categories])
  groups = sorted.map(categories => Group { size: by_categories[categories].size, categories })
  Roster {
    pool,
    rules: Rules { groups, quotas: quotas_in_order(pool, order, seats), seats },
    members,
  }
}

// Each quota's attribute is its position in `order`.
fn quotas_in_order(pool: Pool, order: [Size], seats: Size) -> List<Quota> {
  var quotas = List<Quota>()
  for attribute, listed_at in order {
    for category, limits in pool.attributes[listed_at].categories {
      quotas.push(Quota { attribute, category, min: limits.min, max: limits.max else seats })
    }
  }

  quotas
}

// Returns the committee's members by their positions in the pool, in the pool's order.
pub fn Roster.seated(self, committee: Committee) -> List<Size> {
  var seated = List<Size>()
  for group, chosen in committee {
    for member, is_chosen in chosen {
      if is_chosen { seated.push(@members[group][member]) }
    }
  }

  seated.sorted()
}

pub fn Roster.committee_of(self, seated: [Size]) -> Committee {
  chosen = Set.of(seated)
  @members.map(group => group.map(volunteer => chosen.has(volunteer)))
}
