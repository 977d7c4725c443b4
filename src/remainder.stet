// What the quotas still ask for, once the first few groups have been given their seats.
//
// Many ways of seating those groups leave the same remainder, and so have the same ways to finish.
// That's what lets the program count committees without listing them.
import ./rules { Group, Quota }

// The seats that are left, and the quotas on them.
pub data Remainder { seats: Size, quotas: List<Quota> }

// How many volunteers are in each category, by attribute and category.
pub type Supply { volunteers: Map<(Size, Size), Int> }

pub fn Supply.of(groups: [Group]) -> Supply {
  var volunteers = Map<(Size, Size), Int>()
  for group in groups {
    for attribute, category in group.categories {
      volunteers.get_or_insert((attribute, category), 0) += group.size
    }
  }

  Supply { volunteers }
}

pub fn Supply.under(self, quota: Quota) -> Int {
  @volunteers.get((quota.attribute, quota.category)) else 0
}

// Returns what's left after `group` takes `taken` seats, or none if that plainly can't be finished.
// `supply` covers the groups after it. Quotas that can no longer be broken are dropped and the rest
// are tightened, so that remainders that mean the same are more often equal.
pub fn Remainder.after(self, group: Group, taken: Size, supply: Supply) -> Remainder? {
  seats = try Size.of(@seats - taken)
  var quotas = List<Quota>()
  for quota in @quotas {
    held = if quota.covers(group) { taken } else { 0 }
    possible = min(supply.under(quota), seats)
    fewest = max(quota.min - held, 0)
    most = min(quota.max - held, possible)
    if fewest > most { return none }
    if fewest > 0 or most < possible { quotas.push(Quota { ..quota, min: fewest, max: most }) }
  }

  if minimums_exceed(quotas, seats) { none } else { Remainder { seats, quotas } }
}

// Nobody is in two categories of one attribute, so their minimums have to fit side by side. This
// looks at runs of rising categories, which is how the quotas are normally sorted.
fn minimums_exceed(quotas: [Quota], seats: Size) -> Bool {
  var attribute = 0, next_category = 0, needed = 0
  for quota in quotas {
    if quota.attribute != attribute or quota.category < next_category { needed = 0 }
    (attribute, next_category) = (quota.attribute, quota.category + 1)
    needed += quota.min
    if needed > seats { return true }
  }

  false
}
