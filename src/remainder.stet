// What the quotas still ask for, once the first few groups have been given their seats.
//
// Many ways of seating those groups leave the same remainder, and so have the same ways to finish.
// That's what lets the program count committees without listing them.
import ./rules { Committee, Group, Quota, fills, meets, seats_held }
import ./subsets { size_of }

// The seats that are left, and the quotas on them.
pub data Remainder { seats: Size, quotas: List<Quota> }

// How many volunteers are in each category, by attribute and category.
pub type Supply { volunteers: Map<(Size, Size), Int> }

pub fn Supply.of(groups: [Group]) -> Supply {
  claim result.counts(groups)

  var supply = Supply { volunteers: Map() }
  for at, group in groups {
    invariant supply.counts(groups[..at])

    supply.add(group.categories, group.size)
  }

  supply
}

// Takes out the first of the groups that it counts.
pub fn Supply.remove_first(edit self, groups: [Group]) {
  proved require groups.size > 0 and @counts(groups)
  claim @counts(groups[1..])

  @add(groups[0].categories, -groups[0].size)
}

fn Supply.add(edit self, categories: [Size], volunteers: Int) {
  claim @is_raised(old self, categories, volunteers)

  for attribute, category in categories {
    invariant @is_raised(old self, categories[..attribute], volunteers)

    @volunteers.get_or_insert((attribute, category), 0) += volunteers
  }
}

spec fn Supply.is_raised(self, before: Supply, categories: [Size], amount: Int) -> Bool {
  every a: Size, c: Size {
    (@volunteers.get((a, c)) else 0)
      == (before.volunteers.get((a, c)) else 0) + if categories.get(a) == c { amount } else { 0 }
  }
}

pub spec fn Supply.counts(self, groups: [Group]) -> Bool {
  every a: Size, c: Size {
    (@volunteers.get((a, c)) else 0) == volunteers_in(a, c, groups)
  }
}

spec fn volunteers_in(attribute: Int, category: Int, groups: [Group]) -> Int {
  groups.sum(group => if group.categories.get(attribute) == category { group.size } else { 0 })
}

pub fn Supply.under(self, quota: Quota) -> Int {
  @volunteers.get((quota.attribute, quota.category)) else 0
}

// Of the committees in which the first group takes `taken` seats, those that meet this remainder's
// quotas are just those whose other groups meet the quotas of `rest`.
pub spec fn Remainder.leaves(self, groups: [Group], taken: Int, rest: Remainder?) -> Bool {
  opaque
  (if rest is some(left) { left.seats == @seats - taken } else { true })
    and every committee: Committee {
      if groups.size > 0 and fills(groups, @seats, committee) and size_of(committee[0]) == taken {
        meets(@quotas, groups, committee)
          == (rest is some(left) and meets(left.quotas, groups[1..], committee[1..]))
      }
    }
}

// Returns what's left after the first group takes `taken` seats, or none if that plainly can't be
// finished. Quotas that can no longer be broken are dropped and the rest are tightened, so that
// remainders that mean the same are more often equal.
pub fn Remainder.after(self, groups: [Group], taken: Size, supply: Supply) -> Remainder? {
  proved require groups.size > 0 and supply.counts(groups[1..])
  claim @leaves(groups, taken, result)

  seats = try Size.of(@seats - taken)
  var quotas = List<Quota>()
  quotas.reserve(@quotas.size)
  for at, quota in @quotas {
    invariant every committee: Committee {
      if fills(groups, @seats, committee) and size_of(committee[0]) == taken {
        meets(@quotas[..at], groups, committee) == meets(quotas, groups[1..], committee[1..])
      }
    }

    held = if quota.covers(groups[0]) { taken } else { 0 }
    possible = min(supply.under(quota), seats)
    prove every committee: Committee {
      if fills(groups, @seats, committee) and size_of(committee[0]) == taken {
        seats_held(quota.attribute, quota.category, groups[1..], committee[1..]) <= possible
      }
    } by {
      held_is_possible(quota.attribute, quota.category, groups[1..], seats, committee[1..])
    }

    fewest = max(quota.min - held, 0)
    most = min(quota.max - held, possible)
    if fewest > most { return none }
    if fewest > 0 or most < possible { quotas.push(Quota { ..quota, min: fewest, max: most }) }
  }

  if minimums_exceed(quotas, seats) { return none }

  Remainder { seats, quotas }
}

// Nobody is in two categories of one attribute, so their minimums have to fit side by side. This
// looks at runs of rising categories, which is how the quotas are normally sorted.
fn minimums_exceed(quotas: [Quota], seats: Size) -> Bool {
  claim every groups: List<Group>, committee: Committee {
    if result and fills(groups, seats, committee) { not meets(quotas, groups, committee) }
  }

  var attribute = 0, next_category = 0, needed = 0
  for quota in quotas {
    invariant every groups: List<Group>, committee: Committee {
      if meets(quotas, groups, committee) {
        needed <= seats_below(attribute, next_category, groups, committee)
      }
    }

    if quota.attribute != attribute or quota.category < next_category { needed = 0 }
    prove every groups: List<Group>, committee: Committee {
      if meets(quotas, groups, committee) {
        needed + quota.min <= seats_below(quota.attribute, quota.category + 1, groups, committee)
      }
    } by {
      one_more_category(quota.attribute, next_category, quota.category, groups, committee)
    }

    (attribute, next_category) = (quota.attribute, quota.category + 1)
    needed += quota.min
    if needed > seats {
      prove every groups: List<Group>, committee: Committee {
        if fills(groups, seats, committee) { not meets(quotas, groups, committee) }
      } by {
        seats_below_fit(attribute, next_category, groups, seats, committee)
      }

      return true
    }
  }

  false
}

// The seats of all the attribute's categories below `limit`.
spec fn seats_below(attribute: Int, limit: Int, groups: [Group], committee: [List<Bool>]) -> Int {
  claim result >= 0

  if groups.size == 0 or committee.size == 0 { return 0 }
  is_below = groups[0].categories.get(attribute) is some(category) and category < limit
  held = if is_below { size_of(committee[0]) } else { 0 }
  held + seats_below(attribute, limit, groups[1..], committee[1..])
}

proof fn one_more_category(
  attribute: Int,
  limit: Int,
  category: Int,
  groups: [Group],
  committee: [List<Bool>],
) {
  claim (if limit <= category { seats_below(attribute, limit, groups, committee) } else { 0 })
      + seats_held(attribute, category, groups, committee)
    <= seats_below(attribute, category + 1, groups, committee)
}

proof fn seats_below_fit(
  attribute: Int,
  limit: Int,
  groups: [Group],
  seats: Int,
  committee: [List<Bool>],
) {
  require fills(groups, seats, committee)
  claim seats_below(attribute, limit, groups, committee) <= seats
}

proof fn held_is_possible(
  attribute: Int,
  category: Int,
  groups: [Group],
  seats: Int,
  committee: [List<Bool>],
) {
  require fills(groups, seats, committee)
  claim seats_held(attribute, category, groups, committee) <= seats
  claim seats_held(attribute, category, groups, committee)
    <= volunteers_in(attribute, category, groups)
}
