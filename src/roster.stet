// Puts the volunteers into groups, in the order that the numbering follows.
//
// This order is fixed, and README.md publishes it. A change to it changes which committee each
// number gives, so that past draws could no longer be verified. To tune a count, see layout.stet.
import big { Nat }
import ./audit
import ./partition {
  divides_available, fits, is_partition, marks, picked, picked_from, times_listed,
}
import ./pool { Category, Pool }
import ./rules { Committee, Group, Quota, Rules, fills, seats_held }
import ./subsets { size_of }

// `members` has the volunteers of each group, by their positions in the pool, and `available` those
// of them who can be drawn. The rules cover just the vacant seats: their groups have only those who
// are available, and their quotas are what the sitting members leave. The rules' attribute `a` is
// the pool's attribute `attribute_order[a]`.
pub type Roster {
  pub readonly pool: Pool,
  pub readonly seats: Size,
  pub readonly sitting: List<Size>,
  pub readonly members: List<List<Size>>,
  pub readonly available: List<List<Size>>,
  pub readonly rules: Rules,
  attribute_order: ProofOnly<List<Size>>,
}
  claim is_partition(@members, @pool.volunteers.size)
  claim are_available(@available, @members, @pool) and divides_available(@available, @pool)
  claim @pool.lists_all(@sitting, :sitting) and @sitting.size + @rules.seats == @seats
  claim describe(@rules.groups, @available, @pool, @attribute_order)
  claim every at, group in @rules.groups {
    every member in @members[at] {
      are_categories(group.categories, @pool, @attribute_order, member)
    }
  }

  claim has_each_attribute(@attribute_order, @pool)
  claim are_quotas(@rules.quotas, @pool, @attribute_order, @seats, @sitting)

spec fn are_available(available: [List<Size>], members: [List<Size>], pool: Pool) -> Bool {
  available.size == members.size and every at, group in members {
    available[at] == group.filter(member => pool.has_standing(member, :available))
  }
}

// Each group has its members' number and their categories.
spec fn describe(groups: [Group], members: [List<Size>], pool: Pool, order: [Size]) -> Bool {
  groups.size == members.size and every at, group in groups {
    group.size == members[at].size
      and every member in members[at] { are_categories(group.categories, pool, order, member) }
  }
}

spec fn are_categories(categories: [Size], pool: Pool, order: [Size], volunteer: Size) -> Bool {
  categories.size == order.size
    and every at, attribute in order { pool.category_of(volunteer, attribute) == categories[at] }
}

spec fn has_each_attribute(order: [Size], pool: Pool) -> Bool {
  every attribute: Size { order.has(attribute) == (attribute < pool.attributes.size) }
}

// Each quota is what the sitting members leave of a row of the quotas file, and each row has a
// quota.
spec fn are_quotas(
  quotas: [Quota],
  pool: Pool,
  order: [Size],
  seats: Size,
  sitting: [Size],
) -> Bool {
  (every quota in quotas { is_listed(quota, pool, order, seats, sitting) })
    and every at in 0..order.size { has_quotas(quotas, at, limits_on(pool, order, at).size) }
}

spec fn is_listed(quota: Quota, pool: Pool, order: [Size], seats: Size, sitting: [Size]) -> Bool {
  row = limits_on(pool, order, quota.attribute).get(quota.category) else return false
  held = pool.held(sitting, order[quota.attribute], quota.category)
  quota.min == max(row.min - held, 0) and quota.max == (row.max else seats) - held
}

spec fn has_quotas(quotas: [Quota], attribute: Int, categories: Int) -> Bool {
  every category in 0..categories { has_quota(quotas, attribute, category) }
}

spec fn has_quota(quotas: [Quota], attribute: Int, category: Int) -> Bool {
  any quota in quotas { quota.attribute == attribute and quota.category == category }
}

spec fn limits_on(pool: Pool, order: [Size], attribute: Int) -> [Category] {
  listed_at = order.get(attribute) else return []
  if listed_at < pool.attributes.size { pool.attributes[listed_at].categories } else { [] }
}

pub fn Roster.new(take pool: Pool, seats: Size) -> Roster {
  claim result.pool == old pool and result.seats == seats

  order = attributes_by_weight(pool, seats)
  (groups, members) = form_groups(pool, order)
  sitting = pool.everyone_who_is(:sitting)
  available = only_available(pool, members)
  rules = Rules {
    groups: List.filled_by(groups.size, at => Group { ..groups[at], size: available[at].size }),
    quotas: quotas_in_order(pool, order, seats, sitting),
    seats: seats - sitting.size,
  }

  Roster { pool, seats, sitting, members, available, rules, attribute_order: proof_only(order) }
}

// Step 1 of README.md's numbering. The heaviest attribute comes first, and the sort is stable, so a
// tie goes to the one that the quotas file names first.
fn attributes_by_weight(pool: Pool, seats: Size) -> List<Size> {
  claim has_each_attribute(result, pool)

  weights = pool.attributes.map(attribute => published_weight(attribute.categories, seats))
  var order = List.filled_by(pool.attributes.size, at => Size(at))
  order.sort_with((a, b) => weights[a].compare(weights[b]) > 0)
  order
}

// Past draws depend on this exact formula. It takes no account of sitting members, so that every
// draw of a record has the same order.
fn published_weight(categories: [Category], seats: Size) -> Nat {
  var weight = Nat.from_u64(1)
  for category in categories {
    limit = if category.max is some(most) and most < seats { most } else { category.min }
    weight = weight.mul(Nat.from_u64(u64(limit + 1)))
  }

  weight
}

// Step 2 of README.md's numbering. Returns the groups, and the members of each.
fn form_groups(pool: Pool, order: [Size]) -> (List<Group>, List<List<Size>>) {
  claim is_partition(result.1, pool.volunteers.size)
  claim describe(result.0, result.1, pool, order)

  keys = List.filled_by(pool.volunteers.size, at => categories_in_order(pool, order, at))
  by_categories = positions_by_key(keys)
  sorted = by_categories.keys().sorted()
  members = sorted.map(categories => by_categories[categories])
  groups = sorted.map(categories => Group { size: by_categories[categories].size, categories })
  prove sorted.all_distinct(key => key)
  prove every key in keys { sorted.has(key) }
  prove every at, key in sorted { are_positions(members[at], keys, key) }
  prove every volunteer: Size {
    times_listed(members, volunteer) == Int(volunteer < keys.size)
  } by {
    listed_under_own_key(members, sorted, keys, volunteer)
  }

  prove every at, key in sorted {
    every member in members[at] { member < keys.size and keys[member] == key }
  }

  (groups, members)
}

fn only_available(pool: Pool, members: [List<Size>]) -> List<List<Size>> {
  proved require is_partition(members, pool.volunteers.size)
  claim are_available(result, members, pool) and divides_available(result, pool)

  available = members.map(group => group.filter(at => pool.volunteers[at].standing == :available))
  prove every volunteer: Size {
    times_listed(available, volunteer) == Int(pool.has_standing(volunteer, :available))
  } by {
    listed_if_available(available, members, pool, volunteer)
  }

  available
}

proof fn listed_if_available(
  available: [List<Size>],
  members: [List<Size>],
  pool: Pool,
  volunteer: Size,
) {
  require are_available(available, members, pool)
  claim times_listed(available, volunteer)
    == if pool.has_standing(volunteer, :available) { times_listed(members, volunteer) } else { 0 }

  if members.size > 0 {
    listed_if_available(available[1..], members[1..], pool, volunteer)
  }
}

fn categories_in_order(pool: Pool, order: [Size], volunteer: Size) -> List<Size> {
  claim are_categories(result, pool, order, volunteer)

  order.map(attribute => pool.volunteers[volunteer].categories[attribute])
}

fn positions_by_key(keys: [List<Size>]) -> Map<List<Size>, List<Size>> {
  claim every key in keys { result.has(key) }
  claim every key, positions in result { are_positions(positions, keys, key) }

  var by_key = Map<List<Size>, List<Size>>()
  for at, key in keys {
    invariant every done in keys[..at] { by_key.has(done) }
    invariant every done, positions in by_key { are_positions(positions, keys[..at], done) }

    by_key.get_or_insert(key, []).push(at)
  }

  by_key
}

spec fn are_positions(positions: [Size], keys: [List<Size>], key: [Size]) -> Bool {
  every at: Size {
    positions.count_of(at) == Int(at < keys.size and keys[at] == key)
  }
}

proof fn listed_under_own_key(
  members: [List<Size>],
  sorted: [List<Size>],
  keys: [List<Size>],
  volunteer: Size,
) {
  require members.size == sorted.size, sorted.all_distinct(key => key)
  require every at, key in sorted { are_positions(members[at], keys, key) }
  claim times_listed(members, volunteer)
    == Int(volunteer < keys.size and sorted.has(keys[volunteer]))

  if sorted.size > 0 {
    listed_under_own_key(members[1..], sorted[1..], keys, volunteer)
  }
}

// Returns the quotas on the seats that `sitting` leave vacant. Each quota's attribute is its
// position in `order`.
fn quotas_in_order(pool: Pool, order: [Size], seats: Size, sitting: [Size]) -> List<Quota> {
  claim are_quotas(result, pool, order, seats, sitting)

  var quotas = List<Quota>()
  for attribute, listed_at in order {
    for category, limits in pool.attributes[listed_at].categories {
      held = audit.seats_held(pool, sitting, listed_at, category)
      (fewest, most) = (max(limits.min - held, 0), (limits.max else seats) - held)
      quotas.push(Quota { attribute, category, min: fewest, max: most })
    }
  }

  quotas
}

// Returns the sitting members and those whom `committee` chooses, by their positions in the pool,
// in the pool's order.
pub fn Roster.seated(self, committee: Committee) -> List<Size> {
  claim result.is_sorted() and is_permutation(result, @sitting + picked(@available, committee))
  claim if fits(@available, committee) { @is_same(committee, result) }

  var seated = @sitting
  for group, chosen in committee {
    invariant group <= @available.size
    invariant seated + picked(@available[group..], committee[group..])
      == @sitting + picked(@available, committee)

    seated.append(chosen_members(@available[group], chosen))
  }

  seated.sort()
  proof if fits(@available, committee) {
    partition.picked_are_marked(@available, @pool, @sitting, committee, seated)
  }

  seated
}

fn chosen_members(group: [Size], chosen: [Bool]) -> List<Size> {
  require chosen.size == group.size
  claim result == picked_from(group, chosen)

  var found = List<Size>()
  for at, is_chosen in chosen {
    invariant found + picked_from(group[at..], chosen[at..]) == picked_from(group, chosen)

    if is_chosen { found.push(group[at]) }
  }

  found
}

pub fn Roster.committee_of(self, seated: [Size]) -> Committee {
  claim marks(@available, result, seated)

  chosen = Set.of(seated)
  @available.map(group => group.map(volunteer => chosen.has(volunteer)))
}

// The committee that has these members.
pub spec fn Roster.marking(self, seated: [Size]) -> Committee {
  claim marks(@available, result, seated)

  @available.map(group => group.map(volunteer => seated.has(volunteer)))
}

pub proof fn marks_one_committee(roster: Roster, committee: [List<Bool>], seated: [Size]) {
  require marks(roster.available, committee, seated)
  claim committee == roster.marking(seated)
}

// `seated` lists just the sitting members and those whom `committee` chooses, once each.
pub spec fn Roster.is_same(self, committee: [List<Bool>], seated: [Size]) -> Bool {
  marks(@available, committee, seated) and @pool.can_seat(seated)
}

// The rules allow just the committees that the files do, so no quota is tighter or looser.
pub proof fn allows_the_same(roster: Roster, committee: [List<Bool>], seated: [Size]) {
  require roster.is_same(committee, seated)
  claim roster.rules.allows(committee) == roster.pool.allows(roster.seats, seated)

  (pool, rules, members) = (roster.pool, roster.rules, roster.available)
  order = roster.attribute_order
  partition.marked_are_picked(members, pool, roster.sitting, committee, seated)
  fills_as_picked(rules.groups, members, pool, order, rules.seats, committee)
  prove every attribute: Size, category: Size {
    if attribute < order.size {
      pool.held(roster.sitting, order[attribute], category)
          + seats_held(attribute, category, rules.groups, committee)
        == pool.held(seated, order[attribute], category)
    }
  } by {
    held_as_picked(rules.groups, members, pool, order, attribute, category, committee)
  }

  if seated.size == roster.seats {
    quotas_mean_the_same(rules.quotas, pool, order, roster.seats, roster.sitting, seated)
  }
}

pub proof fn valid_committee_fits(roster: Roster, committee: [List<Bool>]) {
  require roster.rules.allows(committee)
  claim fits(roster.available, committee)

  fills_as_picked(
    roster.rules.groups, roster.available, roster.pool, roster.attribute_order, roster.rules.seats,
    committee,
  )
}

proof fn fills_as_picked(
  groups: [Group],
  members: [List<Size>],
  pool: Pool,
  order: [Size],
  seats: Int,
  committee: [List<Bool>],
) {
  require describe(groups, members, pool, order)
  claim fills(groups, seats, committee)
    == (fits(members, committee) and picked(members, committee).size == seats)

  if groups.size > 0 and committee.size > 0 {
    fills_as_picked(
      groups[1..],
      members[1..],
      pool,
      order,
      seats - size_of(committee[0]),
      committee[1..],
    )
  }
}

proof fn held_as_picked(
  groups: [Group],
  members: [List<Size>],
  pool: Pool,
  order: [Size],
  attribute: Size,
  category: Size,
  committee: [List<Bool>],
) {
  require describe(groups, members, pool, order), fits(members, committee), attribute < order.size
  claim seats_held(attribute, category, groups, committee)
    == pool.held(picked(members, committee), order[attribute], category)

  if groups.size > 0 {
    held_as_picked(groups[1..], members[1..], pool, order, attribute, category, committee[1..])
    first = picked_from(members[0], committee[0])
    prove every member in first {
      pool.category_of(member, order[attribute]) == groups[0].categories.get(attribute)
    }

    prove pool.held(first, order[attribute], category)
      == if groups[0].categories.get(attribute) == category { first.size } else { 0 }
  }
}

// A blank maximum became the number of seats, which no category can exceed.
proof fn quotas_mean_the_same(
  quotas: [Quota],
  pool: Pool,
  order: [Size],
  seats: Size,
  sitting: [Size],
  seated: [Size],
) {
  require every quota in quotas {
    quota.attribute < order.size and newly_held(pool, order, sitting, seated, quota) >= 0
  }

  require are_quotas(quotas, pool, order, seats, sitting),
    has_each_attribute(order, pool),
    seated.size == seats

  spec are_met = every quota in quotas {
    quota.attribute < order.size
      and quota.min <= newly_held(pool, order, sitting, seated, quota) <= quota.max
  }

  claim pool.is_met_by(seated) == are_met
}

// The seats of the quota's category, apart from those of the sitting members.
spec fn newly_held(
  pool: Pool,
  order: [Size],
  sitting: [Size],
  seated: [Size],
  quota: Quota,
) -> Int {
  attribute = order.get(quota.attribute) else return 0
  pool.held(seated, attribute, quota.category) - pool.held(sitting, attribute, quota.category)
}
