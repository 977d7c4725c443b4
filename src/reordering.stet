// Proves that the groups may be counted in any order.
import big { Nat }
import ./listing { committees_with, is_on, total_of, valid_committees }
import ./rules { Committee, Group, Rules, fills, seats_held }
import ./subsets { size_of }

// `order` has each position below `size` once.
pub spec fn is_order(order: [Size], size: Int) -> Bool {
  order.size == size and every at: Size { order.count_of(at) == Int(at < size) }
}

// `other` is the same rules, with the groups in this order.
pub spec fn is_reordered(other: Rules, rules: Rules, order: [Size]) -> Bool {
  is_order(order, rules.groups.size)
    and other.quotas == rules.quotas
    and other.seats == rules.seats
    and is_arranged(other.groups, rules.groups, order)
}

// Given a count for each group in this order, returns them in the groups' own order.
pub fn put_back(counts: [Nat], order: [Size]) -> List<Nat> {
  proved require is_order(order, counts.size)
  claim result.size == counts.size and every at, from in order { result[from] == counts[at] }

  var by_group = List.filled(counts.size, Nat.zero())
  for at, from in order { by_group[from] = counts[at] }
  by_group
}

spec fn is_arranged<T: Exact>(arranged: [T], items: [T], order: [Size]) -> Bool {
  arranged.size == order.size
    and items.size == order.size
    and every at, from in order { from < items.size and arranged[at] == items[from] }
}

spec fn arranged(committee: [List<Bool>], order: [Size]) -> [List<Bool>] {
  order.map(from => committee.get(from) else [])
}

spec fn restored(committee: [List<Bool>], order: [Size]) -> [List<Bool>] {
  range_list(0, order.size)
    .map(from => committee.get(order.find_where(each => each == from) else 0) else [])
}

pub proof fn same_total(other: Rules, rules: Rules, order: [Size]) {
  require is_reordered(other, rules, order)
  claim total_of(other) == total_of(rules)

  same_committees(other, rules, order)
}

pub proof fn same_appearances(other: Rules, rules: Rules, order: [Size], at: Size, member: Int) {
  require is_reordered(other, rules, order), at < order.size
  claim committees_with(other, at, member) == committees_with(rules, order[at], member)

  same_committees(other, rules, order)
  listed = valid_committees(rules)
  prove every each in listed {
    is_on(arranged(each, order), at, member) == is_on(each, order[at], member)
  }
}

proof fn same_committees(other: Rules, rules: Rules, order: [Size]) {
  require is_reordered(other, rules, order)

  spec moved = valid_committees(rules).map(each => arranged(each, order))
  claim is_permutation(valid_committees(other), moved)

  prove every committee: Committee {
    valid_committees(other).count_of(committee) == moved.count_of(committee)
  } by {
    listed_alike(other, rules, order, committee)
  }
}

proof fn listed_alike(other: Rules, rules: Rules, order: [Size], committee: Committee) {
  require is_reordered(other, rules, order)
  claim valid_committees(other).count_of(committee)
    == valid_committees(rules).count(each => arranged(each, order) == committee)

  listing.each_is_listed_once(other, committee)
  if committee.size == order.size {
    original = restored(committee, order)
    restoring_undoes_arranging(committee, order)
    allows_the_same(other, rules, order, committee, original)
    listing.each_is_listed_once(rules, original)
    prove every each in valid_committees(rules) {
      (arranged(each, order) == committee) == (each == original)
    } by {
      if arranged(each, order) == committee { one_original(committee, order, each, original) }
    }
  }
}

proof fn restoring_undoes_arranging(committee: [List<Bool>], order: [Size]) {
  require is_order(order, committee.size)
  claim is_arranged(committee, restored(committee, order), order)

  prove order.all_distinct(from => from)
}

proof fn one_original(committee: [List<Bool>], order: [Size], a: [List<Bool>], b: [List<Bool>]) {
  require is_order(order, committee.size),
    is_arranged(committee, a, order),
    is_arranged(committee, b, order)
  claim a == b
}

proof fn allows_the_same(
  other: Rules,
  rules: Rules,
  order: [Size],
  committee: [List<Bool>],
  original: [List<Bool>],
) {
  require is_reordered(other, rules, order), is_arranged(committee, original, order)
  claim other.allows(committee) == rules.allows(original)

  fills_as_sum(other.groups, other.seats, committee)
  fills_as_sum(rules.groups, rules.seats, original)
  prove every at in 0..order.size { order.has(at) }
  same_sum(order, at => seats_of(committee, at), at => seats_of(original, at))
  prove committee.sum(chosen => size_of(chosen))
    == range_list(0, order.size).sum(at => seats_of(committee, at))
  prove original.sum(chosen => size_of(chosen))
    == range_list(0, order.size).sum(at => seats_of(original, at))
  prove every a: Size, c: Size {
    seats_held(a, c, other.groups, committee) == seats_held(a, c, rules.groups, original)
  } by {
    // Both are sums over the groups, and have the same terms in different orders.
    held_as_sum(a, c, other.groups, committee)
    held_as_sum(a, c, rules.groups, original)
    same_sum(
      order,
      at => held_by(a, c, other.groups, committee, at),
      at => held_by(a, c, rules.groups, original, at),
    )
  }
}

spec fn seats_of(committee: [List<Bool>], at: Int) -> Int {
  if 0 <= at < committee.size { size_of(committee[at]) } else { 0 }
}

spec fn held_by(
  attribute: Int,
  category: Int,
  groups: [Group],
  committee: [List<Bool>],
  at: Int,
) -> Int {
  is_covered = 0 <= at < groups.size and groups[at].categories.get(attribute) == category
  if is_covered { seats_of(committee, at) } else { 0 }
}

proof fn same_sum(order: [Size], moved: fn(Int) -> Int, original: fn(Int) -> Int) {
  require is_order(order, order.size), every at, from in order { moved(at) == original(from) }
  claim range_list(0, order.size).sum(moved) == range_list(0, order.size).sum(original)

  (listed, rising) = (order.map(from => Int(from)), range_list(0, order.size))
  prove every at: Int { listed.count_of(at) == rising.count_of(at) } by {
    prove rising.count_of(at) == Int(0 <= at < order.size)
    if Size.of(at) is some(from) { prove listed.count_of(at) == order.count_of(from) }
  }

  prove is_permutation(listed, rising)
  permutation_sum(listed, rising, original)
}

proof fn fills_as_sum(groups: [Group], seats: Int, committee: [List<Bool>]) {
  require committee.size == groups.size
  claim fills(groups, seats, committee)
    == ((every at, group in groups { committee[at].size == group.size })
      and committee.sum(chosen => size_of(chosen)) == seats)

  if groups.size > 0 {
    fills_as_sum(groups[1..], seats - size_of(committee[0]), committee[1..])
  }
}

proof fn held_as_sum(attribute: Int, category: Int, groups: [Group], committee: [List<Bool>]) {
  require committee.size == groups.size
  claim seats_held(attribute, category, groups, committee)
    == range_list(0, groups.size).sum(at => held_by(attribute, category, groups, committee, at))

  if groups.size > 0 {
    held_as_sum(attribute, category, groups[1..], committee[1..])
  }
}
