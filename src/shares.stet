// Proves that exact chances add up to the number of seats.
//
// Counting each volunteer's committees, and counting each committee's members, both count every
// seat of every committee once.
import big { Nat }
import ./chances { are_appearances, seats_shared }
import ./listing { is_on, times_on, total_of, valid_committees }
import ./rules { Committee, Group, Rules, fills }
import ./subsets { size_of }

pub proof fn chances_add_up(rules: Rules, counts: [Nat]) {
  require are_appearances(counts, rules)
  claim seats_shared(rules.groups, counts) == rules.seats * total_of(rules)

  later_groups_share(valid_committees(rules), rules.groups, counts, 0)
  all_seats_are_filled(valid_committees(rules), rules.groups, rules.seats)
}

// The seats of the groups from `at` on.
spec fn seats_from(committee: [List<Bool>], groups: [Group], at: Int) -> Int {
  decreases groups.size - at

  if not (0 <= at < groups.size) { return 0 }
  seats_of_first(committee, at, groups[at].size) + seats_from(committee, groups, at + 1)
}

// The seats of the group's first few members.
spec fn seats_of_first(committee: [List<Bool>], group: Int, members: Int) -> Int {
  if members <= 0 { return 0 }
  seats_of_first(committee, group, members - 1) + Int(is_on(committee, group, members - 1))
}

proof fn later_groups_share(committees: [Committee], groups: [Group], counts: [Nat], at: Int) {
  require counts.size == groups.size, 0 <= at <= groups.size
  require every group in 0..groups.size {
    every member in 0..groups[group].size {
      counts[group].value() == times_on(committees, group, member)
    }
  }

  decreases groups.size - at
  claim seats_shared(groups[at..], counts[at..])
    == committees.sum(each => seats_from(each, groups, at))

  if at < groups.size {
    later_groups_share(committees, groups, counts, at + 1)
    members_share(committees, at, groups[at].size, counts[at].value())
  }
}

proof fn members_share(committees: [Committee], group: Int, members: Int, count: Int) {
  require members >= 0, every member in 0..members { times_on(committees, group, member) == count }
  claim committees.sum(each => seats_of_first(each, group, members)) == members * count

  if members > 0 { members_share(committees, group, members - 1, count) }
}

proof fn all_seats_are_filled(committees: [Committee], groups: [Group], seats: Int) {
  require every committee in committees { fills(groups, seats, committee) }
  claim committees.sum(each => seats_from(each, groups, 0)) == seats * committees.size

  if committees.size > 0 {
    seats_are_filled(committees[0], groups, 0, seats)
    all_seats_are_filled(committees[1..], groups, seats)
  }
}

proof fn seats_are_filled(committee: [List<Bool>], groups: [Group], at: Int, seats: Int) {
  require committee.size == groups.size, 0 <= at <= groups.size
  require fills(groups[at..], seats, committee[at..])
  decreases groups.size - at
  claim seats_from(committee, groups, at) == seats

  if at < groups.size {
    seats_are_filled(committee, groups, at + 1, seats - size_of(committee[at]))
  }
}
