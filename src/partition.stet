// Facts about a division of the volunteers into groups, for the claims in roster.stet.
import ./pool { Pool }
import ./subsets { size_of }

// Each of this many volunteers is in exactly one group, just once, and nobody else is in any.
pub spec fn is_partition(members: [List<Size>], volunteers: Int) -> Bool {
  every volunteer: Size {
    times_listed(members, volunteer) == Int(volunteer < volunteers)
  }
}

// Likewise for just the volunteers who are available.
pub spec fn divides_available(members: [List<Size>], pool: Pool) -> Bool {
  every volunteer: Size {
    times_listed(members, volunteer) == Int(pool.has_standing(volunteer, :available))
  }
}

pub spec fn times_listed(members: [List<Size>], volunteer: Size) -> Int {
  members.sum(group => group.count_of(volunteer))
}

// The committee says of each member of each group whether they have a seat.
pub spec fn fits(members: [List<Size>], committee: [List<Bool>]) -> Bool {
  committee.size == members.size
    and every at, chosen in committee { chosen.size == members[at].size }
}

// The committee gives a seat to just these volunteers.
pub spec fn marks(members: [List<Size>], committee: [List<Bool>], seated: [Size]) -> Bool {
  committee.size == members.size
    and every at, chosen in committee { marks_group(members[at], chosen, seated) }
}

pub spec fn marks_group(group: [Size], chosen: [Bool], seated: [Size]) -> Bool {
  chosen.size == group.size and every at, member in group { chosen[at] == seated.has(member) }
}

// The committee's members, group by group.
pub spec fn picked(members: [List<Size>], committee: [List<Bool>]) -> [Size] {
  if members.size == 0 or committee.size == 0 { return [] }
  picked_from(members[0], committee[0]) + picked(members[1..], committee[1..])
}

pub spec fn picked_from(group: [Size], chosen: [Bool]) -> [Size] {
  claim if chosen.size == group.size { result.size == size_of(chosen) }
  claim every member in result { group.has(member) }

  if group.size == 0 or chosen.size == 0 { return [] }
  rest = picked_from(group[1..], chosen[1..])
  if chosen[0] { [group[0]] + rest } else { rest }
}

// Listing a committee's members loses nothing, and names nobody twice.
pub proof fn picked_are_marked(
  members: [List<Size>],
  pool: Pool,
  sitting: [Size],
  committee: [List<Bool>],
  seated: [Size],
) {
  require divides_available(members, pool), pool.lists_all(sitting, :sitting)
  require fits(members, committee), is_permutation(seated, sitting + picked(members, committee))
  claim marks(members, committee, seated)
  claim pool.can_seat(seated)

  prove every member: Size {
    seated.count_of(member)
      == sitting.count_of(member) + picked(members, committee).count_of(member)
  }

  prove every member: Size {
    seated.count_of(member)
      <= Int(member < pool.volunteers.size and not pool.has_standing(member, :withdrawn))
  } by {
    times_picked(members, committee, member)
  }

  prove every group, chosen in committee { marks_group(members[group], chosen, seated) } by {
    prove every at, member in members[group] { chosen[at] == seated.has(member) } by {
      picked_if_chosen(members, committee, group, at)
    }
  }
}

proof fn picked_if_chosen(members: [List<Size>], committee: [List<Bool>], group: Int, at: Int) {
  require fits(members, committee), 0 <= group < members.size, 0 <= at < members[group].size

  spec member = members[group][at]
  spec times = picked(members, committee).count_of(member)
  claim if committee[group][at] { times > 0 } else { times < times_listed(members, member) }

  times_picked_from(members[0], committee[0], member)
  times_picked(members[1..], committee[1..], member)
  if group > 0 {
    picked_if_chosen(members[1..], committee[1..], group - 1, at)
  }
}

proof fn times_picked(members: [List<Size>], committee: [List<Bool>], member: Size) {
  claim picked(members, committee).count_of(member) <= times_listed(members, member)

  if members.size > 0 and committee.size > 0 {
    times_picked_from(members[0], committee[0], member)
    times_picked(members[1..], committee[1..], member)
  }
}

proof fn times_picked_from(group: [Size], chosen: [Bool], member: Size) {
  spec times = picked_from(group, chosen).count_of(member)
  claim times <= group.count_of(member)
  claim every at in 0..min(group.size, chosen.size) {
    if group[at] == member {
      if chosen[at] { times > 0 } else { times < group.count_of(member) }
    }
  }

  if group.size > 0 and chosen.size > 0 { times_picked_from(group[1..], chosen[1..], member) }
}

// The committee that marks some volunteers picks just those of them who aren't sitting.
pub proof fn marked_are_picked(
  members: [List<Size>],
  pool: Pool,
  sitting: [Size],
  committee: [List<Bool>],
  seated: [Size],
) {
  require divides_available(members, pool), pool.lists_all(sitting, :sitting)
  require marks(members, committee, seated), pool.can_seat(seated)
  claim is_permutation(sitting + picked(members, committee), seated)

  prove every member: Size {
    (sitting + picked(members, committee)).count_of(member) == seated.count_of(member)
  } by {
    times_marked(members, committee, seated, member)
  }
}

proof fn times_marked(
  members: [List<Size>],
  committee: [List<Bool>],
  seated: [Size],
  member: Size,
) {
  require marks(members, committee, seated)
  claim picked(members, committee).count_of(member)
    == if seated.has(member) { times_listed(members, member) } else { 0 }

  if members.size > 0 {
    times_marked_in(members[0], committee[0], seated, member)
    times_marked(members[1..], committee[1..], seated, member)
  }
}

proof fn times_marked_in(group: [Size], chosen: [Bool], seated: [Size], member: Size) {
  require marks_group(group, chosen, seated)
  claim picked_from(group, chosen).count_of(member)
    == if seated.has(member) { group.count_of(member) } else { 0 }

  if group.size > 0 { times_marked_in(group[1..], chosen[1..], seated, member) }
}
