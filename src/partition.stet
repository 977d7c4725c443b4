// Facts about a division of the volunteers into groups, for the claims in roster.stet.

// Each of this many volunteers is in exactly one group, just once, and nobody else is in any.
pub spec fn is_partition(members: [List<Size>], volunteers: Int) -> Bool {
  every volunteer: Size {
    times_listed(members, volunteer) == Int(volunteer < volunteers)
  }
}

pub spec fn times_listed(members: [List<Size>], volunteer: Size) -> Int {
  members.sum(group => group.count_of(volunteer))
}
