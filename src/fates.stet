// Finds the volunteers for whom the draw makes no difference.
import big { Nat }
import ./chances { are_appearances }
import ./listing { committees_with, is_on, total_of, valid_committees }
import ./partition { picked }
import ./pool { Pool }
import ./roster { Roster, allows_the_same, valid_committee_fits }

pub table Fate | wording: Str {
  shut_out     | "shut out by the quotas"
  guaranteed   | "guaranteed a seat"
}

// The volunteer is on no committee that the files allow, or is on all of them.
pub spec fn has_fate(pool: Pool, seats: Int, volunteer: Size, fate: Fate) -> Bool {
  every seated: List<Size> {
    if pool.allows(seats, seated) { seated.has(volunteer) == (fate == :guaranteed) }
  }
}

// Everyone who is available and has this fate, in the pool's order.
pub spec fn all_with_fate(roster: Roster, fate: Fate) -> [Size] {
  positions(roster.pool.volunteers.size).filter(
    volunteer => roster.pool.has_standing(volunteer, :available)
      and has_fate(roster.pool, roster.seats, volunteer, fate)
  )
}

spec fn positions(size: Size) -> [Size] {
  claim result.size == size and every at, position in result { position == at }

  if size == 0 { [] } else { positions(size - 1) + [size - 1] }
}

pub spec fn are_exact(roster: Roster, appearances: [Nat], total: Nat) -> Bool {
  are_appearances(appearances, roster.rules) and total.value() == total_of(roster.rules)
}

// `appearances` has a count for each group.
pub fn find(roster: Roster, appearances: [Nat], total: Nat, fate: Fate) -> List<Size> {
  proved require are_exact(roster, appearances, total)
  claim result == all_with_fate(roster, fate)

  count = if fate == :guaranteed { total } else { Nat.zero() }
  var affected = Set<Size>()
  for group, members in roster.available {
    invariant every volunteer: Size {
      affected.has(volunteer)
        == (partition.times_listed(roster.available[..group], volunteer) > 0
          and has_fate(roster.pool, roster.seats, volunteer, fate))
    }

    is_affected = appearances[group].compare(count) == 0
    prove every at, volunteer in members {
      has_fate(roster.pool, roster.seats, volunteer, fate) == is_affected
    } by {
      count_decides_fate(roster, group, at)
    }

    if is_affected { affected.extend(members) }
  }

  everyone = List.filled_by(roster.pool.volunteers.size, at => Size(at))
  prove everyone == positions(everyone.size)
  everyone.filter(volunteer => affected.has(volunteer))
}

// A count is 0 just when no valid committee has that volunteer, and the total just when all do.
pub proof fn count_decides_fate(roster: Roster, group: Size, member: Size) {
  require group < roster.available.size, member < roster.available[group].size

  spec volunteer = roster.available[group][member]
  spec count = committees_with(roster.rules, group, member)
  claim (count == 0) == has_fate(roster.pool, roster.seats, volunteer, :shut_out)
  claim (count == total_of(roster.rules))
    == has_fate(roster.pool, roster.seats, volunteer, :guaranteed)

  list_decides_fate(roster, group, member, :shut_out)

  // Likewise for a seat on every committee.
  list_decides_fate(roster, group, member, :guaranteed)
}

proof fn list_decides_fate(roster: Roster, group: Size, member: Size, fate: Fate) {
  require group < roster.available.size, member < roster.available[group].size

  spec volunteer = roster.available[group][member]
  spec is_settled = every committee in valid_committees(roster.rules) {
    is_on(committee, group, member) == (fate == :guaranteed)
  }

  claim has_fate(roster.pool, roster.seats, volunteer, fate) == is_settled

  if has_fate(roster.pool, roster.seats, volunteer, fate) {
    prove every committee in valid_committees(roster.rules) {
      is_on(committee, group, member) == (fate == :guaranteed)
    } by {
      seated = roster.sitting + picked(roster.available, committee)
      valid_committee_fits(roster, committee)
      partition.picked_are_marked(roster.available, roster.pool, roster.sitting, committee, seated)
      allows_the_same(roster, committee, seated)

      // The list is short enough for the `every` in `has_fate` to cover it.
      pigeonhole_in_range(seated, each => each, 0, roster.pool.volunteers.size)
    }
  } else if is_settled {
    prove every seated: List<Size> {
      if roster.pool.allows(roster.seats, seated) { seated.has(volunteer) == (fate == :guaranteed) }
    } by {
      committee = roster.marking(seated)
      allows_the_same(roster, committee, seated)
      listing.each_is_listed_once(roster.rules, committee)
    }
  }
}
