// Joins the roster to its lottery, and states the draw's rules in terms of the files.
import big { Nat }
import ./layout { Layout }
import ./lottery { Lottery }
import ./obstacle { CauseOrder }
import ./partition
import ./pool { Pool }
import ./refusals
import ./roster { Roster, allows_the_same, valid_committee_fits }

pub type Selection { pub readonly roster: Roster, pub readonly lottery: Lottery }
  claim @lottery.rules == @roster.rules

pub data NoCommittee { message: Text }

pub spec fn Selection.allows(self, seated: [Size]) -> Bool {
  @roster.pool.allows(@roster.seats, seated)
}

pub spec fn Selection.number(self, seated: [Size]) -> Int {
  @lottery.number(@roster.marking(seated))
}

// The one selection that a pool and its seats give, whether for a command or for a record's row.
pub spec fn selection_for(pool: Pool, seats: Size) -> Selection {
  roster = Roster.new(pool, seats)
  Selection.new(roster, Layout.choose(roster.rules))
}

// Counts the valid committees, and fails if there are none.
pub fn Selection.count(
  take pool: Pool,
  seats: Size,
  causes: CauseOrder,
  before_long_count: fn(),
) -> Selection {
  proved require pool.is_categorized()
  claim if succeeds {
    result.roster.pool == old pool
      and result.roster.seats == seats
      and result.lottery.total.value() > 0
  }

  claim if succeeds { identical(result, selection_for(old pool, seats)) }

  claim if fails { (old pool).allows_none(seats) }

  // A count may outlast the secretary or the memory, so it never comes before a plain refusal.
  claim before Selection.new(counted, _) {
    obstacle.find(counted.pool, seats, causes) returned none
  }

  if obstacle.find(pool, seats, causes) is some(cause) {
    fail NoCommittee { message: refusals.no_committee(pool, cause) }
  }

  roster = Roster.new(pool, seats)
  layout = Layout.choose(roster.rules)
  if layout.looks_long() { before_long_count() }

  selection = Selection.new(roster, layout)
  if selection.lottery.total.is_zero() {
    prove every seated: List<Size> { not selection.allows(seated) } by {
      if selection.allows(seated) { all_valid_members_have_a_number(selection, seated) }
    }

    fail NoCommittee { message: refusals.no_committee(selection.roster.pool, obstacle.conflict) }
  }

  selection
}

fn Selection.new(take roster: Roster, layout: Layout) -> Selection {
  claim identical(result.roster, old roster)

  Selection { lottery: Lottery.new(roster.rules, layout), roster }
}

pub fn Selection.members_at(self, number: Nat) -> List<Size>? {
  // Each number below the total gives members who meet the files' quotas, and have that number.
  claim (result is not none) == (number.value() < @lottery.total.value())
  claim if result is some(seated) { @allows(seated) and @number(seated) == number.value() }

  committee = try @lottery.committee_at(number)
  proof valid_committee_fits(@roster, committee)
  seated = @roster.seated(committee)
  proof allows_the_same(@roster, committee, seated)
  seated
}

pub fn Selection.number_of(self, seated: [Size]) -> Nat? {
  proved require @roster.pool.can_seat(seated)
  claim (result is not none) == @allows(seated)
  claim if result is some(number) { number.value() == @number(seated) }

  committee = @roster.committee_of(seated)
  proof allows_the_same(@roster, committee, seated)
  @lottery.number_of(committee)
}

// No volunteers who meet the files' quotas are out of the draw's reach.
pub proof fn all_valid_members_have_a_number(selection: Selection, seated: [Size]) {
  require selection.allows(seated)
  claim 0 <= selection.number(seated) < selection.lottery.total.value()

  committee = selection.roster.marking(seated)
  allows_the_same(selection.roster, committee, seated)
  lottery.every_committee_has_a_number(selection.lottery, committee)
}

// The number depends on who the members are, and on nothing else.
pub proof fn same_number_means_same_members(selection: Selection, a: [Size], b: [Size]) {
  require selection.allows(a), selection.allows(b)
  claim (selection.number(a) == selection.number(b)) == is_permutation(a, b)

  (available, everyone, sitting) =
    (selection.roster.available, selection.roster.pool, selection.roster.sitting)
  (of_a, of_b) = (selection.roster.marking(a), selection.roster.marking(b))
  if selection.number(a) == selection.number(b) {
    allows_the_same(selection.roster, of_a, a)
    allows_the_same(selection.roster, of_b, b)
    lottery.no_number_is_shared(selection.lottery, of_a, of_b)
    partition.marked_are_picked(available, everyone, sitting, of_a, a)

    // So `b` lists the same committee's members as `a` does.
    partition.marked_are_picked(available, everyone, sitting, of_b, b)
  } else if is_permutation(a, b) {
    roster.marks_one_committee(selection.roster, of_a, b)
  }
}

pub proof fn only_the_sitting_are_valid_when_full(selection: Selection, seated: [Size]) {
  spec roster = selection.roster

  require roster.sitting.size == roster.seats, selection.allows(seated)

  claim is_permutation(seated, roster.sitting)

  partition.marked_are_picked(
    roster.available,
    roster.pool,
    roster.sitting,
    roster.marking(seated),
    seated,
  )
}
