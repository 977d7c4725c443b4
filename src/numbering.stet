// Numbers the ways to finish a committee from a position.
//
// They're in order of how many seats the next group takes, then of which of its members take them,
// and then likewise for the group after it.
import big { Nat }
import ./plan { Plan, Position }
import ./rules { Committee }
import ./subsets { binomial, choice_number, choose, size_of }
import ./tables { Sweep, Table, endings, endings_after, endings_below }

pub spec fn ending_number(plan: Plan, at: Int, position: Position, ending: [List<Bool>]) -> Int {
  if ending.size == 0 { return 0 }
  next = plan.step(at, position, size_of(ending[0])) else return 0
  first_number(plan, at, position, ending[0]) + ending_number(plan, at + 1, next, ending[1..])
}

// The lowest number of an ending that starts with these members of group `at`.
pub spec fn first_number(plan: Plan, at: Int, position: Position, chosen: [Bool]) -> Int {
  endings_below(plan, at, position, size_of(chosen), none)
    + choice_number(chosen) * endings_after(plan, at, position, size_of(chosen), none)
}

// Returns the ending with this number, which covers the groups from `at` on.
pub fn ending_at(
  plan: Plan,
  edit sweep: Sweep,
  at: Size,
  position: Position,
  number: Nat,
) -> Committee {
  proved require at <= plan.rules.groups.size
    and sweep.is_for(plan)
    and number.value() < endings(plan, at, position, none)
  claim plan.finishes(at, position, result)
  claim ending_number(plan, at, position, result) == number.value()

  if at == plan.rules.groups.size { return [] }
  sweep.move_to(plan, at + 1)
  turn = turn_at(plan, sweep.table(), at, position, number)
  [turn.chosen] + ending_at(plan, edit sweep, at + 1, turn.next, turn.rest)
}

// Returns the ending's number, or none if it doesn't finish a valid committee.
pub fn number_of_ending(
  plan: Plan,
  edit sweep: Sweep,
  at: Size,
  position: Position,
  ending: [List<Bool>],
) -> Nat? {
  proved require at <= plan.rules.groups.size and sweep.is_for(plan)
  claim (result is not none) == plan.finishes(at, position, ending)
  claim if result is some(number) { number.value() == ending_number(plan, at, position, ending) }

  if at == plan.rules.groups.size {
    return if ending.is_empty() and position.seats == 0 { Nat.zero() } else { none }
  }

  chosen = try ending.first()
  if chosen.size != plan.rules.groups[at].size { return none }
  next = try plan.next(at, position, chosen.count(is_chosen => is_chosen))
  sweep.move_to(plan, at + 1)
  first = first_number_with(plan, sweep.table(), at, position, chosen)
  first.add(try number_of_ending(plan, edit sweep, at + 1, next, ending[1..]))
}

// One group's members, and the position and number that settle the groups after it.
data Turn { chosen: List<Bool>, next: Position, rest: Nat }

fn turn_at(plan: Plan, later: Table, at: Size, position: Position, number: Nat) -> Turn {
  proved require later.counts_endings(plan, at + 1, none)
    and number.value() < endings(plan, at, position, none)
  claim result.chosen.size == plan.rules.groups[at].size
  claim plan.step(at, position, size_of(result.chosen)) == result.next
  claim result.rest.value() < endings(plan, at + 1, result.next, none)
  claim first_number(plan, at, position, result.chosen) + result.rest.value() == number.value()

  size = plan.rules.groups[at].size
  var rest = number
  for taken in 0..position.seats + 1 {
    invariant endings_below(plan, at, position, taken, none) + rest.value() == number.value()

    finishes = count_after(plan, later, at, position, taken)
    if rest.checked_sub(choose(size, taken).mul(finishes)) is some(beyond) {
      rest = beyond
      continue
    }

    division = rest.div_rem(finishes) else panic("the number is in this block, so it isn't empty")
    next = plan.next(at, position, taken) else panic("a dead end has no endings")
    chosen = subsets.choice_at(size, taken, division.quotient)
    return Turn { chosen, next, rest: division.remainder }
  }

  panic("the number is below the count of endings")
}

fn first_number_with(
  plan: Plan,
  later: Table,
  at: Size,
  position: Position,
  chosen: [Bool],
) -> Nat {
  proved require at < plan.rules.groups.size and later.counts_endings(plan, at + 1, none)
  claim result.value() == first_number(plan, at, position, chosen)

  taken = chosen.count(is_chosen => is_chosen)
  var number = Nat.zero()
  for fewer in 0..taken {
    invariant number.value() == endings_below(plan, at, position, fewer, none)

    finishes = count_after(plan, later, at, position, fewer)
    number = number.add(choose(plan.rules.groups[at].size, fewer).mul(finishes))
  }

  number.add(subsets.number_of(chosen).mul(count_after(plan, later, at, position, taken)))
}

fn count_after(plan: Plan, later: Table, at: Size, position: Position, taken: Int) -> Nat {
  proved require at < plan.rules.groups.size and later.counts_endings(plan, at + 1, none)
  claim result.value() == endings_after(plan, at, position, taken, none)

  next = plan.next(at, position, taken) else return Nat.zero()
  later.at(next).to_nat()
}

pub proof fn number_is_in_range(plan: Plan, at: Int, position: Position, ending: [List<Bool>]) {
  require plan.finishes(at, position, ending)
  decreases ending.size
  claim 0 <= ending_number(plan, at, position, ending) < endings(plan, at, position, none)

  if ending.size > 0 and plan.step(at, position, size_of(ending[0])) is some(next) {
    number_is_in_range(plan, at + 1, next, ending[1..])
    taken = size_of(ending[0])
    blocks_are_in_order(plan, at, position, taken + 1, position.seats + 1)
  }
}

pub proof fn numbers_differ(
  plan: Plan,
  at: Int,
  position: Position,
  a: [List<Bool>],
  b: [List<Bool>],
) {
  require plan.finishes(at, position, a), plan.finishes(at, position, b)
  require ending_number(plan, at, position, a) == ending_number(plan, at, position, b)
  decreases a.size
  claim a == b

  if a.size > 0
      and b.size > 0
      and plan.step(at, position, size_of(a[0])) is some(after_a)
      and plan.step(at, position, size_of(b[0])) is some(after_b) {
    rest_a = ending_number(plan, at + 1, after_a, a[1..])
    rest_b = ending_number(plan, at + 1, after_b, b[1..])

    // Each rest is below the count of endings, so it can't spill into the next choice's numbers.
    number_is_in_range(plan, at + 1, after_a, a[1..])

    // The same holds for `b`.
    number_is_in_range(plan, at + 1, after_b, b[1..])

    // They're in the same block, so the group takes the same number of seats in both.
    prove size_of(a[0]) == size_of(b[0]) by {
      // Each number lies in the block for its own count of seats.
      stays_in_block(plan, at, position, a[0], rest_a)
      stays_in_block(plan, at, position, b[0], rest_b)

      // If `a` had fewer seats, its block would end before that of `b` starts.
      blocks_are_in_order(plan, at, position, size_of(a[0]) + 1, size_of(b[0]))

      // Or `b` may be the one with fewer seats.
      blocks_are_in_order(plan, at, position, size_of(b[0]) + 1, size_of(a[0]))
    }

    // Division then gives back both the choice of members and the rest of the number.
    finishes = endings_after(plan, at, position, size_of(a[0]), none)
    within = choice_number(a[0]) * finishes + rest_a

    // A quotient and a remainder are unique, so these agree.
    big.division_is_unique(within, finishes, choice_number(a[0]), rest_a)
    big.division_is_unique(within, finishes, choice_number(b[0]), rest_b)
    subsets.numbers_differ(a[0], b[0])
    numbers_differ(plan, at + 1, after_a, a[1..], b[1..])
  }
}

proof fn stays_in_block(plan: Plan, at: Int, position: Position, chosen: [Bool], rest: Int) {
  spec taken = size_of(chosen)

  require 0 <= at < plan.rules.groups.size, chosen.size == plan.rules.groups[at].size
  require 0 <= rest < endings_after(plan, at, position, taken, none)

  claim endings_below(plan, at, position, taken, none)
    <= first_number(plan, at, position, chosen) + rest
    < endings_below(plan, at, position, taken + 1, none)
}

proof fn blocks_are_in_order(plan: Plan, at: Int, position: Position, low: Int, high: Int) {
  decreases high
  claim if low <= high {
    endings_below(plan, at, position, low, none) <= endings_below(plan, at, position, high, none)
  }

  if high > max(low, 0) { blocks_are_in_order(plan, at, position, low, high - 1) }
}
