// Numbers the valid committees.
//
// They're in order of how many seats the first group takes, then of which of its members take them,
// and then likewise for the group after it. So a number depends only on the rules, and not on how
// the committees were counted. This order is fixed, as step 3 of README.md's numbering.
import big { Nat }
import ./blocks { blocks_are_in_order, stands_for, total_after, total_below }
import ./listing { total_of }
import ./plan { Plan, Position }
import ./rules { Committee, Rules }
import ./subsets { choice_number, choose, size_of }
import ./tables { Sweep, Table }

pub spec fn committee_number(rules: Rules, committee: [List<Bool>]) -> Int {
  decreases committee.size

  if committee.size == 0 or rules.groups.size == 0 or size_of(committee[0]) > rules.seats {
    return 0
  }

  first_number(rules, committee[0])
    + committee_number(rules.after(size_of(committee[0])), committee[1..])
}

// The lowest number of a committee that has these members of the first group.
pub spec fn first_number(rules: Rules, chosen: [Bool]) -> Int {
  total_below(rules, size_of(chosen)) + choice_number(chosen) * total_after(rules, size_of(chosen))
}

// For each number of seats that the first group could take, the ways to finish once it has.
pub spec fn are_finishes(finishes: [Nat], rules: Rules) -> Bool {
  rules.groups.size > 0
    and finishes.size == min(rules.groups[0].size, rules.seats) + 1
    and every taken, ways in finishes { ways.value() == total_after(rules, taken) }
}

// Returns the ending with this number, which covers the groups from `at` on.
pub fn ending_at(
  plan: Plan,
  edit sweep: Sweep,
  at: Size,
  position: Position,
  rest: ProofOnly<Rules>,
  number: Nat,
) -> Committee {
  proved require stands_for(plan, at, position, rest)
    and sweep.is_for(plan)
    and number.value() < total_of(rest)
  claim rest.allows(result) and committee_number(rest, result) == number.value()

  if at == plan.rules.groups.size { return [] }
  sweep.move_to(plan, at + 1)
  finishes = finishes_from(plan, sweep.table(), at, position, rest)
  turn = turn_at(rest, plan.rules.groups[at].size, finishes, number)
  proof blocks.plan_agrees(plan, at, position, rest, turn.taken)
  next = plan.next(at, position, turn.taken) else panic("a dead end has no endings")
  spec later = rest.after(turn.taken)
  ending = [turn.chosen] + ending_at(plan, edit sweep, at + 1, next, proof_only(later), turn.number)
  ending
}

// Returns the ending's number, or none if it doesn't finish a valid committee.
pub fn number_of_ending(
  plan: Plan,
  edit sweep: Sweep,
  at: Size,
  position: Position,
  rest: ProofOnly<Rules>,
  ending: [List<Bool>],
) -> Nat? {
  proved require stands_for(plan, at, position, rest) and sweep.is_for(plan)
  claim (result is not none) == plan.finishes(at, position, ending)
  claim if result is some(number) { number.value() == committee_number(rest, ending) }

  if at == plan.rules.groups.size {
    return if ending.is_empty() and position.seats == 0 { Nat.zero() } else { none }
  }

  chosen = try ending.first()
  if chosen.size != plan.rules.groups[at].size { return none }
  taken = chosen.count(is_chosen => is_chosen)
  next = try plan.next(at, position, taken)
  proof blocks.plan_agrees(plan, at, position, rest, taken)
  sweep.move_to(plan, at + 1)
  first = first_number_with(rest, finishes_from(plan, sweep.table(), at, position, rest), chosen)
  spec later = rest.after(taken)
  first.add(try number_of_ending(plan, edit sweep, at + 1, next, proof_only(later), ending[1..]))
}

fn finishes_from(
  plan: Plan,
  later: Table,
  at: Size,
  position: Position,
  rest: ProofOnly<Rules>,
) -> List<Nat> {
  proved require stands_for(plan, at, position, rest)
    and at < plan.rules.groups.size
    and later.counts_endings(plan, at + 1, none)
  claim are_finishes(result, rest)

  var finishes = List<Nat>()
  for taken in 0..min(plan.rules.groups[at].size, position.seats) + 1 {
    proof blocks.plan_agrees(plan, at, position, rest, taken)
    finishes.push(
      plan.next(at, position, taken).map(next => later.at(next).to_nat()) else Nat.zero()
    )
  }

  finishes
}

// The first group's members, and the number that settles the groups after it.
pub data Turn { chosen: List<Bool>, taken: Size, number: Nat }

// `size` is the first group's.
pub fn turn_at(rules: ProofOnly<Rules>, size: Size, finishes: [Nat], number: Nat) -> Turn {
  proved require are_finishes(finishes, rules)
    and size == rules.groups[0].size
    and number.value() < total_of(rules)
  claim result.chosen.size == size and size_of(result.chosen) == result.taken <= rules.seats
  claim result.number.value() < total_after(rules, result.taken)
  claim first_number(rules, result.chosen) + result.number.value() == number.value()

  var rest = number
  for taken, ways in finishes {
    invariant total_below(rules, taken) + rest.value() == number.value()

    if rest.checked_sub(choose(size, taken).mul(ways)) is some(beyond) {
      rest = beyond
      continue
    }

    division = rest.div_rem(ways) else panic("the number is in this block, so it isn't empty")
    chosen = subsets.choice_at(size, taken, division.quotient)
    return Turn { chosen, taken, number: division.remainder }
  }

  panic("the number is below the total")
}

pub fn first_number_with(rules: ProofOnly<Rules>, finishes: [Nat], chosen: [Bool]) -> Nat {
  proved require are_finishes(finishes, rules) and chosen.size == rules.groups[0].size
  claim result.value() == first_number(rules, chosen)

  taken = chosen.count(is_chosen => is_chosen)
  var number = Nat.zero()
  for fewer in 0..taken {
    invariant number.value() == total_below(rules, fewer)

    number = number.add(choose(chosen.size, fewer).mul(finishes[fewer]))
  }

  number.add(subsets.number_of(chosen).mul(finishes[taken]))
}

pub proof fn number_is_in_range(rules: Rules, committee: [List<Bool>]) {
  require rules.allows(committee)
  decreases committee.size
  claim 0 <= committee_number(rules, committee) < total_of(rules)

  if rules.groups.size > 0 {
    taken = size_of(committee[0])
    number_is_in_range(rules.after(taken), committee[1..])
    blocks_are_in_order(rules, taken + 1, min(rules.groups[0].size, rules.seats) + 1)
    blocks.blocks_add_up(rules)
  }
}

pub proof fn numbers_differ(rules: Rules, a: [List<Bool>], b: [List<Bool>]) {
  require rules.allows(a), rules.allows(b), committee_number(rules, a) == committee_number(rules, b)
  decreases a.size
  claim a == b

  if rules.groups.size > 0 {
    // Each is a choice from the first group, and then a valid committee of the others.
    blocks.first_group_decides(rules, a)
    blocks.first_group_decides(rules, b)

    (after_a, after_b) = (rules.after(size_of(a[0])), rules.after(size_of(b[0])))
    (rest_a, rest_b) = (committee_number(after_a, a[1..]), committee_number(after_b, b[1..]))

    // Each rest is below the ways to finish, so it can't spill into the next choice's numbers.
    number_is_in_range(after_a, a[1..])

    // The same holds for `b`.
    number_is_in_range(after_b, b[1..])

    // They're in the same block, so the group takes the same number of seats in both.
    prove size_of(a[0]) == size_of(b[0]) by {
      // Each number lies in the block for its own count of seats.
      stays_in_block(rules, a[0], rest_a)

      // The same holds for `b`.
      stays_in_block(rules, b[0], rest_b)

      // If `a` had fewer seats, its block would end before that of `b` starts.
      blocks_are_in_order(rules, size_of(a[0]) + 1, size_of(b[0]))

      // Or `b` may be the one with fewer seats.
      blocks_are_in_order(rules, size_of(b[0]) + 1, size_of(a[0]))
    }

    // Division then gives back both the choice of members and the rest of the number.
    finishes = total_after(rules, size_of(a[0]))
    within = choice_number(a[0]) * finishes + rest_a

    // A quotient and a remainder are unique, so these agree.
    big.division_is_unique(within, finishes, choice_number(a[0]), rest_a)
    big.division_is_unique(within, finishes, choice_number(b[0]), rest_b)
    subsets.numbers_differ(a[0], b[0])
    numbers_differ(after_a, a[1..], b[1..])
  }
}

proof fn stays_in_block(rules: Rules, chosen: [Bool], rest: Int) {
  spec taken = size_of(chosen)

  require rules.groups.size > 0, chosen.size == rules.groups[0].size
  require 0 <= rest < total_after(rules, taken)

  claim total_below(rules, taken)
    <= first_number(rules, chosen) + rest
    < total_below(rules, taken + 1)
}
