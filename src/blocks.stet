// Divides the valid committees into blocks, by how many seats the first group takes. Only proofs
// use this.
import ./agreement
import ./listing { all_choices, candidates, total_of }
import ./plan { Plan, Position }
import ./rules { Committee, Rules }
import ./subsets { binomial, size_of }
import ./tables { endings_after }

// The valid committees in which `taken` particular members of the first group have seats.
pub spec fn total_after(rules: Rules, taken: Int) -> Int {
  claim result >= 0

  if rules.groups.size > 0 and 0 <= taken <= rules.seats { total_of(rules.after(taken)) } else { 0 }
}

// Those in which the first group takes fewer than `limit` seats.
pub spec fn total_below(rules: Rules, limit: Int) -> Int {
  claim result >= 0

  if limit <= 0 or rules.groups.size == 0 { return 0 }
  taken = limit - 1
  total_below(rules, taken) + binomial(rules.groups[0].size, taken) * total_after(rules, taken)
}

pub proof fn first_group_decides(rules: Rules, committee: [List<Bool>]) {
  require rules.groups.size > 0
  claim rules.allows(committee)
    == (committee.size > 0
      and committee[0].size == rules.groups[0].size
      and size_of(committee[0]) <= rules.seats
      and rules.after(size_of(committee[0])).allows(committee[1..]))
}

pub proof fn blocks_add_up(rules: Rules) {
  require rules.groups.size > 0

  claim total_of(rules) == total_below(rules, min(rules.groups[0].size, rules.seats) + 1)

  limit = min(rules.groups[0].size, rules.seats) + 1

  (firsts, rests) = (all_choices(rules.groups[0].size), candidates(rules.groups[1..]))
  prove every first in firsts {
    rests.count(rest => rules.allows([first] + rest)) == total_with(rules, limit, first)
  } by {
    prove every rest in rests {
      rules.allows([first] + rest)
        == (size_of(first) <= rules.seats and rules.after(size_of(first)).allows(rest))
    } by {
      first_group_decides(rules, [first] + rest)
    }
  }

  listing.count_joined(
    firsts,
    rests,
    each => rules.allows(each),
    first => total_with(rules, limit, first),
  )

  prove every taken in 0..limit {
    firsts.count(first => size_of(first) == taken) == binomial(rules.groups[0].size, taken)
  } by {
    listing.choices_of_size(rules.groups[0].size, taken)
  }

  listing.gathered_by_size(
    firsts,
    limit,
    _ => true,
    taken => total_after(rules, taken),
    taken => total_below(rules, taken),
  )
}

// The part of `total_below` in which the first group seats just these members.
spec fn total_with(rules: Rules, limit: Int, chosen: List<Bool>) -> Int {
  listing.value_below(chosen, limit, _ => true, taken => total_after(rules, taken))
}

pub proof fn blocks_are_in_order(rules: Rules, low: Int, high: Int) {
  decreases high
  claim if low <= high { total_below(rules, low) <= total_below(rules, high) }

  if high > max(low, 0) { blocks_are_in_order(rules, low, high - 1) }
}

// The paths from this position, at group `at`'s turn, are just the committees that `rest` allows.
pub spec fn stands_for(plan: Plan, at: Int, position: Position, rest: Rules) -> Bool {
  0 <= at <= plan.rules.groups.size
    and rest.groups == plan.rules.groups[at..]
    and rest.seats == position.seats
    and every ending: Committee { rest.allows(ending) == plan.finishes(at, position, ending) }
}

// The plan's counts are the sizes of the blocks.
pub proof fn plan_agrees(plan: Plan, at: Int, position: Position, rest: Rules, taken: Int) {
  require stands_for(plan, at, position, rest), rest.groups.size > 0
  require 0 <= taken <= min(rest.groups[0].size, rest.seats)
  claim endings_after(plan, at, position, taken, none) == total_after(rest, taken)
  claim if plan.step(at, position, taken) is some(next) {
    stands_for(plan, at + 1, next, rest.after(taken))
  }

  later = rest.after(taken)
  chosen = subsets.numbered_choice(rest.groups[0].size, taken, 0)
  subsets.numbering_round_trip(rest.groups[0].size, taken, 0)
  step = plan.step(at, position, taken)
  prove every ending: Committee {
    later.allows(ending) == (step is some(next) and plan.finishes(at + 1, next, ending))
  } by {
    if ending.size == later.groups.size {
      first_group_decides(rest, [chosen] + ending)
      prove rest.allows([chosen] + ending) == plan.finishes(at, position, [chosen] + ending)
    }
  }

  prove every each in candidates(later.groups) {
    later.allows(each) == (step is some(next) and plan.finishes(at + 1, next, each))
  }

  if step is some(next) { agreement.on_endings(plan, at + 1, next, none, 0) }
}
