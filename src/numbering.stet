// Numbers the ways to finish a committee from a position.
//
// They're in order of how many seats the next group takes, then of which of its members take them,
// and then likewise for the group after it.
import big { Nat }
import ./plan { Plan, Position }
import ./rules { Committee }
import ./subsets { choose }
import ./tables { Sweep, Table }

// Returns the ending with this number, which covers the groups from `at` on.
pub fn ending_at(
  plan: Plan,
  edit sweep: Sweep,
  at: Size,
  position: Position,
  number: Nat,
) -> Committee {
  if at == plan.groups.size { return [] }
  sweep.move_to(plan, at + 1)
  turn = turn_at(plan, sweep.table(), at, position, number)
  [turn.chosen] + ending_at(plan, edit sweep, at + 1, turn.next, turn.rest)
}

// Returns the ending's number, or none if it doesn't finish a valid committee.
pub fn number_of_ending(
  plan: Plan,
  edit sweep: Sweep,
  at: Size,
  position: Position,
  ending: [List<Bool>],
) -> Nat? {
  if at == plan.groups.size {
    return if ending.is_empty() and position.seats == 0 { Nat.zero() } else { none }
  }

  chosen = try ending.first()
  if chosen.size != plan.groups[at].size { return none }
  next = try plan.next(at, position, chosen.count(is_chosen => is_chosen))
  sweep.move_to(plan, at + 1)
  first = first_number_with(plan, sweep.table(), at, position, chosen)
  first.add(try number_of_ending(plan, edit sweep, at + 1, next, ending[1..]))
}

// One group's members, and the position and number that settle the groups after it.
data Turn { chosen: List<Bool>, next: Position, rest: Nat }

fn turn_at(plan: Plan, later: Table, at: Size, position: Position, number: Nat) -> Turn {
  size = plan.groups[at].size
  var rest = number
  for taken in 0..position.seats + 1 {
    endings = endings_after(plan, later, at, position, taken)
    if rest.checked_sub(choose(size, taken).mul(endings)) is some(beyond) {
      rest = beyond
      continue
    }

    division = rest.div_rem(endings) else panic("the number is in this block, so it isn't empty")
    next = plan.next(at, position, taken) else panic("a dead end has no endings")
    chosen = subsets.choice_at(size, taken, division.quotient)
    return Turn { chosen, next, rest: division.remainder }
  }

  panic("the number is below the count of endings")
}

// The lowest number of an ending that starts with these members of group `at`.
fn first_number_with(
  plan: Plan,
  later: Table,
  at: Size,
  position: Position,
  chosen: [Bool],
) -> Nat {
  taken = chosen.count(is_chosen => is_chosen)
  var number = subsets.number_of(chosen).mul(endings_after(plan, later, at, position, taken))
  for fewer in 0..taken {
    endings = endings_after(plan, later, at, position, fewer)
    number = number.add(choose(plan.groups[at].size, fewer).mul(endings))
  }

  number
}

// The ways to finish once `taken` particular members of group `at` have seats.
fn endings_after(plan: Plan, later: Table, at: Size, position: Position, taken: Int) -> Nat {
  next = plan.next(at, position, taken) else return Nat.zero()
  later.at(next).to_nat()
}
