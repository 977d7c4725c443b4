// Counts the valid committees that each volunteer is on.
//
// The members of a group are interchangeable, so one count serves them all. It's the sum, over the
// positions at that group's turn, of the ways to get there times the ways to finish with that
// member.
import big { Nat }
import parallel
import ./arrivals
import ./count
import ./lottery { Lottery }
import ./plan { Plan }
import ./rules { Group }
import ./tables { Sweep, Table }

// For each group, the number of valid committees that any one of its members is on. A volunteer's
// chance is that number over the lottery's total.
pub fn appearances(lottery: Lottery) -> List<Nat> {
  claim result.size == lottery.plan.rules.groups.size
  claim seats_shared(lottery.plan.rules.groups, result)
    == lottery.plan.rules.seats * lottery.total.value()

  rules = lottery.plan.rules
  counts = count_appearances(lottery.plan)
  all_seats = Nat.from_u64(u64(rules.seats)).mul(lottery.total)
  if counts.size != rules.groups.size
      or sum_over_volunteers(rules.groups, counts).compare(all_seats) != 0 {
    panic("the chances add up to the number of seats")
  }

  counts
}

pub spec fn seats_shared(groups: [Group], counts: [Nat]) -> Int {
  if groups.size == 0 or counts.size == 0 { return 0 }
  groups[0].size * counts[0].value() + seats_shared(groups[1..], counts[1..])
}

fn sum_over_volunteers(groups: [Group], counts: [Nat]) -> Nat {
  claim result.value() == seats_shared(groups, counts)

  var sum = Nat.zero()
  for at, group in groups {
    invariant sum.value() + seats_shared(groups[at..], counts[at..]) == seats_shared(groups, counts)

    sum = sum.add(Nat.from_u64(u64(group.size)).mul(counts[at]))
  }

  sum
}

fn count_appearances(plan: Plan) -> List<Nat> {
  start = plan.start else return plan.rules.groups.map(_ => Nat.zero())
  var reached = arrivals.at_start(plan, start), sweep = Sweep.new(plan), counts = List<Nat>()
  for at in 0..plan.rules.groups.size {
    sweep.move_to(plan, at + 1)
    counts.push(dot_product(reached, tables.table_with_member(plan, at, sweep.table())))
    reached = arrivals.after(plan, at, reached)
  }

  counts
}

fn dot_product(a: Table, b: Table) -> Nat {
  var sum = Nat.zero()
  for seats, rows in a.counts {
    parts = parallel.filled_by(rows.size, row => count.dot_product(rows[row], b.counts[seats][row]))
    for part in parts { sum = sum.add(part) }
  }

  sum
}
