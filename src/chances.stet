// Counts the valid committees that each volunteer is on.
//
// The members of a group are interchangeable, so one count serves them all. It's the sum, over the
// positions at that group's turn, of the ways to get there times the ways to finish with that
// member.
import big { Nat }
import parallel
import ./count { Count }
import ./lottery { Lottery }
import ./plan { Plan }
import ./rules { Group }
import ./tables { Sweep, Table }

// For each group, the number of valid committees that any one of its members is on. A volunteer's
// chance is that number over the lottery's total.
pub fn appearances(lottery: Lottery) -> List<Nat> {
  claim result.size == lottery.plan.rules.groups.size
  claim seats_shared(lottery.plan.rules.groups, result)
    == lottery.plan.rules.seats * lottery.total.value()

  rules = lottery.plan.rules
  counts = count_appearances(lottery.plan)
  all_seats = Nat.from_u64(u64(rules.seats)).mul(lottery.total)
  if counts.size != rules.groups.size
      or sum_over_volunteers(rules.groups, counts).compare(all_seats) != 0 {
    panic("the chances add up to the number of seats")
  }

  counts
}

pub spec fn seats_shared(groups: [Group], counts: [Nat]) -> Int {
  if groups.size == 0 or counts.size == 0 { return 0 }
  groups[0].size * counts[0].value() + seats_shared(groups[1..], counts[1..])
}

fn sum_over_volunteers(groups: [Group], counts: [Nat]) -> Nat {
  claim result.value() == seats_shared(groups, counts)

  var sum = Nat.zero()
  for at, group in groups {
    invariant sum.value() + seats_shared(groups[at..], counts[at..]) == seats_shared(groups, counts)

    sum = sum.add(Nat.from_u64(u64(group.size)).mul(counts[at]))
  }

  sum
}

fn count_appearances(plan: Plan) -> List<Nat> {
  start = plan.start else return plan.rules.groups.map(_ => Nat.zero())
  var arrivals = Table {
    counts: List.filled_by(start.seats + 1, seats => no_arrivals(plan, 0, seats)),
  }

  arrivals.counts[start.seats][start.row][start.column] = :small(1)

  var sweep = Sweep.new(plan), counts = List<Nat>()
  for at in 0..plan.rules.groups.size {
    sweep.move_to(plan, at + 1)
    endings = tables.table_with_member(plan, at, sweep.table())
    counts.push(dot_product(arrivals, endings))
    arrivals = arrivals_after(plan, at, arrivals)
  }

  counts
}

fn no_arrivals(plan: Plan, at: Size, seats: Size) -> List<List<Count>> {
  width = plan.columns[at].nodes(seats).size
  plan.rows[at].nodes(seats).map(_ => List.filled(width, Count.small(0)))
}

// Given the ways to reach each position in layer `at`, returns those for the next layer.
fn arrivals_after(plan: Plan, at: Size, earlier: Table) -> Table {
  weights = tables.choices(plan, at)
  counts = parallel.filled_by(plan.rows[at + 1].by_seats.size, left => {
    var block = no_arrivals(plan, at + 1, left)
    for seats in left..earlier.counts.size {
      taken = seats - left
      columns = plan.columns[at].nodes(seats)
      for row_at, row in plan.rows[at].nodes(seats) {
        next_row = row.next(taken) else continue
        source = earlier.counts[seats][row_at]
        edit target = block[next_row]
        for column_at, column in columns {
          next = column.next(taken) else continue
          target[next].add_product(weights[taken], source[column_at])
        }
      }
    }

    block
  })

  Table { counts }
}

fn dot_product(a: Table, b: Table) -> Nat {
  var sum = Nat.zero()
  for seats, rows in a.counts {
    parts = parallel.filled_by(rows.size, row => count.dot_product(rows[row], b.counts[seats][row]))
    for part in parts { sum = sum.add(part) }
  }

  sum
}
