// Counts the valid committees that each volunteer is on.
//
// The members of a group are interchangeable, so one count serves them all. It's the sum, over the
// positions at that group's turn, of the ways to get there times the ways to finish with that
// member.
import big { Nat }
import parallel
import ./agreement
import ./arrivals { committees_through }
import ./count { Count, products }
import ./listing { committees_with }
import ./lottery { Lottery }
import ./plan { Plan }
import ./reordering
import ./rules { Group, Rules }
import ./shares
import ./tables { Sweep, Table, from_start }
import ./worth { Worth }

// For each group, the number of valid committees that any one of its members is on. A volunteer's
// chance is that number over the lottery's total.
pub fn appearances(lottery: Lottery) -> List<Nat> {
  claim are_appearances(result, lottery.rules)
  claim seats_shared(lottery.rules.groups, result) == lottery.rules.seats * lottery.total.value()

  rules = lottery.rules
  counts = reordering.put_back(count_appearances(lottery.plan), lottery.group_order)
  prove every group: Size, member: Size {
    if group < rules.groups.size and member < rules.groups[group].size {
      counts[group].value() == committees_with(rules, group, member)
    }
  } by {
    at = lottery.group_order.find(group) else 0
    agreement.on_member(lottery.plan, at, member)
    reordering.same_appearances(lottery.plan.rules, rules, lottery.group_order, at, member)
  }

  // This proves the sum, so the claims don't rely on the check below. That's a cheap second look.
  proof shares.chances_add_up(rules, counts)
  all_seats = Nat.from_u64(u64(rules.seats)).mul(lottery.total)
  if counts.size != rules.groups.size
      or sum_over_volunteers(rules.groups, counts).compare(all_seats) != 0 {
    panic("the chances add up to the number of seats")
  }

  counts
}

pub spec fn are_appearances(counts: [Nat], rules: Rules) -> Bool {
  counts.size == rules.groups.size and every at, group in rules.groups {
    every member in 0..group.size { counts[at].value() == committees_with(rules, at, member) }
  }
}

pub spec fn seats_shared(groups: [Group], counts: [Nat]) -> Int {
  if groups.size == 0 or counts.size == 0 { return 0 }
  groups[0].size * counts[0].value() + seats_shared(groups[1..], counts[1..])
}

fn sum_over_volunteers(groups: [Group], counts: [Nat]) -> Nat {
  claim result.value() == seats_shared(groups, counts)

  var sum = Nat.zero()
  for at, group in groups {
    invariant sum.value() + seats_shared(groups[at..], counts[at..]) == seats_shared(groups, counts)

    sum = sum.add(Nat.from_u64(u64(group.size)).mul(counts[at]))
  }

  sum
}

fn count_appearances(plan: Plan) -> List<Nat> {
  claim result.size == plan.rules.groups.size
  claim every group, found in result { found.value() == from_start(plan, group) }

  start = plan.start else return plan.rules.groups.map(_ => Nat.zero())
  var reached = arrivals.at_start(plan, start), sweep = Sweep.new(plan), counts = List<Nat>()
  for at in 0..plan.rules.groups.size {
    invariant every group in at..plan.rules.groups.size {
      committees_through(reached, plan, at, group) == from_start(plan, group)
    }

    sweep.move_to(plan, at + 1)
    counts.push(count_with_member(plan, at, reached, sweep.table()))
    reached = arrivals.after(plan, at, reached)
  }

  counts
}

fn count_with_member(plan: Plan, at: Size, reached: Table, later: Table) -> Nat {
  proved require at < plan.rules.groups.size and later.counts_endings(plan, at + 1, none)
  claim result.value() == committees_through(reached, plan, at, at)

  spec whole = Worth { plan, at, group: at, left: 0 }
  endings = tables.table_with_member(plan, at, later)
  var sum = Nat.zero()
  for seats, rows in reached.counts {
    invariant sum.value() == whole.of_table(reached.counts[..seats])

    parts =
      parallel.filled_by(rows.size, row => count_in_row(plan, at, seats, row, rows[row], endings))
    for row, part in parts {
      invariant sum.value()
        == whole.of_table(reached.counts[..seats]) + whole.of_block(rows[..row], seats)

      sum = sum.add(part)
    }
  }

  sum
}

fn count_in_row(
  plan: Plan,
  at: Size,
  seats: Size,
  row: Size,
  reached: [Count],
  endings: Table,
) -> Nat {
  proved require at < plan.rules.groups.size and endings.counts_endings(plan, at, at)
  claim result.value() == Worth { plan, at, group: at, left: 0 }.of_row(reached, seats, row)

  finishes = endings.counts[seats][row]
  sum = count.dot_product(reached, finishes)
  proof products_are_worth(plan, at, seats, row, reached, finishes)
  sum
}

proof fn products_are_worth(
  plan: Plan,
  at: Size,
  seats: Size,
  row: Size,
  reached: [Count],
  finishes: [Count],
) {
  require at < plan.rules.groups.size, reached.size <= finishes.size <= Size.max_items()
  require tables.row_counts_endings(finishes, plan, at, seats, row, at)
  claim products(reached, finishes)
    == Worth { plan, at, group: at, left: 0 }.of_row(reached, seats, row)

  if reached.size > 0 {
    products_are_worth(plan, at, seats, row, reached[..reached.size - 1], finishes)
  }
}
