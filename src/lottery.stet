// Counts the valid committees, and numbers them from 0.
//
// The claims here say that the valid committees and the numbers below the total pair off exactly.
// So the total is the number of valid committees, and a fair number gives a fair draw.
import big { Nat }
import ./agreement
import ./layout { Layout }
import ./listing { total_of }
import ./numbering { committee_number }
import ./plan { Plan }
import ./recount
import ./reordering { is_reordered }
import ./rules { Committee, Rules }
import ./tables { Sweep, from_start }

// The rules have the groups in the published order, and the plan has them in the order in which
// they're counted: its group `at` is the rules' group `group_order[at]`.
pub type Lottery {
  pub readonly rules: Rules,
  pub readonly group_order: List<Size>,
  pub readonly plan: Plan,
  pub readonly total: Nat,
  layout: Layout,
}
  claim @plan.is_faithful() and is_reordered(@plan.rules, @rules, @group_order)
  claim @total.value() == from_start(@plan, none)
  claim @total.value() == total_of(@rules)

pub spec fn Lottery.allows(self, committee: Committee) -> Bool { @rules.allows(committee) }

pub spec fn Lottery.number(self, committee: Committee) -> Int {
  committee_number(@rules, committee)
}

pub fn Lottery.new(rules: Rules, layout: Layout) -> Lottery {
  claim result.rules == rules

  group_order = layout.group_order(rules.groups.size)
  plan = Plan.new(rules.reordered(group_order), layout.in_rows)
  proof agreement.on_total(plan)
  proof reordering.same_total(plan.rules, rules, group_order)
  start = plan.start else return Lottery { rules, group_order, plan, total: Nat.zero(), layout }
  var sweep = Sweep.new(plan)
  sweep.move_to(plan, 0)
  Lottery { rules, group_order, plan, total: sweep.table().at(start).to_nat(), layout }
}

// A plan's tables only number the committees if it has the groups in the published order. In any
// other, that takes more counts.
fn Lottery.is_counted_out_of_order(self) -> Bool { @plan.rules != @rules }

pub fn Lottery.committee_at(self, number: Nat) -> Committee? {
  // Each number below the total gives a valid committee, and it's the one with that number.
  claim (result is not none) == (number.value() < @total.value())
  claim if result is some(committee) { @allows(committee) and @number(committee) == number.value() }

  if number.compare(@total) >= 0 { return none }
  if @is_counted_out_of_order() { return recount.committee_at(@rules, @layout, number) }
  start = @plan.start else panic("a lottery with committees has a start")
  var sweep = Sweep.new(@plan)
  numbering.ending_at(@plan, edit sweep, 0, start, proof_only(@rules), number)
}

pub fn Lottery.number_of(self, committee: Committee) -> Nat? {
  claim (result is not none) == @allows(committee)
  claim if result is some(number) { number.value() == @number(committee) }

  if @is_counted_out_of_order() { return recount.number_of(@rules, @layout, committee) }
  var sweep = Sweep.new(@plan)
  numbering.number_of_ending(@plan, edit sweep, 0, try @plan.start, proof_only(@rules), committee)
}

// No valid committee is out of the draw's reach.
pub proof fn every_committee_has_a_number(lottery: Lottery, committee: Committee) {
  require lottery.allows(committee)
  claim 0 <= lottery.number(committee) < lottery.total.value()

  numbering.number_is_in_range(lottery.rules, committee)
}

pub proof fn no_number_is_shared(lottery: Lottery, a: Committee, b: Committee) {
  require lottery.allows(a), lottery.allows(b), lottery.number(a) == lottery.number(b)
  claim a == b

  numbering.numbers_differ(lottery.rules, a, b)
}
