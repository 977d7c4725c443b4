// Counts the valid committees, and numbers them from 0.
import big { Nat }
import ./numbering
import ./plan { Plan }
import ./rules { Committee, Rules }
import ./tables { Sweep }

pub type Lottery { pub readonly rules: Rules, pub readonly total: Nat, pub readonly plan: Plan }

pub fn Lottery.new(take rules: Rules) -> Lottery {
  plan = Plan.new(rules)
  start = plan.start else return Lottery { rules, total: Nat.zero(), plan }
  var sweep = Sweep.new(plan)
  sweep.move_to(plan, 0)
  Lottery { rules, total: sweep.table().at(start).to_nat(), plan }
}

// Returns none if the number isn't below the total.
pub fn Lottery.committee_at(self, number: Nat) -> Committee? {
  if number.compare(@total) >= 0 { return none }
  start = @plan.start else panic("a lottery with committees has a start")
  var sweep = Sweep.new(@plan)
  numbering.ending_at(@plan, edit sweep, 0, start, number)
}

// Returns none if the committee isn't valid.
pub fn Lottery.number_of(self, committee: Committee) -> Nat? {
  var sweep = Sweep.new(@plan)
  numbering.number_of_ending(@plan, edit sweep, 0, try @plan.start, committee)
}
