// Counts the valid committees.
import big { Nat }
import ./plan { Plan }
import ./rules { Rules }
import ./tables { Sweep }

pub type Lottery { pub readonly rules: Rules, pub readonly total: Nat, pub readonly plan: Plan }

pub fn Lottery.new(take rules: Rules) -> Lottery {
  plan = Plan.new(rules)
  start = plan.start else return Lottery { rules, total: Nat.zero(), plan }
  var sweep = Sweep.new(plan)
  sweep.move_to(plan, 0)
  Lottery { rules, total: sweep.table().at(start).to_nat(), plan }
}
