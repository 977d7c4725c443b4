import ./layout { Layout }
import ./model
import ./rules { Quota }

test "a volunteer's count is the number of valid committees that they're on" (seed: u64) {
  rules = model.random_rules(seed)
  layout = model.layouts(rules, seed)[each(0, 1)]
  committees = model.valid_committees(rules)
  for at, found in appearances(Lottery.new(rules, layout)) {
    for member in 0..rules.groups[at].size {
      expect found.to_u64() == u64(committees.count(committee => committee[at][member]))
    }
  }
}

// These committees are too many to list, and the largest counts are far beyond 128 bits.
test "a volunteer is on just the committees that are lost if they withdraw" {
  var rules = model.grid(each(2, 10, 200), 30)
  rules.quotas = [
    Quota { attribute: 0, category: 1, min: 4, max: 11 },
    Quota { attribute: 1, category: 0, min: 9, max: 12 },
    Quota { attribute: 2, category: 1, min: 13, max: 30 },
  ]
  layout = Layout.published(rules)
  lottery = Lottery.new(rules, layout)
  expect not lottery.total.is_zero()
  for at, found in appearances(lottery) {
    var without = copy rules
    without.groups[at].size -= 1
    expect found.add(Lottery.new(without, layout).total) == lottery.total
  }
}
