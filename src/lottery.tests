import ./model
import ./rules { Quota }
import ./subsets { choose }

test "the total is the number of subsets that meet the quotas" (seed: u64) {
  rules = model.random_rules(seed)
  layout = model.layouts(rules, seed)[each(0, 1)]
  expect Lottery.new(rules, layout).total.to_u64() == u64(model.valid_committees(rules).size)
}

test "a total far beyond 128 bits is exact" {
  var rules = model.grid(1000, 30)
  layout = model.layouts(rules)[each(0, 1)]
  expect Lottery.new(rules, layout).total == choose(18_000, 30)

  rules.quotas = [
    Quota { attribute: 2, category: 0, min: 12, max: 12 },
    Quota { attribute: 1, category: 2, min: 0, max: 0 },
  ]
  expect Lottery.new(rules, layout).total == choose(6000, 12).mul(choose(6000, 18))
}

// README.md's order: group by group, fewer seats first, and then earlier members first.
fn order_key(committee: Committee) -> List<Int> {
  var key = List<Int>()
  for chosen in committee {
    key.push(chosen.count(is_chosen => is_chosen))
    for at, is_chosen in chosen {
      if is_chosen { key.push(at) }
    }
  }

  key
}

test "the valid committees are numbered in the published order" (seed: u64) {
  rules = model.random_rules(seed)
  layout = model.layouts(rules, seed)[each(0, 1)]
  lottery = Lottery.new(rules, layout)
  committees = model.valid_committees(rules).sorted_by(order_key)
  for at in 0..committees.size by committees.size / 8 + 1 {
    number = Nat.from_u64(u64(at))
    expect lottery.committee_at(number) == committees[at]
    expect lottery.number_of(committees[at]) == number
  }

  expect lottery.committee_at(lottery.total) is none
}

test "only a valid committee has a number" (seed: u64) {
  rules = model.random_rules(seed)
  layout = model.layouts(rules, seed)[each(0, 1)]
  lottery = Lottery.new(rules, layout)
  all = model.every_subset(rules)
  for at in 0..all.size by all.size / 30 + 1 {
    expect (lottery.number_of(all[at]) is not none) == model.is_valid(rules, all[at])
  }
}

test "numbers far beyond 128 bits lead to a committee and back" {
  var rules = model.grid(100, 30)
  layout = model.layouts(rules)[each(0, 1)]
  rules.quotas = [Quota { attribute: 1, category: 0, min: 5, max: 8 }]
  lottery = Lottery.new(rules, layout)
  last = lottery.total.checked_sub(Nat.from_u64(1)) else panic("there are committees")
  expect last.bit_length() > 200
  for number in [Nat.zero(), last.shr(1), last.shr(100), last] {
    committee = lottery.committee_at(number) else panic("the number is in range")
    expect model.is_valid(rules, committee)
    expect lottery.number_of(committee) == number
  }
}
