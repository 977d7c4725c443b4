import ./model
import ./rules { Quota }
import ./subsets { choose }

test "the total is the number of subsets that meet the quotas" (seed: u64) {
  rules = model.random_rules(seed)
  expect Lottery.new(rules).total.to_u64() == u64(model.valid_committees(rules).size)
}

test "a total far beyond 128 bits is exact" {
  var rules = model.grid(1000, 30)
  expect Lottery.new(rules).total == choose(18_000, 30)

  rules.quotas = [
    Quota { attribute: 2, category: 0, min: 12, max: 12 },
    Quota { attribute: 1, category: 2, min: 0, max: 0 },
  ]
  expect Lottery.new(rules).total == choose(6000, 12).mul(choose(6000, 18))
}
