// Small random lotteries, and a model that finds their committees by trying every subset.
import random
import ./layout { Layout }
import ./rules { Committee, Group, Quota, Rules }

// Up to 11 volunteers and 4 attributes. The quotas are set around one random committee, so that
// they bind but can usually be met. Now and then one is set blindly, and the quotas are out of
// order.
pub fn random_rules(seed: u64) -> Rules {
  var rng = random.new(seed), groups = List<Group>(), held = List<Int>(), quotas = List<Quota>()
  attributes = rng.below(5)
  for _ in 0..rng.below(9) {
    size = min(1 + rng.below(3), 11 - groups.sum(group => group.size))
    groups.push(Group { size, categories: List.filled_by(attributes, _ => Size(rng.below(3))) })
    held.push(rng.below(size + 1))
  }

  for attribute in 0..attributes {
    for category in 0..3 {
      var target = 0
      for at, group in groups {
        if group.categories[attribute] == category { target += held[at] }
      }

      if rng.below(30) == 0 { target = rng.below(4) }
      fewest = max(target - rng.below(3), 0)
      quotas.push(Quota { attribute, category, min: fewest, max: target + rng.below(3) })
    }
  }

  if rng.below(4) == 0 { rng.shuffle(edit quotas) }
  Rules { groups, quotas, seats: held.sum() }
}

// The published layout, and one that has the groups in any order and the attributes in either
// diagram.
pub fn layouts(rules: Rules, seed: u64 = 1) -> List<Layout> {
  var rng = random.new(seed), ranks = List.filled_by(rules.groups.size, at => Size(at))
  rng.shuffle(edit ranks)
  in_rows = List.filled_by(rng.below(4), _ => Size(rng.below(4)))
  [Layout.published(rules), Layout { ranks, in_rows }]
}

pub fn is_valid(rules: Rules, committee: Committee) -> Bool {
  var members = List<Group>()
  for at, chosen in committee {
    for is_chosen in chosen {
      if is_chosen { members.push(rules.groups[at]) }
    }
  }

  members.size == rules.seats and rules.quotas.all(quota => {
    held = members.count(member => member.categories[quota.attribute] == quota.category)
    quota.min <= held <= quota.max
  })
}

pub fn every_subset(rules: Rules) -> List<Committee> {
  List.filled_by(1 << rules.groups.sum(group => group.size), bits => {
    var rest = bits
    rules.groups.map(group => List.filled_by(group.size, _ => {
      is_chosen = rest % 2 == 1
      rest /= 2
      is_chosen
    }))
  })
}

pub fn valid_committees(rules: Rules) -> List<Committee> {
  every_subset(rules).filter(committee => is_valid(rules, committee))
}

// A group of this size for each of 3 regions, 3 specialties and 2 stages, with no quotas yet.
pub fn grid(size: Size, seats: Size) -> Rules {
  groups = List.filled_by(18, n => Group { size, categories: [n / 6, n / 2 % 3, n % 2] })
  Rules { groups, quotas: [], seats }
}
