// Guesses whether counting will be slow, so that the secretary hears of it before the wait.
//
// Exact counting takes work that grows exponentially with the number of categories. The tables are
// largest halfway through, where they need a count for each combination of the attributes' tallies.
import ./plan { tally_count }
import ./rules { Rules }

// Measured: around here, listing the chances starts to take a minute and gigabytes of memory.
const heavy_combinations = 80_000.0

pub fn is_heavy(rules: Rules) -> Bool { heaviness(rules) > 1.0 }

// The work, as a multiple of the most that gets no notice.
fn heaviness(rules: Rules) -> F64 {
  if rules.seats > rules.groups.sum(group => group.size) { return 0.0 }

  // Attribute 0 costs little, since its categories come in turn.
  var combinations = 1.0
  for attribute in Set.of(rules.quotas.map(quota => quota.attribute)) {
    if attribute != 0 { combinations *= tallies_halfway(rules, attribute) }
  }

  combinations / heavy_combinations
}

// The ways to share half of the seats among an attribute's categories, as far as they differ.
fn tallies_halfway(rules: Rules, attribute: Size) -> F64 {
  half = rules.seats / 2
  var ways = List.filled(half + 1, 0.0)
  ways[0] = 1.0
  for quota in rules.quotas {
    if quota.attribute != attribute { continue }
    for seats in reverse 0..half + 1 {
      for taken in 1..min(quota.max, seats) + 1 { ways[seats] += ways[seats - taken] }
    }
  }

  distinct = tally_count(rules.quotas, attribute, rules.seats).to_integer().to_float()
  min(ways[half], distinct else F64.infinity())
}
