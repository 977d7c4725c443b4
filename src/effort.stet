// Guesses whether counting will be slow, so that the secretary hears of it before the wait.
//
// Exact counting takes work that grows exponentially with the number of categories. At each group's
// turn, each diagram has a node for each combination of its attributes' tallies, and the table has
// a count for each pair of nodes.
import ./plan { row_attributes }
import ./remainder { Supply }
import ./rules { Rules }

// Measured: this many steps through the tables take about 20 seconds, and an edge of a diagram
// costs as much as 20 steps. The guess can be out by several times, so the limit is well short of
// minutes.
const heavy_steps = 3_000_000_000.0
const steps_per_edge = 20.0

// Nearby layers are alike, so looking at a few keeps the guess quick.
const most_samples = 100

pub fn is_heavy(rules: Rules) -> Bool { heaviness(rules) > 1.0 }

// The work, as a multiple of the most that gets no notice.
fn heaviness(rules: Rules) -> F64 {
  if rules.seats > rules.groups.sum(group => group.size) { return 0.0 }

  stride = rules.groups.size.ceil_div(most_samples)
  var steps = 0.0
  for first in 0..rules.groups.size by stride {
    groups = rules.groups[first..].first_items(stride)
    choices = groups.sum(group => min(group.size, rules.seats) + 1)
    steps += F64(choices) * steps_per_choice(rules, first + groups.size / 2)
  }

  steps / heavy_steps
}

// The work for each number of seats that group `at` may take.
fn steps_per_choice(rules: Rules, at: Size) -> F64 {
  (earlier, later) = (Supply.of(rules.groups[..at]), Supply.of(rules.groups[at..]))
  in_rows = row_attributes(rules.quotas, rules.seats)
  var rows = List.filled(rules.seats + 1, 1.0), columns = List.filled(rules.seats + 1, 1.0)
  for attribute in Set.of(rules.quotas.map(quota => quota.attribute)) {
    edit nodes = if in_rows.has(attribute) { rows } else { columns }
    for filled, count in tallies(rules, attribute, earlier, later) {
      // Any more makes no difference, and might overflow.
      nodes[filled] = min(nodes[filled] * min(count, heavy_steps), heavy_steps)
    }
  }

  var steps = steps_per_edge * (rows.sum() + columns.sum())
  for filled, count in rows { steps += count * columns[filled] }
  steps
}

// For each number of seats that the earlier groups may have filled, the ways to have shared them
// among an attribute's categories, as far as those differ for the later groups.
fn tallies(rules: Rules, attribute: Size, earlier: Supply, later: Supply) -> List<F64> {
  var ways = List.filled(rules.seats + 1, 0.0), distinct = 1.0
  ways[0] = 1.0
  for quota in rules.quotas {
    if quota.attribute != attribute { continue }
    to_come = later.under(quota)
    fewest = max(quota.min - to_come, 0)
    most = min(min(earlier.under(quota), quota.max), rules.seats)
    var next = List.filled(ways.size, 0.0), unsettled = 0, can_be_settled = false
    for held in fewest..=most {
      for filled in held..ways.size { next[filled] += ways[filled - held] }

      // The tallies at which the quota can no longer be broken are all alike.
      is_settled = held >= quota.min and min(held + to_come, rules.seats) <= quota.max
      if is_settled { can_be_settled = true } else { unsettled += 1 }
    }

    ways = next
    distinct *= F64(unsettled + Int(can_be_settled))
  }

  ways.map(count => min(count, distinct))
}
