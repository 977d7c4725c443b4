// Guesses how slow a count will be, to choose a quick layout, and so that the secretary hears of a
// long count before the wait.
//
// Exact counting takes work that grows exponentially with the number of categories. At each group's
// turn, each diagram has a node for each combination of its attributes' tallies, and the table has
// a count for each pair of nodes.
import ./remainder { Supply }
import ./rules { Quota, Rules }

// Measured: this many steps through the tables take about 20 seconds, and an edge of a diagram
// costs as much as 20 steps. The guess can be out by several times, so the limit is well short of
// minutes.
const heavy_steps = 3_000_000_000.0
const steps_per_edge = 20.0

// Nearby layers are alike, so looking at a few keeps the guess quick.
const most_samples = 100

// The work, as a multiple of the most that gets no notice at the start.
pub fn heaviness(rules: Rules, in_rows: [Size]) -> F64 {
  if rules.seats > rules.groups.sum(group => group.size) { return 0.0 }

  stride = max(rules.groups.size.ceil_div(most_samples), 1)
  var steps = 0.0
  for first in 0..rules.groups.size by stride {
    groups = rules.groups[first..].first_items(stride)
    choices = groups.sum(group => min(group.size, rules.seats) + 1)
    steps += F64(choices) * steps_per_choice(rules, in_rows, first + groups.size / 2)
  }

  steps / heavy_steps
}

// The same, if there were no tallies to keep.
pub fn least_heaviness(rules: Rules) -> F64 {
  choices = rules.groups.sum(group => min(group.size, rules.seats) + 1)
  F64(choices) * F64(rules.seats + 1) * 2.0 * steps_per_edge / heavy_steps
}

// The work for each number of seats that group `at` may take.
fn steps_per_choice(rules: Rules, in_rows: [Size], at: Size) -> F64 {
  (earlier, later) = (Supply.of(rules.groups[..at]), Supply.of(rules.groups[at..]))
  var rows = List.filled(rules.seats + 1, 1.0), columns = List.filled(rules.seats + 1, 1.0)
  for attribute in Set.of(rules.quotas.map(quota => quota.attribute)) {
    edit nodes = if in_rows.has(attribute) { rows } else { columns }
    for filled, count in tallies(rules, attribute, earlier, later) {
      // Any more makes no difference, and might overflow.
      nodes[filled] = min(nodes[filled] * min(count, heavy_steps), heavy_steps)
    }

    // The rows' diagram keeps to the seats that the columns' can finish from.
    if in_rows.has(attribute) { continue }
    (fewest, most) = seats_to_come(rules, attribute, earlier, later)
    for filled, edit count in rows {
      if columns[filled] == 0.0 or not (fewest <= rules.seats - filled <= most) { count = 0.0 }
    }
  }

  var steps = steps_per_edge * (rows.sum() + columns.sum())
  for filled, count in rows { steps += count * columns[filled] }
  steps
}

// The fewest and the most seats that an attribute's quotas let the later groups fill.
fn seats_to_come(rules: Rules, attribute: Size, earlier: Supply, later: Supply) -> (Int, Int) {
  quotas = rules.quotas.filter(quota => quota.attribute == attribute)
  (
    quotas.sum(quota => max(quota.min - earlier.under(quota), 0)),
    quotas.sum(quota => min(later.under(quota), quota.max)),
  )
}

// For each number of seats that the earlier groups may have filled, the ways to have shared them
// among an attribute's categories, as far as those differ for the later groups.
fn tallies(rules: Rules, attribute: Size, earlier: Supply, later: Supply) -> List<F64> {
  var ways = List.filled(rules.seats + 1, 0.0), distinct = 1.0
  ways[0] = 1.0
  for quota in rules.quotas {
    if quota.attribute != attribute { continue }
    (so_far, to_come) = (earlier.under(quota), later.under(quota))
    (fewest, most) = held_so_far(quota, so_far, to_come, rules.seats)
    var next = List.filled(ways.size, 0.0)
    for held in fewest..=most {
      for filled in held..ways.size { next[filled] += ways[filled - held] }
    }

    ways = next
    distinct *= F64(distinct_tallies(quota, so_far, to_come, rules.seats))
  }

  ways.map(count => min(count, distinct))
}

// The tallies of a quota that have to be told apart, when `so_far` of its volunteers have had their
// turn.
pub fn distinct_tallies(quota: Quota, so_far: Int, to_come: Int, seats: Size) -> Int {
  (fewest, most) = held_so_far(quota, so_far, to_come, seats)
  var unsettled = 0, can_be_settled = false
  for held in fewest..=most {
    // The tallies at which the quota can no longer be broken are all alike.
    is_settled = held >= quota.min and min(held + to_come, seats) <= quota.max
    if is_settled { can_be_settled = true } else { unsettled += 1 }
  }

  unsettled + Int(can_be_settled)
}

// The fewest and the most seats that those volunteers can have.
fn held_so_far(quota: Quota, so_far: Int, to_come: Int, seats: Size) -> (Int, Int) {
  (max(quota.min - to_come, 0), min(min(so_far, quota.max), seats))
}
