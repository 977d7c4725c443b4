// Looks for an order of the groups in which few tallies have to be kept at a time.
//
// A quota has a tally from its first group to its last. So this takes all that's left of one
// category at a time, and always the one that adds least to the tallies.
import ./effort
import ./remainder { Supply }
import ./rules { Rules }

// Quotas are given by their positions in the rules. `covering` has those of each group that could
// be broken, and `placed` has the volunteers of each quota whose groups have a rank so far.
type Search {
  rules: read Rules,
  covering: List<List<Size>>,
  supply: List<Int>,
  placed: List<Int>,
  ranks: List<Size>,
  next_rank: Size = 0,
}

// Returns each group's position in that order.
pub fn ranks(rules: Rules) -> List<Size> {
  everyone = Supply.of(rules.groups)
  supply = rules.quotas.map(quota => everyone.under(quota))
  var binding = Map<(Size, Size), Size>()
  for at, quota in rules.quotas {
    if quota.min > 0 or quota.max < min(supply[at], rules.seats) {
      binding[(quota.attribute, quota.category)] = at
    }
  }

  covering = rules.groups.map(group => {
    List
      .filled_by(group.categories.size, at => binding.get((at, group.categories[at])))
      .filter_map(at => at)
  })

  var search = Search {
    rules,
    covering,
    supply,
    placed: List.filled(rules.quotas.size, 0),
    ranks: List.filled(rules.groups.size, Size(0)),
  }

  search.place(List.filled_by(rules.groups.size, at => Size(at)))
  search.ranks
}

// A category's groups are put in order in the same way, so a region's hospitals come one at a time.
fn Search.place(edit self, take groups: List<Size>) {
  while @best_part(groups) is some(part) {
    taken = Set.of(part)
    groups.retain(group => not taken.has(group))
    @place(part)
  }

  for group in groups {
    @ranks[group] = @next_rank
    @next_rank += 1
    for quota in @covering[group] { @placed[quota] += @rules.groups[group].size }
  }
}

// Returns the groups that are in one category, unless no category divides them.
fn Search.best_part(self, groups: [Size]) -> List<Size>? {
  var parts = Map<Size, List<Size>>()
  for group in groups {
    for quota in @covering[group] { parts.get_or_insert(quota, []).push(group) }
  }

  parts.values().filter(part => part.size < groups.size).min_by(part => @growth(part))
}

// The logarithm of how much placing these groups would multiply the combinations of tallies.
fn Search.growth(self, groups: [Size]) -> F64 {
  var added = Map<Size, Int>(), growth = 0.0
  for group in groups {
    for quota in @covering[group] { added.get_or_insert(quota, 0) += @rules.groups[group].size }
  }

  for quota, volunteers in added {
    growth += @log_tallies(quota, @placed[quota] + volunteers) - @log_tallies(quota, @placed[quota])
  }

  growth
}

fn Search.log_tallies(self, quota: Size, placed: Int) -> F64 {
  tallies =
    effort.distinct_tallies(@rules.quotas[quota], placed, @supply[quota] - placed, @rules.seats)
  F64(max(tallies, 1)).ln()
}
