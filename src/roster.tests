const volunteers = """
  name,stage,region
  A,late,Delta
  B,early,Delta
  C,late,Cairo
  D,late,Delta
  """

fn roster_with(stage_limits: Str, region_limits: Str) -> Roster {
  quotas = """
    attribute,category,min,max
    stage,early,{stage_limits}
    stage,late,{stage_limits}
    region,Cairo,{region_limits}
    region,Delta,{region_limits}
    """
  Roster.new(Pool.read(volunteers, pool.read_quotas(quotas)), 3)
}

test "a weight has max + 1 for each maximum below the seats, and min + 1 for any other" {
  limits: List<(Size, Size?)> = [(1, 4), (1, 5), (2, none), (0, 9)]
  categories = limits.map(((min, max)) => Category { name: "", min, max })
  expect published_weight(categories, 5) == Nat.from_u64(5 * 2 * 3)
}

test "the groups are sorted by the heaviest attribute" {
  roster = roster_with("1,", "0,2")
  expect roster.members == [[2], [1], [0, 3]]
  expect roster.rules.groups.map(group => group.categories) == [[0, 1], [1, 0], [1, 1]]
  expect roster.rules.quotas[1] == Quota { attribute: 0, category: 1, min: 0, max: 2 }
  expect roster.rules.quotas[2] == Quota { attribute: 1, category: 0, min: 1, max: 3 }
}

test "a tie goes to the attribute that's listed first" {
  expect roster_with("1,2", "0,2").members == [[1], [2], [0, 3]]
}

test "volunteers become a committee, and back" {
  roster = roster_with("1,", "0,2")
  committee = roster.committee_of([3, 1, 2])
  expect committee == [[true], [true], [false, true]]
  expect roster.seated(committee) == [1, 2, 3]
}

test "sitting members come off the seats and the quotas, and the groups stay as they were" {
  var everyone = roster_with("1,", "0,2").pool
  everyone.volunteers[0].standing = :sitting
  everyone.volunteers[1].standing = :withdrawn
  roster = Roster.new(everyone, 3)
  expect roster.members == [[2], [1], [0, 3]] and roster.available == [[2], [], [3]]
  expect roster.rules.seats == 2
  expect roster.rules.quotas.map(quota => (quota.min, quota.max))
    == [(0, 2), (0, 1), (1, 3), (0, 2)]
  expect roster.seated([[true], [], [true]]) == [0, 2, 3]
}
