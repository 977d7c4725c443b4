fn region(category: Size, min: Size, max: Size) -> Quota {
  Quota { attribute: 0, category, min, max }
}

fn group_in(category: Size, size: Size) -> Group { Group { size, categories: [category] } }

// The first group is in region 0, and 5 volunteers of each of three regions come after it.
fn after_first(quotas: [Quota], seats: Size, taken: Size) -> Remainder? {
  groups = [group_in(0, 4), group_in(0, 2), group_in(0, 3), group_in(1, 5), group_in(2, 5)]
  Remainder { seats, quotas }.after(groups, taken, Supply.of(groups[1..]))
}

test "seats come off the quotas that cover the group" {
  expect after_first([region(0, 2, 3), region(1, 1, 2)], 6, 1)
    == Remainder { seats: 5, quotas: [region(0, 1, 2), region(1, 1, 2)] }
}

test "a quota that can no longer be broken is dropped" {
  expect after_first([region(0, 1, 9)], 6, 1) == Remainder { seats: 5, quotas: [] }
}

test "there's no remainder once a quota is out of reach" {
  expect after_first([region(0, 0, 1)], 6, 2) is none
  expect after_first([region(0, 7, 9)], 9, 1) is none
  expect after_first([region(1, 2, 5), region(2, 2, 5)], 6, 3) is none
  expect after_first([], 2, 3) is none
}
