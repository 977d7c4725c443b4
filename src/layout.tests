import ./rules { Group, Quota }

// Attribute 0 is the hospital and 1 the region, and each hospital has a group of each sex.
fn hospitals(regions: Size, region_of: fn(Size) -> Size) -> Rules {
  groups = List.filled_by(6 * regions, n => Group {
    size: 2,
    categories: [n / 2, region_of(n / 2), n % 2],
  })

  quotas = List.filled_by(3 * regions, category => Quota { attribute: 0, category, min: 0, max: 1 })
    + List.filled_by(regions, category => Quota { attribute: 1, category, min: 0, max: 2 })
  Rules { groups, quotas, seats: 15 }
}

test "scattered hospitals are counted a region at a time, and a hospital at a time" {
  rules = hospitals(27, hospital => hospital % 27)
  layout = Layout.choose(rules)
  counted = rules.reordered(layout.group_order(rules.groups.size)).groups
  expect counted.chunks_by(group => group.categories[1]).size == 27
  expect counted.chunks_by(group => group.categories[0]).size == 81
  expect not layout.looks_long() and Layout.published(rules).looks_long()
}

test "the published order is kept if it's quick, since a draw then takes no more counts" {
  rules = each(hospitals(27, hospital => hospital / 3), hospitals(3, hospital => hospital % 3))
  expect Layout.choose(rules).ranks.is_sorted()
}

expect Layout { ranks: [1, 3, 0, 2], in_rows: [] }.group_order(3) == [1, 2, 0]
