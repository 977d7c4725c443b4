import ./rules { Group, Quota }

// Each attribute has this many categories, with these limits. Only the pool's size matters here.
fn is_heavy_with(attributes: [(Size, Size, Size)], seats: Size) -> Bool {
  var quotas = List<Quota>()
  for attribute, (categories, min, max) in attributes {
    for category in 0..categories { quotas.push(Quota { attribute, category, min, max }) }
  }

  is_heavy(Rules { groups: [Group { size: 1000, categories: [] }], quotas, seats })
}

expect not is_heavy_with([(8, 1, 4), (5, 2, 5), (3, 4, 8)], 18)
expect is_heavy_with([(8, 1, 4), (7, 2, 4), (3, 5, 9)], 21)
expect not is_heavy_with([(8, 1, 4), (7, 2, 4), (3, 5, 9)], 1 << 50)

// Without maximums, few tallies have to be told apart.
expect not is_heavy_with([(8, 1, 4), (7, 1, 21), (3, 5, 9)], 21)
