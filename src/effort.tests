import random
import ./layout { Layout }
import ./plan { Plan }
import ./pool { Attribute, Category, Pool, Volunteer }
import ./roster { Roster }

// Each attribute has this many categories, with these limits. The volunteers are spread at random.
fn rules_with(shape: [(Size, Size, Size)], seats: Size, volunteers: Size) -> Rules {
  var rng = random.new(1)
  pool = Pool {
    attributes: shape.map(((count, min, max)) => {
      Attribute { name: "", categories: List.filled(count, Category { name: "", min, max }) }
    }),
    volunteers: List.filled_by(volunteers, _ => {
      Volunteer { name: "", categories: shape.map(((count, _, _)) => Size(rng.below(count))) }
    }),
    ignored_columns: [],
  }

  Roster.new(pool, seats).rules
}

fn is_heavy_with(shape: [(Size, Size, Size)], seats: Size, volunteers: Size = 1000) -> Bool {
  Layout.choose(rules_with(shape, seats, volunteers)).looks_long()
}

expect not is_heavy_with([(8, 1, 4), (5, 2, 5), (3, 4, 8)], 18)
expect is_heavy_with([(8, 1, 4), (7, 2, 4), (3, 5, 9)], 21)
expect not is_heavy_with([(8, 1, 4), (7, 2, 4), (3, 5, 9)], 1 << 50)

// Without maximums, few tallies have to be told apart.
expect not is_heavy_with([(8, 1, 4), (7, 1, 21), (3, 5, 9)], 21)

// Measured at over two minutes and 8 GB, and at over a minute and 5 GB.
expect is_heavy_with([(27, 0, 2), (12, 0, 2)], 15, 600)
expect is_heavy_with([(27, 0, 1), (20, 0, 1)], 12, 600)

// A count is long if its diagrams have this many edges, or its tables this many counts in all.
const long_edges = 200_000_000.0
const long_counts = 2_000_000_000.0

test "the guess is never lighter than the plan that's then built" (seed: u64) {
  var rng = random.new(seed)
  seats = 2 + rng.below(11)
  shape = [27, 6, 3, 2][..1 + rng.below(4)].map(most_categories => {
    count = 1 + rng.below(most_categories)
    share = seats / count
    (Size(count), Size(max(share - rng.below(3), 0)), Size(share + 1 + rng.below(2)))
  })

  rules = rules_with(shape, seats, 10 + rng.below(1000))
  layout = [Layout.published(rules), Layout.choose(rules)][each(0, 1)]
  built = Plan.new(rules.reordered(layout.group_order(rules.groups.size)), layout.in_rows)
  var edges = 0, counts = 0
  for at in 0..rules.groups.size {
    for left in 0..=seats {
      (rows, columns) = (built.rows[at].nodes(left), built.columns[at].nodes(left))
      edges += rows.sum(node => node.edges.size) + columns.sum(node => node.edges.size)
      counts += rows.size * columns.size
    }
  }

  expect layout.heaviness >= max(F64(edges) / long_edges, F64(counts) / long_counts)
}
