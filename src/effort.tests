import random
import ./pool { Attribute, Category, Pool, Volunteer }
import ./roster { Roster }

// Each attribute has this many categories, with these limits. The volunteers are spread at random.
fn rules_with(shape: [(Size, Size, Size)], seats: Size, volunteers: Size) -> Rules {
  var rng = random.new(1)
  pool = Pool {
    attributes: shape.map(((count, min, max)) => {
      Attribute { name: "", categories: List.filled(count, Category { name: "", min, max }) }
    }),
    volunteers: List.filled_by(volunteers, _ => {
      Volunteer { name: "", categories: shape.map(((count, _, _)) => Size(rng.below(count))) }
    }),
  }

  Roster.new(pool, seats).rules
}

fn is_heavy_with(shape: [(Size, Size, Size)], seats: Size, volunteers: Size = 1000) -> Bool {
  is_heavy(rules_with(shape, seats, volunteers))
}

expect not is_heavy_with([(8, 1, 4), (5, 2, 5), (3, 4, 8)], 18)
expect is_heavy_with([(8, 1, 4), (7, 2, 4), (3, 5, 9)], 21)
expect not is_heavy_with([(8, 1, 4), (7, 2, 4), (3, 5, 9)], 1 << 50)

// Without maximums, few tallies have to be told apart.
expect not is_heavy_with([(8, 1, 4), (7, 1, 21), (3, 5, 9)], 21)

// Measured at over two minutes and 8 GB, and at over a minute and 5 GB.
expect is_heavy_with([(27, 0, 2), (12, 0, 2)], 15, 600)
expect is_heavy_with([(27, 0, 1), (20, 0, 1)], 12, 600)
