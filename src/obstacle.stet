// Tells the secretary what to change when no committee meets the quotas.
import ./pool { Attribute, Category, Pool, Volunteer, are_distinct }

// Which cause is given if there are several. The usual order is too few volunteers for the seats,
// and then each attribute in turn. The draw that follows a record puts a shortage in any category
// before those, so that the secretary hears which one the withdrawals left short.
pub type CauseOrder = usual | shortage_first

// The only cause that it takes a count to find, so it comes last in either order.
pub const conflict =
  "each attribute's quotas can be met, but these volunteers can't meet them all at once"

// Looks for a cause in one attribute at a time. If there's none, each attribute's quotas can be met
// on their own. The sitting members never stand in the way of that, since they come from a valid
// committee.
pub fn find(pool: Pool, seats: Size, order: CauseOrder) -> Text? {
  proved require pool.is_categorized()
  claim if result is not none { pool.allows_none(seats) }

  if order == :shortage_first and find_shortage(pool) is some(cause) { return cause }

  left = pool.volunteers.count(volunteer => volunteer.standing != :withdrawn)
  if left < seats {
    prove every seated: List<Size> { not pool.allows(seats, seated) } by {
      if pool.allows(seats, seated) {
        members_are_supplied(
          pool,
          seated,
          pool.volunteers.size,
          each => each.standing != :withdrawn,
        )
      }
    }

    return "there are {seats} seats and only {left.with_noun("volunteer", "volunteers")}"
  }

  for attribute_at in 0..pool.attributes.size {
    if find_in(pool, seats, attribute_at) is some(cause) { return cause }
  }

  none
}

// Looks in all the attributes for a category that has too few volunteers left for its minimum.
fn find_shortage(pool: Pool) -> Text? {
  claim if result is not none {
    every seats: Size { pool.allows_none(seats) }
  }

  for attribute_at, attribute in pool.attributes {
    for category_at, category in attribute.categories {
      supply = volunteers_left(pool, attribute_at, category_at)
      if supply < category.min { return shortage(attribute, category, supply) }
    }
  }

  none
}

fn find_in(pool: Pool, seats: Size, attribute_at: Size) -> Text? {
  proved require pool.is_categorized() and attribute_at < pool.attributes.size
  claim if result is not none { pool.allows_none(seats) }

  attribute = pool.attributes[attribute_at]
  var needed = 0, allowed = 0
  for category_at, category in attribute.categories {
    invariant every seated: List<Size> {
      if pool.allows(seats, seated) {
        needed <= held_below(pool, seated, attribute_at, category_at) <= allowed
      }
    }

    supply = volunteers_left(pool, attribute_at, category_at)
    if supply < category.min { return shortage(attribute, category, supply) }

    needed += category.min
    allowed += if category.max is some(most) { min(most, supply) } else { supply }
  }

  // Every member is in one of the categories, so together they hold all the seats.
  prove every seated: List<Size> {
    if pool.allows(seats, seated) {
      held_below(pool, seated, attribute_at, attribute.categories.size) == seats
    }
  }

  if needed > seats {
    return "the minimums for {attribute.name} need {needed} seats, and the committee has {seats}"
  }

  if allowed < seats {
    return "within the maximums for {attribute.name}, the volunteers can fill only {allowed} of the seats"
  }

  none
}

fn volunteers_left(pool: Pool, attribute: Size, category: Size) -> Int {
  claim every seated: List<Size> {
    if pool.can_seat(seated) { pool.held(seated, attribute, category) <= result }
  } by {
    members_are_supplied(
      pool,
      seated,
      pool.volunteers.size,
      each => each.standing != :withdrawn and each.categories.get(attribute) == category,
    )
  }

  pool.volunteers.count(
    each => each.standing != :withdrawn and each.categories[attribute] == category
  )
}

fn shortage(attribute: Attribute, category: Category, supply: Int) -> Text {
  has = supply.with_noun("volunteer", "volunteers")
  "{attribute.name} \"{category.name}\" has {has} for a minimum of {category.min}"
}

// The seats of all the attribute's categories below `limit`.
spec fn held_below(pool: Pool, seated: [Size], attribute: Int, limit: Int) -> Int {
  seated.count(member => pool.category_of(member, attribute) is some(category) and category < limit)
}

// Among the first few volunteers, no more members pass a test than volunteers do.
proof fn members_are_supplied(
  pool: Pool,
  seated: [Size],
  first: Size,
  passes: fn(Volunteer) -> Bool,
) {
  require are_distinct(seated), first <= pool.volunteers.size
  claim seated.count(member => member < first and passes(pool.volunteers[member]))
    <= pool.volunteers[..first].count(passes)

  if first == 0 { return }
  members_are_supplied(pool, seated, first - 1, passes)
}
