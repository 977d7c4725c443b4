// Tells the secretary what to change when no committee meets the quotas.
import ./pool { Pool }

// The only cause that it takes a count to find.
pub const conflict =
  "each attribute's quotas can be met, but these volunteers can't meet them all at once"

// Looks for a cause in one attribute at a time. If there's none, each attribute's quotas can be met
// on their own.
pub fn find(pool: Pool, seats: Size) -> Text? {
  if pool.volunteers.size < seats {
    return "there are {seats} seats and only {pool.volunteers.size.with_noun("volunteer", "volunteers")}"
  }

  for attribute_at, attribute in pool.attributes {
    var needed = 0, allowed = 0
    for category_at, category in attribute.categories {
      supply = pool.volunteers.count(volunteer => volunteer.categories[attribute_at] == category_at)
      if supply < category.min {
        has = supply.with_noun("volunteer", "volunteers")
        return "{attribute.name} \"{category.name}\" has {has} for a minimum of {category.min}"
      }

      needed += category.min
      allowed += if category.max is some(most) { min(most, supply) } else { supply }
    }

    if needed > seats {
      return "the minimums for {attribute.name} need {needed} seats, and the committee has {seats}"
    }

    if allowed < seats {
      return "within the maximums for {attribute.name}, the volunteers can fill only {allowed} of the seats"
    }
  }

  none
}
