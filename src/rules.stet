// A draw as the counting sees it: groups of volunteers, and the quotas on the vacant seats.
//
// `Pool.allows` defines a valid committee. roster.stet proves that `Rules.allows` agrees with it.
import ./subsets { size_of }

// Volunteers with identical attributes. `categories` has their category for each attribute.
pub data Group { size: Headcount, categories: List<Size> }

// A list can hold a group's members, so a Committee can stand for any choice of them.
pub type Headcount = Size where it <= Size.max_items()

// The fewest and the most seats that one category of one attribute may have.
pub data Quota { attribute: Size, category: Size, min: Size, max: Size }

pub data Rules { groups: List<Group>, quotas: List<Quota>, seats: Size }

// For each group, whether each of its members has a seat.
pub type Committee = List<List<Bool>>

pub spec fn Rules.allows(self, committee: [List<Bool>]) -> Bool {
  fills(@groups, @seats, committee) and meets(@quotas, @groups, committee)
}

// The committee is drawn from these groups, and has exactly this many members.
pub spec fn fills(groups: [Group], seats: Int, committee: [List<Bool>]) -> Bool {
  claim if result { seats >= 0 and committee.size == groups.size }

  if groups.size == 0 { return committee.size == 0 and seats == 0 }
  committee.size > 0
    and committee[0].size == groups[0].size
    and fills(groups[1..], seats - size_of(committee[0]), committee[1..])
}

pub spec fn meets(quotas: [Quota], groups: [Group], committee: [List<Bool>]) -> Bool {
  every quota in quotas {
    quota.min <= seats_held(quota.attribute, quota.category, groups, committee) <= quota.max
  }
}

// How many of the committee's members are in the category.
pub spec fn seats_held(
  attribute: Int,
  category: Int,
  groups: [Group],
  committee: [List<Bool>],
) -> Int {
  claim result >= 0

  if groups.size == 0 or committee.size == 0 { return 0 }
  held = if groups[0].categories.get(attribute) == category { size_of(committee[0]) } else { 0 }
  held + seats_held(attribute, category, groups[1..], committee[1..])
}

pub fn Quota.covers(self, group: Group) -> Bool { group.categories.get(@attribute) == @category }

// The rules for the other groups, once the first has taken this many seats.
pub fn Rules.after(self, taken: Size) -> Rules {
  require @groups.size > 0, taken <= @seats

  quotas = @quotas.map(quota => if quota.covers(@groups[0]) { quota.less(taken) } else { quota })
  Rules { groups: @groups[1..], quotas, seats: @seats - taken }
}

// The same, if the first few groups take no seats.
pub fn Rules.without_first(self, groups: Size) -> Rules {
  require groups <= @groups.size

  Rules { groups: @groups[groups..], quotas: @quotas, seats: @seats }
}

pub fn Rules.reordered(self, order: [Size]) -> Rules {
  Rules { groups: order.map(at => @groups[at]), quotas: @quotas, seats: @seats }
}

// A quota that's been exceeded becomes one that nothing meets.
fn Quota.less(self, held: Size) -> Quota {
  most = Size.of(@max - held) else return Quota { ..self, min: 1, max: 0 }
  Quota { ..self, min: max(@min - held, 0), max: most }
}
