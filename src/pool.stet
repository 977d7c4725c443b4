// The secretary's two files: the quotas, and the volunteers. They define a valid committee.
import ./sheet { Mistake, Row, Sheet }
import ./typed

pub data Category { name: Text, min: Size, max: Size? }

// A column of the volunteers file, such as region, and its categories in the quotas file's order.
pub data Attribute { name: Text, categories: List<Category> }

// A draw fills the vacant seats from those who are available. Only a record changes a standing.
pub type Standing = available | sitting | withdrawn

// `categories` has the position of this volunteer's category in each attribute.
pub data Volunteer { name: Text, categories: List<Size>, standing: Standing = :available }

// `ignored_columns` has the headings of the volunteers file's columns that have no quotas.
pub data Pool {
  attributes: List<Attribute>,
  volunteers: List<Volunteer>,
  ignored_columns: List<Text>,
}

// For each attribute, everyone is in one of the categories that the quotas file lists.
pub spec fn Pool.is_categorized(self) -> Bool {
  every volunteer in @volunteers { are_listed(volunteer.categories, @attributes) }
}

pub spec fn Pool.is_all_available(self) -> Bool {
  every volunteer in @volunteers { volunteer.standing == :available }
}

pub spec fn Pool.differs_only_in_standings(self, other: Pool) -> Bool {
  @attributes == other.attributes
    and @ignored_columns == other.ignored_columns
    and @volunteers.size == other.volunteers.size
    and every at, volunteer in @volunteers {
      volunteer.name == other.volunteers[at].name
        and volunteer.categories == other.volunteers[at].categories
    }
}

spec fn are_listed(categories: [Size], attributes: [Attribute]) -> Bool {
  categories.size == attributes.size
    and every at, category in categories { category < attributes[at].categories.size }
}

spec fn have_distinct_names(volunteers: [Volunteer]) -> Bool {
  volunteers.all_distinct(volunteer => typed.key(volunteer.name))
}

spec fn are_one_per_row(volunteers: [Volunteer], rows: [Row]) -> Bool {
  volunteers.size == rows.size and every at, row in rows { row.cells.has(volunteers[at].name) }
}

// A column with this heading has the names, has quotas, or is listed as having none.
spec fn Pool.accounts_for(self, heading: Text) -> Bool {
  typed.is_blank(heading)
    or typed.key(heading) == typed.key("name")
    or @attributes.any(attribute => typed.key(attribute.name) == typed.key(heading))
    or @ignored_columns.has(heading)
}

// What the files ask of a committee. Here and elsewhere, `seated` has the members' positions in
// the pool.
pub spec fn Pool.allows(self, seats: Int, seated: [Size]) -> Bool {
  @can_seat(seated) and seated.size == seats and @is_met_by(seated)
}

// These volunteers could sit together, but for the number of seats and the quotas.
pub spec fn Pool.can_seat(self, seated: [Size]) -> Bool {
  @has_all(seated) and are_distinct(seated) and @is_respected_by(seated)
}

// The members include everyone who is sitting, and nobody who withdrew.
pub spec fn Pool.is_respected_by(self, seated: [Size]) -> Bool {
  every volunteer: Size {
    (if @has_standing(volunteer, :sitting) { seated.has(volunteer) })
      and (if @has_standing(volunteer, :withdrawn) { not seated.has(volunteer) })
  }
}

pub spec fn Pool.has_standing(self, volunteer: Size, standing: Standing) -> Bool {
  volunteer < @volunteers.size and @volunteers[volunteer].standing == standing
}

// The list has everyone with this standing, once each, and nobody else.
pub spec fn Pool.lists_all(self, listed: [Size], standing: Standing) -> Bool {
  every volunteer: Size {
    listed.count_of(volunteer) == Int(@has_standing(volunteer, standing))
  }
}

pub spec fn Pool.allows_none(self, seats: Int) -> Bool {
  every seated: List<Size> { not @allows(seats, seated) }
}

pub spec fn Pool.has_all(self, seated: [Size]) -> Bool {
  every member in seated { member < @volunteers.size }
}

pub spec fn are_distinct(seated: [Size]) -> Bool { seated.all_distinct(member => member) }

pub spec fn Pool.is_met_by(self, seated: [Size]) -> Bool {
  every attribute in 0..@attributes.size { @is_balanced(seated, attribute) }
}

// The members meet the quotas of this attribute's categories.
pub spec fn Pool.is_balanced(self, seated: [Size], attribute: Int) -> Bool {
  0 <= attribute < @attributes.size and every at, category in @attributes[attribute].categories {
    category.permits(@held(seated, attribute, at))
  }
}

pub spec fn Category.permits(self, held: Int) -> Bool {
  @min <= held and (if @max is some(most) { held <= most } else { true })
}

pub spec fn Pool.held(self, seated: [Size], attribute: Int, category: Int) -> Int {
  seated.count(member => @category_of(member, attribute) == category)
}

pub spec fn Pool.category_of(self, volunteer: Size, attribute: Int) -> Size? {
  (try @volunteers.get(volunteer)).categories.get(attribute)
}

pub fn read_quotas(text: Str) -> List<Attribute> {
  sheet = Sheet.read(text)
  (attribute_at, category_at) = (sheet.column("attribute"), sheet.column("category"))
  (min_at, max_at) = (sheet.column("min"), sheet.column("max"))

  var attributes = Map<Text, Attribute>(), seen = Map<(Text, Text), Size>()
  for row in sheet.rows {
    attribute = filled_cell(row, attribute_at, "attribute")
    name = filled_cell(row, category_at, "category")
    if seen.put((typed.key(attribute), typed.key(name)), row.line) is some(line) {
      fail row.mistake("{attribute} \"{name}\" already has a quota on line {line}")
    }

    category = Category { name, min: limit(row, min_at) else 0, max: limit(row, max_at) }
    if category.max is some(most) and category.min > most {
      fail row.mistake("the minimum of {category.min} is above the maximum of {most}")
    }

    empty = Attribute { name: attribute, categories: [] }
    attributes.get_or_insert(typed.key(attribute), empty).categories.push(category)
  }

  attributes.values()
}

pub fn Pool.read(volunteers_text: Str, take attributes: List<Attribute>) -> Pool {
  claim if succeeds {
    result.is_categorized() and result.is_all_available() and result.attributes == old attributes
  }

  claim if succeeds { have_distinct_names(result.volunteers) }

  claim if succeeds {
    any Sheet.read(_) returned as_read {
      are_one_per_row(result.volunteers, as_read.rows)
        and every heading in as_read.header.cells { result.accounts_for(heading) }
    }
  }

  sheet = Sheet.read(volunteers_text)
  name_at = sheet.column("name")
  columns = attributes.map(attribute => sheet.column(attribute.name))
  keys = attributes.map(attribute => Set.of(attribute.categories.map(each => typed.key(each.name))))

  var volunteers = List<Volunteer>(), seen = Map<Text, Size>()
  for done, row in sheet.rows {
    invariant are_one_per_row(volunteers, sheet.rows[..done])
    invariant every volunteer in volunteers { seen.has(typed.key(volunteer.name)) }
    invariant have_distinct_names(volunteers)

    name = filled_cell(row, name_at, "name")
    if seen.put(typed.key(name), row.line) is some(line) {
      advice = "If they're two people, add a membership number to each name"
      fail row.mistake("\"{name}\" is also on line {line}. {advice}")
    }

    // A category without a quota is refused, since a misspelled one would escape its maximum.
    var categories = List<Size>()
    for at, attribute in attributes {
      invariant are_listed(categories, attributes[..at])

      cell = filled_cell(row, columns[at], attribute.name)
      category = keys[at].position(typed.key(cell))
        else fail row.mistake("{attribute.name} \"{cell}\" isn't in the quotas file")
      categories.push(category)
    }

    volunteers.push(Volunteer { name, categories })
  }

  if volunteers.is_empty() {
    fail sheet.header.mistake("there are no volunteers below the header")
  }

  Pool { attributes, volunteers, ignored_columns: sheet.headings_except([name_at] + columns) }
}

// Reads a name from each line that isn't blank, and returns those volunteers' positions.
pub fn Pool.find_names(self, text: Str) -> List<Size> {
  claim if succeeds { @has_all(result) }

  keys = @volunteers.map(volunteer => typed.key(volunteer.name))
  var found = List<Size>()
  for at, line in text.lines() {
    key = typed.key(line)
    if key.is_empty() { continue }
    position = keys.find(key)
      else fail Mistake { line: at + 1, message: "\"{typed.tidy(line)}\" isn't a volunteer" }
    found.push(position)
  }

  found
}

// Returns their positions, in order.
pub fn Pool.everyone_who_is(self, standing: Standing) -> List<Size> {
  claim @lists_all(result, standing)

  var found = List<Size>()
  for at, volunteer in @volunteers {
    if volunteer.standing == standing { found.push(at) }
  }

  found
}

pub fn Pool.set_standing(edit self, volunteers: [Size], standing: Standing) {
  claim @differs_only_in_standings(old self)
  claim every volunteer: Size, other: Standing {
    @has_standing(volunteer, other)
      == if volunteers.has(volunteer) {
        other == standing
      } else {
        (old self).has_standing(volunteer, other)
      }
  }

  for at in volunteers { @volunteers[at].standing = standing }
}

// The members who aren't sitting yet.
pub fn Pool.newcomers(self, seated: [Size]) -> List<Size> {
  seated.filter(member => @volunteers[member].standing != :sitting)
}

fn filled_cell(row: Row, column: Size, heading: Str) -> Text {
  if typed.key(row.cells[column]).is_empty() { fail row.mistake("the {heading} is blank") }
  row.cells[column]
}

// A blank cell sets no limit.
fn limit(row: Row, column: Size) -> Size? {
  cell = row.cells[column]
  if typed.is_blank(cell) { return none }
  some(typed.whole_number(cell) else fail row.mistake("\"{cell}\" isn't a number of seats"))
}
