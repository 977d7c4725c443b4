import random { Rng }
import unicode

const quotas = "attribute,category,min,max\nregion,Cairo,1,2\nstage,early,,\nRegion,Delta,٢,\n"

fn mistake_in(quota_rows: Str, volunteers: Str) -> Text {
  _ = Pool.read(volunteers, read_quotas(quotas + quota_rows)) catch Mistake(found) {
    return "{found.line}: {found.message}"
  }

  "no mistake"
}

test "quotas are gathered by attribute, and a blank sets no limit" {
  cairo = Category { name: "Cairo", min: 1, max: 2 }
  expect read_quotas(quotas) == [
    Attribute {
      name: "region",
      categories: [cairo, Category { name: "Delta", min: 2, max: none }],
    },
    Attribute { name: "stage", categories: [Category { name: "early", min: 0, max: none }] },
  ]
}

test "columns are found by name, and those without quotas are ignored" {
  pool = Pool.read("Stage,phone,Name,region\nEarly,010,منى,delta\n", read_quotas(quotas))
  expect pool.volunteers == [Volunteer { name: "منى", categories: [1, 0] }]
  expect pool.ignored_columns == ["phone"]
}

test "a repeated heading is listed each time, and an invisible one isn't" {
  pool = Pool.read(
    "Phone,name, ,region,\u{200b},stage,phone\n1,A,2,Cairo,3,early,4",
    read_quotas(quotas),
  )
  expect pool.ignored_columns == ["Phone", "phone"]
}

test "mistakes in the quotas" {
  expect mistake_in("region,cairo,0,1", "") == "5: region \"cairo\" already has a quota on line 2"
  expect mistake_in("region,Sinai,3,2", "") == "5: the minimum of 3 is above the maximum of 2"
  expect mistake_in("region,Sinai,-1,2", "") == "5: \"-1\" isn't a number of seats"
  expect mistake_in("region,Sinai,1,20%", "") == "5: \"20%\" isn't a number of seats"
  expect mistake_in("region,,1,2", "") == "5: the category is blank"
}

test "mistakes in the volunteers" {
  header = "name,region,stage\n"
  expect mistake_in("", header) == "1: there are no volunteers below the header"
  expect mistake_in("", "name,region\nAli,Cairo") == "1: there's no column called \"stage\""
  expect mistake_in("", header + "Ali,Ciaro,early")
    == "2: region \"Ciaro\" isn't in the quotas file"
  expect mistake_in("", header + "Ali,Cairo,") == "2: the stage is blank"
  expect mistake_in("", header + "\u{200b},Cairo,early") == "2: the name is blank"
  expect mistake_in("", header + "Ali Omar,Cairo,early\nali  omar\u{200b},Delta,early")
    .contains("is also on line 2")
}

// A character that has this Unicode property. Each of its ranges is equally likely.
fn any_char(edit rng: Rng, property: Str) -> Char {
  bounds = unicode.property_ranges(property) else panic("{property} is a property")
  at = 2 * rng.below(bounds.size / 2)
  char(bounds[at] + rng.below(bounds[at + 1] - bounds[at] + 1))
}

fn char(code: Int) -> Char { Char.of(u32(code)) else panic("{code} is a character") }

// The shapes that Arabic letters take within a word.
const shapes: List<Text> = List.filled_by(0xfef5 - 0xfe80, at => "{char(0xfe80 + at)}")

// This has no LF or CR, since a cell that spans lines is refused.
fn unseen(edit rng: Rng) -> Text {
  properties = ["Default_Ignorable_Code_Point", "White_Space"]
  List
    .filled_by(rng.below(3), _ => "{any_char(edit rng, properties[rng.below(2)])}")
    .filter(c => c != "\n" and c != "\r")
    .join("")
}

// Each of these lists the ways to write one letter or digit.
const variants: List<Text> =
  ["اأإآٱ", "يىی", "هة", "كک"] + List.filled_by(10, n => "{n}{char(0x660 + n)}{char(0x6f0 + n)}")

const vowel_marks: List<Text> = List.filled_by(8, at => "{char(0x64b + at)}") + ["\u{670}"]

fn variants_of(letter: Str) -> List<Text> {
  (variants.first_where(each => each.contains(letter)) else letter).char_list().map(c => "{c}")
}

fn any_of(edit rng: Rng, choices: [Text]) -> Text { choices[rng.below(choices.size)] }

// The same letters, in any variant, case and shape, with anything that's ignored between them. That
// may even come between a letter and its hamza or accent.
fn respelled(edit rng: Rng, text: Str) -> Text {
  var out = unseen(edit rng)
  for c in text.replace(" ", "").chars {
    letter = any_of(edit rng, variants_of("{c}"))
    ways = shapes.filter(shape => unicode.nfkc(shape) == letter)
      + [letter, unicode.upper(letter), unicode.nfd(letter), letter + "ـ"]
    for part in any_of(edit rng, ways).chars {
      marks = List.filled_by(rng.below(3), _ => any_of(edit rng, vowel_marks))
      out += "{part}{marks.join("")}{unseen(edit rng)}"
    }
  }

  out
}

fn respelled_file(edit rng: Rng, file: Str) -> Text {
  rows = file.lines().map(line => line.split(',').map(cell => "\"{respelled(edit rng, cell)}\""))
  rows.map(cells => cells.join(",")).join("\n")
}

// No two of these are the same person.
const names: List<Text> = [
  "Abdel Rahman Ali", "José 17", "Jose 17", "عبد الله", "أحمد علاء", "أحمد علا", "عمر", "عمرو",
  "فاطمة كمال 1234", "فاطمة كمال 567890", "هانئ", "هاني", "رؤى", "روى",
]

test "two rows are one volunteer just when their names have the same letters" (seed: u64) {
  var rng = random.new(seed)
  first = names[rng.below(names.size)]
  for second in names {
    file = respelled_file(edit rng, "name,region,stage\n{first},Cairo,early\n{second},Delta,early")
    expected = if first == second { "is also on line" } else { "no mistake" }
    expect mistake_in("", file).contains(expected)
  }
}

test "headings, categories and a committee's names match in any spelling" (seed: u64) {
  var rng = random.new(seed)
  quota_file = "attribute,category,min,max\n"
    + ["الإسكندرية 1", "الإسكندرية 2"]
      .map(category => { respelled_file(edit rng, "المنطقة,{category}") + ",,\n" })
      .join("")

  file = respelled_file(edit rng, "name,المنطقة\nإيمان,الإسكندرية 2\nزكي,الإسكندرية 1")
  pool = Pool.read(file, read_quotas(quota_file))
  expect pool.volunteers.map(volunteer => volunteer.categories) == [[1], [0]]
  expect pool.ignored_columns.is_empty()
  expect pool.find_names(respelled(edit rng, "زكي") + "\n" + respelled(edit rng, "إيمان")) == [1, 0]
}

test "every other Arabic letter, mark and digit still tells two names apart" {
  arabic = List.filled_by(0x700 - 0x620, at => "{char(0x620 + at)}")
  characters = arabic + List.filled_by(10, n => "{n}") + [""]
  ignored = vowel_marks + ["ـ", ""]
  keys = characters.map(c => typed.key("ب{c}"))
  for at, c in characters {
    matches =
      List.filled_by(keys.size, n => n).filter(n => keys[n] == keys[at]).map(n => characters[n])
    expect Set.of(matches) == Set.of(if ignored.has(c) { ignored } else { variants_of(c) })
  }
}

test "what can't be seen changes no limit, and adds no row" (seed: u64) {
  var rng = random.new(seed)
  rows = [["region", "Sinai", "", "12"], [""], ["", "", "", ""], ["stage", "senior", "٣", ""]]
  plain = rows.map(row => row.join(","))
  padded = rows.map(row => {
    row.map(cell => "\"{unseen(edit rng)}{cell}{unseen(edit rng)}\"").join(",")
  })

  expect limits_with(padded) == limits_with(plain)
}

fn limits_with(quota_rows: [Text]) -> List<(Size, Size?)> {
  read_quotas(quotas + quota_rows.join("\n"))
    .flat_map(attribute => attribute.categories.map(category => (category.min, category.max)))
}

// What a secretary may type in a column that has no quotas.
table Remark | typed: Str                        | has_stray_quote: Bool {
  blank      | ""                                | false
  plain      | "Kasr"                            | false
  quoted     | `"1 Nile St, the ""old"" clinic"` | false
  ditto      | `"`                               | true
  unclosed   | `"Kasr`                           | true
  unopened   | `Kasr"`                           | true
}

// A line with no remark is left blank.
test "each filled line of an accepted file is one volunteer" (remarks: List<Remark?>) {
  ending = each("\n", "\r\n")
  var file = "name,region,hospital,stage{ending}Mona,Cairo,,early", listed: List<Text> = ["Mona"]
  for at, remark in remarks {
    file += ending
    if remark is some(cell) {
      file += "V{at},Cairo,{cell.typed},early"
      listed.push("V{at}")
    }
  }

  pool = Pool.read(file, read_quotas(quotas)) catch _ {
    expect remarks.any(remark => remark?.has_stray_quote == true)
    return
  }

  expect pool.volunteers.map(volunteer => volunteer.name) == listed
}
