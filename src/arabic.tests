// These tests run the commands on files with Arabic in them, and look at the marks in the tables.
import random { Rng }
import unicode
import server/scenarios { CommandResult, write_file }
import ./commands { lot, recorded, verify, with_files }

test "a quota's minimum and maximum stay in their columns beside Arabic" with scenarios {
  volunteers = "name,region\nمنى,القاهرة\nKarim,القاهرة\nهدى,القاهرة\nسلمى,Delta\n"
  quotas = "attribute,category,min,max\nregion,القاهرة,1,3\nregion,Delta,1,\n"
  stdout = """
    Volunteers SHA-256: 615e42b52b7b3382fea473ec62f438436fedf77b73b5923bcc209c6348f8c7da
    Quotas SHA-256:     0c743aaaea7c9350f7e69132de3a0a16a934b6507ec216d9a6f722db32937655
    Volunteers: 4, in 2 groups
    Seats: 3
    Valid committees: 3

    Nobody is shut out by the quotas.
    WARNING: 1 volunteer is guaranteed a seat:
      سلمى

    Committee number 0:
    name   region
    \u{200e}منى\u{200e}    \u{200e}القاهرة\u{200e}
    Karim  \u{200e}القاهرة\u{200e}
    \u{200e}سلمى\u{200e}   Delta

    attribute  category  min  seats  max
    region     \u{200e}القاهرة\u{200e}     1      2    3
    region     Delta       1      1    -

    """

  with_files(volunteers, quotas, () => {
    expect lot("draw", "--number 0", seats: 3) == CommandResult { stdout }
  })
}

test "an Arabic heading is marked, and a warning isn't" with scenarios {
  volunteers = "name,المنطقة\nمنى,القاهرة\nKarim,القاهرة\nسلمى,Delta\n"
  quotas = "attribute,category,min,max\nالمنطقة,القاهرة,1,1\nالمنطقة,Delta,1,1\n"
  stdout = """
    Volunteers SHA-256: cf639ef330316ec31ed29e610406b0e77c713859266a58fada880bb25a69e0bf
    Quotas SHA-256:     17d31a93cd38451226156d5fa4ab742492e0d069ededb63cb25bf044877cea9c
    Volunteers: 3, in 2 groups
    Seats: 2
    Valid committees: 2

    Nobody is shut out by the quotas.
    WARNING: 1 volunteer is guaranteed a seat:
      سلمى

    group  name   \u{200e}المنطقة\u{200e}  chance  exactly
        1  \u{200e}منى\u{200e}    \u{200e}القاهرة\u{200e}  50.00%  1/2
        1  Karim  \u{200e}القاهرة\u{200e}  50.00%  1/2
        2  \u{200e}سلمى\u{200e}   Delta      100%  1
    The chances add up to exactly 2, the number of seats.

    To draw, pick a number from 0 to 1 in public.
    Roll a ten-sided die 1 time, for its digits from left to right.
    As soon as the number is bound to be too high, start again from the first digit.

    """

  with_files(volunteers, quotas, () => {
    expect lot("chances", seats: 2) == CommandResult { stdout }
  })
}

const mark = "\u{200e}"

// Both ends of each range that's marked, and some letters, marks and digits from within them.
const arabic = "\u{600}\u{8ff}\u{fb50}\u{fdff}\u{fe70}\u{fefc}لاعُ٣\u{fefb}"

// The neighbors of those ranges, Hebrew, and characters of each width.
const others = "\u{5ff}\u{900}\u{fb4f}\u{fe00}\u{fe6f}\u{feff}אa7.é\u{301}\u{200d}語😀"

// The number keeps it from matching any other.
fn random_cell(edit rng: Rng, number: Int) -> Text {
  var cell = ""
  for _ in 0..rng.below(4) {
    choices = (if rng.below(3) == 0 { arabic } else { others }).char_list()
    cell.push_char(choices[rng.below(choices.size)])
  }

  if rng.below(2) == 0 { "{cell}#{number}#" } else { "#{number}# {cell}".trim() }
}

fn cells_of(line: Str) -> List<Text> {
  line.split_text("  ").map(cell => "{cell.trim()}").filter(cell => not cell.is_empty())
}

// Returns each table's rows, having checked that just its Arabic cells have marks, and that it's
// otherwise as the library lays it out.
fn checked_tables(report: Str) -> List<List<List<Text>>> {
  var tables = List<List<List<Text>>>()
  for section in report.split_text("\n\n") {
    lines = section.lines().filter(line => cells_of(line).size > 1 and not line.contains("SHA"))
    expect section.lines().all(line => lines.has(line) or not line.contains(mark))
    rows = lines.map(line => cells_of(line))
    for cell in rows.flatten() {
      bare = cell.replace(mark, "")
      is_arabic = bare.chars.any(c => arabic.char_list().has(c))
      expect cell == if is_arabic { "{mark}{bare}{mark}" } else { bare }
    }

    headings = rows.first() else continue
    alignments = headings.map(heading => match heading {
      "group" | "chance" | "min" | "seats" | "max" => unicode.Align.right
      else => :left
    })

    expect "{lines.join("\n").replace(mark, "")}\n" == unicode.format_table(rows, alignments)
    tables.push(rows)
  }

  tables
}

test "just the Arabic cells of every table are marked, and still match" (seed: u64) with scenarios {
  var rng = random.new(seed)
  cells = List.filled_by(8, number => random_cell(edit rng, number))
  (attribute, categories, names) = (cells[0], cells[1..3], cells[3..])
  var volunteers = "name,{attribute},عنوان\n{names[0]},{categories[0]},\n"
  for name in names[1..] { volunteers.add("{name},{categories[1]},\n") }
  quotas = "attribute,category,min,max\n"
    + categories.map(category => "{attribute},{category},1,\n").join("")

  (seats, numbered) = (3, "{recorded} --number 1")
  with_files(volunteers, quotas, () => {
    write_file("r.csv", "event,value\nwithdrew,{mark}{names[1]}{mark}\n")
    expect checked_tables(lot("chances", recorded, seats).stdout).size == 1
    listed = lot("draw", "{numbered} --names", seats)
    expect listed.exit_code == 0 and not (listed.stdout + listed.stderr).contains(mark)

    tables = checked_tables(lot("draw", numbered, seats).stdout)
    expect tables.size == 2
    copied = tables[0][1..].map(row => row[0]).join("\n")
    expect checked_tables(verify(copied, numbered, seats).stdout) == tables

    write_file("r.csv", "event,value\nwithdrew,{names[1]}\ndrawn,1\n")
    expect checked_tables(verify(copied, recorded, seats).stdout) == tables
  })
}
