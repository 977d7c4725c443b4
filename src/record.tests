import random
import ./sheet { Mistake }

// There are two seats: one for the first three volunteers, and one for the last two.
fn replayed(rows: Str, header: Str = "event,value\n") -> Record {
  quotas = pool.read_quotas("attribute,category,min,max\nregion,Cairo,1,1\nregion,Delta,1,1")
  everyone = Pool.read("name,region\nA,Cairo\nB,Cairo\nC,Cairo\nD,Delta\nإيمان,Delta", quotas)
  Record.replay(header + rows, everyone, 2, () => {})
}

fn drawn(number: u64, total: u64, take newly_seated: List<Size>) -> Event {
  :drawn(Draw { number: Nat.from_u64(number), total: Nat.from_u64(total), newly_seated })
}

test "each draw fills the vacant seats, and is numbered afresh" {
  record = replayed("drawn,2\nwithdrew,B\ndrawn,1\nwithdrew,A")
  expect record.history == [drawn(2, 6, [1, 3]), :withdrew(1), drawn(1, 2, [2]), :withdrew(0)]
  expect record.pool.volunteers.map(volunteer => volunteer.standing)
    == [:withdrawn, :withdrawn, :sitting, :sitting, :available]
}

test "a record is read as the other files are" {
  record =
    replayed("1 May;ايمان;With Drew\r\n\r\n2 May;0,00٢;DRAWN\r\n", "\u{feff}Date;Value;Event\r\n")
  expect record.history == [:withdrew(4), drawn(2, 3, [2, 3])]
  expect replayed("drawn,\"0,005\"").history == [drawn(5, 6, [2, 4])]
  expect replayed("").history.is_empty()
}

fn mistake(rows: Str, header: Str = "event,value\n") -> Text {
  _ = replayed(rows, header) catch Mistake(e) { return "{e.line}: {e.message}" }
  "accepted"
}

expect mistake("", "") == "1: the file is empty"
expect mistake("", "event,name") == "1: there's no column called \"value\""
expect mistake("drawn,0,05") == "2: this row has 3 cells, but the header has 2"
expect mistake("withdrew,A,005") == "2: this row has 3 cells, but the header has 2"
expect mistake("left,A") == "2: the event has to be \"withdrew\" or \"drawn\", and not \"left\""
expect mistake("withdrew,Z") == "2: \"Z\" isn't a volunteer"
expect mistake("withdrew,") == "2: \"\" isn't a volunteer"
expect mistake("withdrew,A\n\ndrawn,0\nwithdrew,a") == "5: A has already withdrawn"
expect mistake("drawn,-1") == "2: \"-1\" isn't a whole number"
expect mistake("drawn,") == "2: \"\" isn't a whole number"
expect mistake("drawn,0\nwithdrew,B\ndrawn,0") == "4: no seat is vacant"
expect mistake("drawn,0\nwithdrew,A\ndrawn,2") == "4: the committees are numbered from 0 to 1"

test "just three digits straight after a drawn value are refused" {
  header = "event,value,date,note\n"
  advice = "Quote the whole number, or move that column"
  cause = "the number may be cut at a comma, since the next cell is \"005\". {advice}"
  expect mistake("drawn,0,005") == "2: this row has 3 cells, but the header has 2: {cause}"
  expect mistake(each("drawn,0,005,", "Drawn,\"0,000\", \u{200f}005 ,"), header) == "2: {cause}"
  expect mistake("drawn,0,{each("", "05", "0005", "5 May", "1.5", "-12")},005", header)
    == "accepted"
}

test "a draw that has no valid committee is a mistake" {
  expect mistake("withdrew,D\nwithdrew,إيمان\ndrawn,0")
    == "4: no committee meets the quotas: after 2 withdrawals, "
      + "region \"Delta\" has 0 volunteers for a minimum of 1"
}

test "the first mistake is reported, even if it takes a count to find" {
  expect mistake("drawn,6\nwithdrew,Z") == "2: the committees are numbered from 0 to 5"
}

test "a row of the wrong size comes first, then the header, and then each row in turn" {
  too_long = "this row has 3 cells, but the header has 2"
  expect mistake("drawn,6\ndrawn,0,005").starts_with("3: {too_long}: the number may be cut")
  expect mistake("drawn,0,005", each("event,name\n", "name,value\n")) == "2: {too_long}"

  repeated = "event,value,value\n"
  expect mistake("drawn,0,005,", repeated)
    .starts_with("2: this row has 4 cells, but the header has 3: the number may be cut")
  expect mistake("drawn,0,005", repeated) == "1: two columns are called \"value\""

  dated = "event,value,date\n"
  expect mistake("drawn,6,\ndrawn,0,005", dated) == "2: the committees are numbered from 0 to 5"
  expect mistake("drawn,x,005", dated).starts_with("2: the number may be cut")
}

fn in_digits_from(text: Str, zero: Int) -> Text {
  var out = ""
  for c in text.chars {
    out.push_char(if c.to_digit(10) is some(digit) { Char.of(u32(zero + digit)) else c } else { c })
  }

  out
}

// Reports print numbers with commas, so that's how they're copied into a record.
test "a pasted number is read whole, or its row is refused with advice" (seed: u64) {
  var rng = random.new(seed)
  number = rng.below(10.pow(1 + rng.below(11)))
  zero = [0x30, 0x660, 0x6f0][rng.below(3)]
  separator = [",", ";", "\t", "|"][rng.below(4)]
  quote = ["", "\""][rng.below(2)]

  // A spreadsheet that opens the file splits the number, and may save it with another separator.
  typed_number = in_digits_from(number.with_commas(), zero)
  is_split = rng.below(3) > 0
  pieces = if is_split {
    typed_number.split(',').map(piece => "{quote}{piece}{quote}")
  } else {
    ["\"{typed_number}\""]
  }

  // The later columns may be left off.
  (earlier, later) = (rng.below(2), rng.below(4))
  header = List.filled(earlier, copy "id") + ["event", "value"] + List.filled(later, copy "date")
  var row = List.filled(earlier, copy "100") + ["drawn"] + pieces
  row.grow_to(header.size + rng.below(pieces.size), "2027")

  everyone = Pool.read("name\n" + List.filled_by(40, n => "V{n}\n").join(""), [])
  text = "{header.join(separator)}\n{row.join(separator)}\n"
  record = Record.replay(text, everyone, 20, () => {}) catch Mistake(e) {
    expect pieces.size > 1 and e.line == 2
    expect e.message.ends_with("Quote the whole number, or move that column")
    return
  }

  expect record.history is [:drawn(draw)] and draw.number == Nat.from_u64(u64(number))
}
