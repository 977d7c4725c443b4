// Reads text and numbers as people type them, in English or Arabic.
import big { Nat }
import unicode

// Drops the direction marks that come with pasted Arabic, and makes each run of spaces one space.
pub fn tidy(text: Str) -> Text {
  var out = ""
  for c in text.chars {
    if c.is_space() { out.push(' ') } else if not c.is_unsafe_to_print() { out.push_char(c) }
  }

  out.words().list().join(" ")
}

// What a reader sees of the text. `tidy` keeps more, since a joiner changes how a name is drawn.
fn visible(text: Str) -> Text {
  var out = ""
  for c in text.chars {
    if not unicode.is_default_ignorable(c) { out.push_char(c) }
  }

  tidy(out)
}

pub fn is_blank(text: Str) -> Bool { visible(text).is_empty() }

// The stroke that stretches an Arabic word.
const tatweel = "\u{640}"

// Two spellings have the same key if they differ only in case, spaces, invisible characters,
// tatweel or the shapes of their letters, which text from a PDF has as separate characters.
pub fn key(text: Str) -> Text {
  unicode.name_key(visible(unicode.nfkc(text)).replace(" ", "").replace(tatweel, ""))
}

// Returns the number in Western digits, or none if the text is anything but digits.
fn digits(text: Str) -> Text? {
  var out = ""
  for c in visible(text).chars {
    match Int(c) {
      0x30..=0x39 => out.push_char(c)
      0x660..=0x669 => out.add_int(Int(c) - 0x660)
      0x6f0..=0x6f9 => out.add_int(Int(c) - 0x6f0)
      else => return none
    }
  }

  if out.is_empty() { none } else { out }
}

pub fn whole_number(text: Str) -> Size? { Size.of(try (try digits(text)).to_int()) }

// Commas and spaces may come between the digits.
pub fn long_number(text: Str) -> Nat? {
  plain = try digits(tidy(text).replace(",", "").replace("٬", "").replace(" ", ""))
  Nat.parse_decimal(plain, plain.size)
}
