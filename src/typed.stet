// Reads text and numbers as people type them, in English or Arabic.
import big { Nat }
import unicode

// Drops the direction marks that come with pasted Arabic, and makes each run of spaces one space.
pub fn tidy(text: Str) -> Text {
  var out = ""
  for c in text.chars {
    if c.is_space() { out.push(' ') } else if not c.is_unsafe_to_print() { out.push_char(c) }
  }

  out.words().list().join(" ")
}

// Two spellings have the same key if they differ only in case, spacing, invisible characters or
// the stroke that stretches an Arabic word.
pub fn key(text: Str) -> Text {
  var out = ""
  for c in text.chars {
    if Int(c) is not 0xad | 0x640 | 0x200b..=0x200d | 0x2060 | 0xfeff { out.push_char(c) }
  }

  unicode.name_key(tidy(out))
}

// Returns the number in Western digits, or none if the text is anything but digits.
fn digits(text: Str) -> Text? {
  var out = ""
  for c in text.chars {
    match Int(c) {
      0x30..=0x39 => out.push_char(c)
      0x660..=0x669 => out.add_int(Int(c) - 0x660)
      0x6f0..=0x6f9 => out.add_int(Int(c) - 0x6f0)
      else => return none
    }
  }

  if out.is_empty() { none } else { out }
}

pub fn whole_number(text: Str) -> Size? { Size.of(try (try digits(text)).to_int()) }

// Commas and spaces may come between the digits.
pub fn long_number(text: Str) -> Nat? {
  plain = try digits(tidy(text).replace(",", "").replace("٬", "").replace(" ", ""))
  Nat.parse_decimal(plain, plain.size)
}
