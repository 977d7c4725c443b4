// Reads text and numbers as people type them, in English or Arabic.
import big { Nat }
import unicode

// Drops the direction marks that come with pasted Arabic, and makes each run of spaces one space.
pub fn tidy(text: Str) -> Text {
  var out = ""
  for c in text.chars {
    if c.is_space() { out.push(' ') } else if not c.is_unsafe_to_print() { out.push_char(c) }
  }

  out.words().list().join(" ")
}

// What a reader sees of the text. `tidy` keeps more, since a joiner changes how a name is drawn.
fn visible(text: Str) -> Text {
  var out = ""
  for c in text.chars {
    if not unicode.is_default_ignorable(c) { out.push_char(c) }
  }

  tidy(out)
}

pub fn is_blank(text: Str) -> Bool { visible(text).is_empty() }

// The stroke that stretches an Arabic word.
const tatweel = "\u{640}"

// Two spellings have the same key if they differ only in case, spaces, invisible characters,
// tatweel, the shapes of their letters, which text from a PDF has as separate characters, or the
// ways that `plain_spelling` removes.
pub fn key(text: Str) -> Text {
  letters = visible(unicode.nfkc(text)).replace(" ", "").replace(tatweel, "")
  plain_spelling(unicode.name_key(letters))
}

// Gives one form to the everyday ways of writing an Arabic word or digit.
fn plain_spelling(text: Str) -> Text {
  var out = "", is_on_alef = false

  // NFD writes أ, إ and آ as an alef and a mark, and may put other marks between the two.
  for c in unicode.nfd(text).chars {
    if is_vowel_mark(c) or (is_on_alef and is_hamza_or_madda(c)) { continue }
    plain = western_digit(c) else plain_letter(c)
    if unicode.category(c) is not :nonspacing_mark { is_on_alef = plain == 'ا' }
    out.push_char(plain)
  }

  out
}

fn is_vowel_mark(c: Char) -> Bool { c is '\u{64b}'..='\u{652}' | '\u{670}' }
fn is_hamza_or_madda(c: Char) -> Bool { c is '\u{653}'..='\u{655}' }

fn plain_letter(c: Char) -> Char {
  match c {
    '\u{671}' => 'ا'              // Alef wasla.
    '\u{649}' | '\u{6cc}' => 'ي'  // Alef maksura, and Persian yeh.
    '\u{629}' => 'ه'              // Teh marbuta.
    '\u{6a9}' => 'ك'              // Persian kaf.
    else => c
  }
}

fn western_digit(c: Char) -> Char? {
  match Int(c) {
    0x30..=0x39 => c
    0x660..=0x669 => Char('0' + u8(Int(c) - 0x660))
    0x6f0..=0x6f9 => Char('0' + u8(Int(c) - 0x6f0))
    else => none
  }
}

// Returns the number in Western digits, or none if the text is anything but digits.
fn digits(text: Str) -> Text? {
  var out = ""
  for c in visible(text).chars { out.push_char(try western_digit(c)) }
  if out.is_empty() { none } else { out }
}

pub fn whole_number(text: Str) -> Size? { Size.of(try (try digits(text)).to_int()) }

// It could be what follows a comma in a long number.
pub fn is_three_digits(text: Str) -> Bool { digits(text) is some(found) and found.size == 3 }

// Commas and spaces may come between the digits.
pub fn long_number(text: Str) -> Nat? {
  plain = try digits(tidy(text).replace(",", "").replace("٬", "").replace(" ", ""))
  Nat.parse_decimal(plain, plain.size)
}
