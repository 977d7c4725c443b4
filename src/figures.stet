// Writes numbers of any size for people to read.
import big { Nat }

pub fn last_number(total: Nat) -> Nat {
  total.checked_sub(Nat.from_u64(1)) else panic("only a lottery with committees is reported")
}

pub fn with_commas(n: Nat) -> Text {
  digits = n.decimal()
  var text = ""
  for at, digit in digits.bytes {
    if at > 0 and (digits.size - at) % 3 == 0 { text.push(',') }
    text.push_char(Char(digit))
  }

  text
}

// Rounds to two places, but never shows an open chance as none or as certain.
pub fn percentage(part: Nat, total: Nat) -> Text {
  if part.is_zero() { return "0%" }
  if part == total { return "100%" }
  rounded = part.to_integer().mul_int(10_000).div_rounded(total.to_integer(), :half_up)
  match rounded?.to_int() else panic("a chance is a part of a positive total") {
    0 => "<0.01%"
    10_000 => ">99.99%"
    hundredths => "{hundredths / 100}.{(hundredths % 100).zero_pad(2)}%"
  }
}

// In lowest terms.
pub fn fraction(part: Nat, total: Nat) -> Text {
  if part.is_zero() { return "0" }
  if part == total { return "1" }
  common = part.gcd(total)
  [part, total].map(n => "{n.div_rem(common)?.quotient else panic("the gcd isn't 0")}").join("/")
}
