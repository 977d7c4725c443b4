fn shown(part: u64, total: u64) -> Text {
  (a, b) = (Nat.from_u64(part), Nat.from_u64(total))
  "{percentage(a, b)} {fraction(a, b)}"
}

expect shown(0, 7) == "0% 0" and shown(7, 7) == "100% 1"
expect shown(4, 6) == "66.67% 2/3" and shown(1, 2000) == "0.05% 1/2000"
expect shown(1, 1_000_000) == "<0.01% 1/1000000"
expect shown(999_999, 1_000_000) == ">99.99% 999999/1000000"
expect shown(1, 32) == "3.13% 1/32" and shown(1, 20_000) == "0.01% 1/20000"

test "a chance is exact in lowest terms, and its percentage is the nearest" (on: u32, off: u32) {
  (part, total) = (Int(on) + 1, Int(on) + off + 2)
  hundredths = (20_000 * part + total) / (2 * total)
  rounded = "{(F64(hundredths) / 100.0).to_fixed(2)}%"
  common = part.gcd(total)

  // Scaling both counts far beyond 128 bits changes nothing.
  scale = Nat.from_u64(21).pow(each(0, 70))
  (a, b) = (scale.mul(Nat.from_u64(u64(part))), scale.mul(Nat.from_u64(u64(total))))
  expect fraction(a, b) == "{part / common}/{total / common}"
  expect percentage(a, b) == match hundredths {
    0 => "<0.01%"
    10_000 => ">99.99%"
    else => rounded
  }
}

test "commas go where they do in an Int" (n: u32) {
  expect with_commas(Nat.from_u64(n)) == Int(n).with_commas()
}
