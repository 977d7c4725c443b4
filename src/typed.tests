expect tidy(" \u{200f}منى \u{a0} عادل\r\n") == "منى عادل"
expect tidy("red\u{1b}[31m") == "red[31m"
expect key("Upper  EGYPT ") == key("upper egypt")
expect key("محـــمد\u{200b}") == key("محمد")
expect key("Amr") != key("Amir")
expect key("عمر") != key("عمرو") and key("علا") != key("علاء")
expect key("أ\u{656}") == key("ا\u{656}") and key("ٱ\u{654}") == key("أ")
expect key("وائل") != key("وايل") and key("هانى\u{654}") == key("هانئ")
expect whole_number("١٢") == 12 and whole_number("۳0") == 30 and whole_number("007") == 7

test "only plain digits are a whole number" {
  expect whole_number(each("", "-1", "+1", "1.5", "1 2", "two", "99999999999999999999")) is none
}

expect long_number("18,446,744,073 709 551 616") == Nat.from_u64(1).shl(64)
expect long_number("٠١٬٢٣٤") == Nat.from_u64(1234)
expect long_number(",") is none and long_number("1.5") is none and long_number("-1") is none
