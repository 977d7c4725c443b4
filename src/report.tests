test "the die is rolled once for each digit of the last number" {
  expect how_to_draw(Nat.from_u64(100)).contains("0 to 99 in public.\nRoll a ten-sided die 2 times")
  expect how_to_draw(Nat.from_u64(101)).contains("die 3 times")
  expect how_to_draw(Nat.from_u64(1)).contains("The only committee is number 0")
}
