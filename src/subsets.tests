expect choose(5, 2).decimal() == "10"
expect choose(0, 0).decimal() == "1"
expect choose(3, 4).is_zero() and choose(3, -1).is_zero()
expect choose(200, 100).decimal() == "90548514656103281165404177077484163874504589675413336841320"

test "choices are numbered in dictionary order" {
  for number, expected in ["AB", "AC", "AD", "BC", "BD", "CD"] {
    chosen = List.filled_by(4, at => expected.has("ABCD"[at]))
    expect choice_at(4, 2, Nat.from_u64(u64(number))) == chosen
    expect number_of(chosen).to_u64() == u64(number)
  }
}
