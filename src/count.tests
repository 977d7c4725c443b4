const largest_small: Count = :small(i128.max_value())

fn product_added(take sum: Count, a: Count, b: Count) -> Text {
  sum.add_product(a, b)
  sum.to_nat().decimal()
}

expect product_added(:small(2), :small(3), :small(4)) == "14"

test "a sum or a product may outgrow an i128" {
  expect product_added(largest_small, :small(1), :small(1))
    == "170141183460469231731687303715884105728"
  expect product_added(:small(0), largest_small, :small(2))
    == "340282366920938463463374607431768211454"
}

test "a Nat of any size comes back unchanged" (bits: u8) {
  n = Nat.from_u64(3).shl(bits)
  expect Count.of(n).to_nat() == n
}
