// A count of any size, which needs no allocation while it fits in an i128.
//
// The tables hold millions of counts. Most are small even when the number of committees isn't,
// since each covers only a part of a committee.
import big { Nat }

type Small = i128 where it >= 0

pub type Count = small(Small) | large(Nat)

pub spec fn Count.value(self) -> Int {
  claim result >= 0

  match self {
    :small(n) => n
    :large(n) => n.value()
  }
}

pub fn Count.of(take n: Nat) -> Count {
  claim result.value() == n.value()

  whole = n.to_integer()
  if whole.to_i128() is some(small) { :small(small) } else { :large(take whole.magnitude) }
}

pub fn Count.to_nat(self) -> Nat {
  claim result.value() == @value()

  match self {
    :small(n) => big.Integer.from_i128(n).magnitude
    :large(n) => n
  }
}

// Adds `a` times `b`.
pub inline fn Count.add_product(edit self, a: Count, b: Count) {
  claim @value() == (old self).value() + a.value() * b.value()

  if edit self is :small(sum) and a is :small(x) and b is :small(y) {
    if x.checked_mul(y) is some(product) and sum.checked_add(product) is some(total) {
      sum = total
      return
    }
  }

  @add_large_product(a, b)
}

fn Count.add_large_product(edit self, a: Count, b: Count) {
  claim @value() == (old self).value() + a.value() * b.value()

  self = :large(@to_nat().add(a.to_nat().mul(b.to_nat())))
}

// The sum of `a[i]` times `b[i]`.
pub spec fn products(a: [Count], b: [Count]) -> Int {
  if a.size == 0 or b.size < a.size { return 0 }
  last = a.size - 1
  products(a[..last], b) + a[last].value() * b[last].value()
}

pub fn dot_product(a: [Count], b: [Count]) -> Nat {
  require a.size == b.size
  claim result.value() == products(a, b)

  var sum = Count.small(0)
  for at, x in a { sum.add_product(x, b[at]) }
  sum.to_nat()
}
