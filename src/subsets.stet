// Counts and numbers the ways to choose some of a group's members.
//
// A choice has a Bool for each member. Choices of the same size are numbered from 0 in dictionary
// order, so two of A, B and C are AB, AC and BC. That's part of the published numbering, and is
// fixed.
import big { Nat }

// The number of ways to choose `k` of `n` people, by Pascal's rule.
pub spec fn binomial(n: Int, k: Int) -> Int {
  claim result >= 0
  claim (result > 0) == (0 <= k <= n)

  if k < 0 or k > n { return 0 }
  if n == 0 { 1 } else { binomial(n - 1, k - 1) + binomial(n - 1, k) }
}

pub fn choose(n: Size, k: Int) -> Nat {
  claim result.value() == binomial(n, k)

  if k < 0 or k > n { return Nat.zero() }
  var ways = Nat.from_u64(1)
  for done in 0..k {
    // Each step gives the next entry in the row of Pascal's triangle, so the division is exact.
    invariant ways.value() == binomial(n, done)

    proof next_in_row(n, done)
    product = ways.mul(Nat.from_u64(u64(n - done)))
    division = product.div_rem(Nat.from_u64(u64(done + 1))) else panic("the divisor is positive")
    ways = division.quotient
  }

  ways
}

pub spec fn size_of(chosen: [Bool]) -> Int { chosen.count(is_chosen => is_chosen) }

// Passing over the first member skips all the choices that have them.
pub spec fn choice_number(chosen: [Bool]) -> Int {
  claim 0 <= result < binomial(chosen.size, size_of(chosen))

  if chosen.size == 0 { return 0 }
  skipped = if chosen[0] { 0 } else { binomial(chosen.size - 1, size_of(chosen) - 1) }
  skipped + choice_number(chosen[1..])
}

pub fn number_of(chosen: [Bool]) -> Nat {
  claim result.value() == choice_number(chosen)

  var number = Nat.zero(), left = chosen.count(is_chosen => is_chosen)
  for at, is_chosen in chosen {
    invariant left == size_of(chosen[at..])
    invariant number.value() + choice_number(chosen[at..]) == choice_number(chosen)

    if is_chosen { left -= 1 } else { number = number.add(choose(chosen.size - at - 1, left - 1)) }
  }

  number
}

// Returns the choice of `k` of `n` members that has this number.
pub fn choice_at(n: Size, k: Size, number: Nat) -> List<Bool> {
  proved require number.value() < binomial(n, k)
  claim result.size == n and size_of(result) == k and choice_number(result) == number.value()

  var chosen = List<Bool>(), left: Int = k, rest = number
  for at in 0..n {
    invariant chosen + numbered_choice(n - at, left, rest.value())
      == numbered_choice(n, k, number.value())

    if rest.checked_sub(choose(n - at - 1, left - 1)) is some(beyond) {
      rest = beyond
      chosen.push(false)
    } else {
      left -= 1
      chosen.push(true)
    }
  }

  proof numbering_round_trip(n, k, number.value())
  chosen
}

pub proof fn numbers_differ(a: [Bool], b: [Bool]) {
  require a.size == b.size, size_of(a) == size_of(b), choice_number(a) == choice_number(b)
  claim a == b

  if a.size > 0 { numbers_differ(a[1..], b[1..]) }
}

pub spec fn numbered_choice(n: Int, k: Int, number: Int) -> [Bool] {
  if n <= 0 { return [] }
  with_first = binomial(n - 1, k - 1)
  if number < with_first { return [true] + numbered_choice(n - 1, k - 1, number) }
  [false] + numbered_choice(n - 1, k, number - with_first)
}

pub proof fn numbering_round_trip(n: Int, k: Int, number: Int) {
  require 0 <= number < binomial(n, k)

  spec chosen = numbered_choice(n, k, number)
  claim chosen.size == n and size_of(chosen) == k and choice_number(chosen) == number

  if n > 0 {
    with_first = binomial(n - 1, k - 1)
    if number < with_first {
      numbering_round_trip(n - 1, k - 1, number)
    } else {
      numbering_round_trip(n - 1, k, number - with_first)
    }
  }
}

proof fn next_in_row(n: Int, k: Int) {
  require n >= 0
  claim binomial(n, k + 1) * (k + 1) == binomial(n, k) * (n - k)

  if n > 0 {
    next_in_row(n - 1, k)
    next_in_row(n - 1, k - 1)
  }
}
