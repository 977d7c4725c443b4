// Lists every valid committee, so that claims can count them. Only proofs use this.
import ./rules { Committee, Group, Rules, fills }
import ./subsets { binomial, size_of }

pub spec fn valid_committees(rules: Rules) -> [Committee] {
  candidates(rules.groups).filter(committee => rules.allows(committee))
}

pub spec fn total_of(rules: Rules) -> Int { valid_committees(rules).size }

// The number of valid committees that this member of this group is on.
pub spec fn committees_with(rules: Rules, group: Int, member: Int) -> Int {
  times_on(valid_committees(rules), group, member)
}

pub spec fn times_on(committees: [Committee], group: Int, member: Int) -> Int {
  committees.count(committee => is_on(committee, group, member))
}

pub spec fn is_on(committee: [List<Bool>], group: Int, member: Int) -> Bool {
  0 <= group < committee.size and is_chosen(committee[group], member)
}

pub spec fn is_chosen(chosen: [Bool], member: Int) -> Bool {
  0 <= member < chosen.size and chosen[member]
}

// The list has each valid committee once, and nothing else.
pub proof fn each_is_listed_once(rules: Rules, committee: Committee) {
  claim valid_committees(rules).count_of(committee) == Int(rules.allows(committee))

  if rules.allows(committee) { is_one_candidate(rules.groups, rules.seats, committee) }
}

// Every subset of the volunteers.
pub spec fn candidates(groups: [Group]) -> [Committee] {
  claim every committee in result { committee.size == groups.size and has_real_sizes(committee) }

  if groups.size == 0 { return [[]] }
  joined(all_choices(groups[0].size), candidates(groups[1..]))
}

// The claims about `every committee: Committee` only cover lists that a program could hold.
spec fn has_real_sizes(committee: [List<Bool>]) -> Bool {
  every chosen in committee { chosen.size <= Size.max_items() }
}

// Each of `firsts`, followed by each of `rests`.
pub spec fn joined(firsts: [List<Bool>], rests: [Committee]) -> [Committee] {
  claim every each in result {
    each.size > 0 and firsts.has(each[0]) and rests.has(each[1..])
  }

  if firsts.size == 0 { return [] }
  after(firsts[0], rests) + joined(firsts[1..], rests)
}

// Every subset of a group of `n`.
pub spec fn all_choices(n: Int) -> [List<Bool>] {
  claim every chosen in result { chosen.size == max(n, 0) }

  if n <= 0 { return [[]] }
  after(true, all_choices(n - 1)) + after(false, all_choices(n - 1))
}

spec fn after<T: Exact>(first: T, rests: [List<T>]) -> [List<T>] {
  rests.map(rest => [first] + rest)
}

proof fn count_after<T: Exact>(first: T, rests: [List<T>], passes: fn(List<T>) -> Bool) {
  claim after(first, rests).count(passes) == rests.count(rest => passes([first] + rest))
}

pub proof fn count_joined(
  firsts: [List<Bool>],
  rests: [Committee],
  passes: fn(Committee) -> Bool,
  count: fn(List<Bool>) -> Int,
) {
  require every first in firsts { rests.count(rest => passes([first] + rest)) == count(first) }
  claim joined(firsts, rests).count(passes) == firsts.sum(count)

  if firsts.size > 0 { count_joined(firsts[1..], rests, passes, count) }
}

proof fn is_one_candidate(groups: [Group], seats: Int, committee: Committee) {
  require fills(groups, seats, committee)
  claim candidates(groups).count(other => other == committee) == 1

  if groups.size > 0 {
    (chosen, later) = (committee[0], committee[1..])
    is_one_choice(chosen)
    is_one_candidate(groups[1..], seats - size_of(chosen), later)
    (firsts, rests) = (all_choices(groups[0].size), candidates(groups[1..]))

    count_joined(firsts, rests, other => other == committee, first => Int(first == chosen))
  }
}

proof fn is_one_choice(chosen: List<Bool>) {
  decreases chosen.size
  claim all_choices(chosen.size).count(other => other == chosen) == 1

  if chosen.size > 0 {
    is_one_choice(chosen[1..])
    rests = all_choices(chosen.size - 1)
    count_after(true, rests, other => other == chosen)
    count_after(false, rests, other => other == chosen)
    count_range(rests, rest => [not chosen[0]] + rest == chosen)
  }
}

pub proof fn choices_of_size(n: Int, k: Int) {
  require n >= 0
  claim all_choices(n).count(chosen => size_of(chosen) == k) == binomial(n, k)

  if n > 0 {
    choices_of_size(n - 1, k - 1)
    choices_of_size(n - 1, k)
    count_after(true, all_choices(n - 1), chosen => size_of(chosen) == k)
    count_after(false, all_choices(n - 1), chosen => size_of(chosen) == k)
  }
}

// It makes no difference which member is asked about.
pub proof fn choices_with(n: Int, k: Int, member: Int) {
  require 0 <= member < n
  claim all_choices(n).count(chosen => size_of(chosen) == k and is_chosen(chosen, member))
    == binomial(n - 1, k - 1)

  rests = all_choices(n - 1)
  count_after(true, rests, chosen => size_of(chosen) == k and is_chosen(chosen, member))
  count_after(false, rests, chosen => size_of(chosen) == k and is_chosen(chosen, member))
  if member == 0 {
    choices_of_size(n - 1, k - 1)
  } else {
    choices_with(n - 1, k - 1, member - 1)
    choices_with(n - 1, k, member - 1)
  }
}

// If a choice's value depends only on its size, then the choices that pass can be added up a size
// at a time. `sum_below` gives the running totals.
pub proof fn gathered_by_size(
  choices: [List<Bool>],
  limit: Int,
  passes: fn(List<Bool>) -> Bool,
  value: fn(Int) -> Int,
  sum_below: fn(Int) -> Int,
) {
  require limit >= 0, sum_below(0) == 0
  require every size in 0..limit {
    sum_below(size + 1)
      == sum_below(size)
        + choices.count(chosen => size_of(chosen) == size and passes(chosen)) * value(size)
  }

  decreases limit
  claim choices.sum(chosen => value_below(chosen, limit, passes, value)) == sum_below(limit)

  if limit > 0 {
    gathered_by_size(choices, limit - 1, passes, value, sum_below)
    one_more_size(choices, limit - 1, passes, value)
  }
}

// What one choice adds to that sum.
pub spec fn value_below(
  chosen: List<Bool>,
  limit: Int,
  passes: fn(List<Bool>) -> Bool,
  value: fn(Int) -> Int,
) -> Int {
  if size_of(chosen) < limit and passes(chosen) { value(size_of(chosen)) } else { 0 }
}

proof fn one_more_size(
  choices: [List<Bool>],
  size: Int,
  passes: fn(List<Bool>) -> Bool,
  value: fn(Int) -> Int,
) {
  claim choices.sum(chosen => value_below(chosen, size + 1, passes, value))
    == choices.sum(chosen => value_below(chosen, size, passes, value))
      + choices.count(chosen => size_of(chosen) == size and passes(chosen)) * value(size)

  if choices.size > 0 { one_more_size(choices[1..], size, passes, value) }
}
