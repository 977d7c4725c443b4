// Numbers the committees when they were counted in another order than the numbering's.
//
// No table then has the ways to finish after a group, so each of those takes a count of its own.
// Most groups have no member on the committee, and those are passed over many at a time.
import big { Nat }
import ./blocks
import ./layout { Layout }
import ./listing { total_of }
import ./lottery { Lottery }
import ./numbering { are_finishes, committee_number }
import ./rules { Committee, Group, Rules }
import ./subsets { choice_number, size_of }

pub fn committee_at(rules: Rules, layout: Layout, number: Nat) -> Committee {
  proved require number.value() < total_of(rules)
  claim rules.allows(result) and committee_number(rules, result) == number.value()

  if rules.groups.is_empty() { return [] }
  skipped = groups_to_skip(rules, layout, number)
  rest = rules.without_first(skipped)
  turn = numbering.turn_at(proof_only(rest), rest.groups[0].size, finishes(rest, layout), number)
  ending = [turn.chosen] + committee_at(rest.after(turn.taken), layout, turn.number)
  proof blocks.first_group_decides(rest, ending)
  committee = rules.groups[..skipped].map(group => List.filled(group.size, false)) + ending
  proof skipping_changes_nothing(rules, committee, skipped)
  committee
}

// The committees that have nobody from the first few groups come first, so a binary search finds
// the first group that this number's has anyone from. That's the last group if there's none.
fn groups_to_skip(rules: Rules, layout: Layout, number: Nat) -> Size {
  proved require rules.groups.size > 0 and number.value() < total_of(rules)
  claim result < rules.groups.size and number.value() < total_of(rules.without_first(result))

  var low: Size = 0, high = rules.groups.size
  while high - low > 1 {
    invariant low < high <= rules.groups.size
      and number.value() < total_of(rules.without_first(low))

    middle = (low + high) / 2
    if number.compare(count(rules.without_first(middle), layout)) < 0 {
      low = middle
    } else {
      high = middle
    }
  }

  low
}

pub fn number_of(rules: Rules, layout: Layout, committee: [List<Bool>]) -> Nat? {
  claim (result is not none) == rules.allows(committee)
  claim if result is some(number) { number.value() == committee_number(rules, committee) }

  if committee.size != rules.groups.size { return none }
  if committee.is_empty() {
    return if count(rules, layout).is_zero() { none } else { Nat.zero() }
  }

  var skipped: Size = 0
  while skipped + 1 < committee.size and is_nobody(committee[skipped], rules.groups[skipped]) {
    skipped += 1
  }

  proof skipping_changes_nothing(rules, committee, skipped)
  (rest, chosen) = (rules.without_first(skipped), committee[skipped])
  proof blocks.first_group_decides(rest, committee[skipped..])
  taken = chosen.count(is_chosen => is_chosen)
  if chosen.size != rest.groups[0].size or taken > rest.seats { return none }
  first = numbering.first_number_with(proof_only(rest), finishes(rest, layout), chosen)
  first.add(try number_of(rest.after(taken), layout, committee[skipped + 1..]))
}

fn is_nobody(chosen: [Bool], group: Group) -> Bool {
  chosen.size == group.size and not chosen.has(true)
}

fn finishes(rules: Rules, layout: Layout) -> List<Nat> {
  proved require rules.groups.size > 0
  claim are_finishes(result, rules)

  List.filled_by(
    min(rules.groups[0].size, rules.seats) + 1,
    taken => count(rules.after(taken), layout),
  )
}

fn count(rules: Rules, layout: Layout) -> Nat {
  claim result.value() == total_of(rules)

  if rules.quotas.any(quota => quota.min > quota.max) { return Nat.zero() }
  Lottery.new(rules, layout).total
}

proof fn skipping_changes_nothing(rules: Rules, committee: [List<Bool>], skipped: Size) {
  require skipped <= rules.groups.size, skipped <= committee.size
  require every at in 0..skipped {
    committee[at].size == rules.groups[at].size and size_of(committee[at]) == 0
  }

  decreases skipped

  spec rest = rules.without_first(skipped)
  claim rules.allows(committee) == rest.allows(committee[skipped..])
  claim committee_number(rules, committee) == committee_number(rest, committee[skipped..])

  if skipped > 0 {
    prove rules.after(0) == rules.without_first(1)
    prove choice_number(committee[0]) == 0
    skipping_changes_nothing(rules.without_first(1), committee[1..], skipped - 1)
  }
}
