// Proves that counting paths through the plan agrees with counting the listed committees.
import ./listing { all_choices, candidates, committees_with, is_chosen, is_on, total_of }
import ./plan { Plan, Position }
import ./subsets { size_of }
import ./tables { endings, endings_after, endings_below, from_start, ways }

pub proof fn on_total(plan: Plan) {
  require plan.is_faithful()
  claim total_of(plan.rules) == from_start(plan, none)

  if plan.start is some(start) { on_endings(plan, 0, start, none, 0) }
}

pub proof fn on_member(plan: Plan, group: Size, member: Int) {
  require plan.is_faithful()
  require group < plan.rules.groups.size, 0 <= member < plan.rules.groups[group].size
  claim committees_with(plan.rules, group, member) == from_start(plan, group)

  prove every each in candidates(plan.rules.groups) {
    plan.rules.allows(each) == (plan.start is some(start) and plan.finishes(0, start, each))
  }

  if plan.start is some(start) { on_endings(plan, 0, start, group, member) }
}

// `member` is the one who has to have a seat, if `including` names a group.
pub spec fn is_counted(
  plan: Plan,
  at: Int,
  position: Position,
  including: Size?,
  member: Int,
  ending: [List<Bool>],
) -> Bool {
  plan.finishes(at, position, ending)
    and (if including is some(group) { is_on(ending, group - at, member) } else { true })
}

pub proof fn on_endings(plan: Plan, at: Int, position: Position, including: Size?, member: Int) {
  spec groups = plan.rules.groups

  require 0 <= at <= groups.size
  require if including is some(group) {
    at <= group < groups.size and 0 <= member < groups[group].size
  }

  decreases groups.size - at

  claim candidates(groups[at..])
      .count(ending => is_counted(plan, at, position, including, member, ending))
    == endings(plan, at, position, including)

  if at < groups.size {
    (firsts, rests) = (all_choices(groups[at].size), candidates(groups[at + 1..]))
    limit = position.seats + 1
    later = if including == at { none } else { including }
    prove every first in firsts {
      rests.count(rest => is_counted(plan, at, position, including, member, [first] + rest))
        == endings_from(plan, at, position, limit, including, member, first)
    } by {
      if plan.step(at, position, size_of(first)) is some(next)
          and (including != at or is_chosen(first, member)) {
        on_endings(plan, at + 1, next, later, member)
        count_same(
          rests,
          rest => is_counted(plan, at, position, including, member, [first] + rest),
          rest => is_counted(plan, at + 1, next, later, member, rest),
        )
      }
    }

    listing.count_joined(
      firsts,
      rests,
      ending => is_counted(plan, at, position, including, member, ending),
      first => endings_from(plan, at, position, limit, including, member, first),
    )

    // Choices of the same size have the same endings, so a binomial can stand for them all.
    prove every taken in 0..limit {
      firsts.count(
        first => size_of(first) == taken and (including != at or is_chosen(first, member))
      ) == ways(plan, at, taken, including)
    } by {
      if including == at {
        listing.choices_with(groups[at].size, taken, member)
      } else {
        listing.choices_of_size(groups[at].size, taken)
      }
    }

    listing.gathered_by_size(
      firsts,
      limit,
      first => including != at or is_chosen(first, member),
      taken => endings_after(plan, at, position, taken, including),
      taken => endings_below(plan, at, position, taken, including),
    )
  }
}

// The part of `endings_below` in which group `at` seats just these members.
spec fn endings_from(
  plan: Plan,
  at: Int,
  position: Position,
  limit: Int,
  including: Size?,
  member: Int,
  chosen: [Bool],
) -> Int {
  if size_of(chosen) >= limit or (including == at and not is_chosen(chosen, member)) { return 0 }
  endings_after(plan, at, position, size_of(chosen), including)
}
