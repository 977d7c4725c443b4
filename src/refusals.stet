// The wording of each refusal, where the input was understood and the answer is no.
import big { Nat }
import ./figures { last_number, with_commas }
import ./pool { Pool }

pub const no_vacancy = "no seat is vacant"

// obstacle.stet finds the cause.
pub fn no_committee(pool: Pool, cause: Str) -> Text {
  withdrawn = pool.everyone_who_is(:withdrawn).size
  context = if withdrawn == 0 {
    ""
  } else {
    "after {withdrawn.with_noun("withdrawal", "withdrawals")}, "
  }

  "no committee meets the quotas: {context}{cause}"
}

pub fn number_too_high(total: Nat) -> Text {
  "the committees are numbered from 0 to {with_commas(last_number(total))}"
}

pub fn draw_again(total: Nat) -> Text { "{number_too_high(total)}, so draw the number again" }

// audit.stet finds the breaches.
pub fn invalid_committee(breaches: [Text]) -> Text {
  "this committee isn't valid: {breaches.join("; ")}"
}

pub fn wrong_number(actual: Nat, announced: Nat) -> Text {
  "this committee is valid, but its number is {with_commas(actual)} "
    + "and not {with_commas(announced)}"
}
