// A model of a record, written from README.md. It lists the committees once, and then only strikes
// some out, so it never counts or orders them again.
import random { Rng }
import ./society { Society }

// `record` is the file's text, and `history` is what the reports say of it.
pub data Term {
  seats: Int,
  at_first: List<List<Int>>,
  sitting: List<Int> = [],
  withdrawn: List<Int> = [],
  record: Text = "event,value\n",
  history: Text = "",
}

// Up to 9 rows. Most withdrawals are chosen to leave a valid committee, so that draws follow.
pub fn random_term(society: Society, edit rng: Rng) -> Term {
  var term = Term { seats: society.seats, at_first: society.committees() }
  for _ in 0..rng.below(10) {
    total = term.committees().size
    if term.vacant() > 0 and total > 0 and rng.below(3) > 0 {
      term.draw(rng.below(total))
      continue
    }

    var leavers = society.everyone().filter(n => not term.withdrawn.has(n))
    if not term.sitting.is_empty() and rng.below(4) > 0 { leavers = copy term.sitting }
    if rng.below(10) > 0 { leavers.retain(n => term.committees_with(n) < total) }
    if rng.choice(leavers) is some(n) { term.withdraw(n) }
  }

  term
}

pub fn Term.vacant(self) -> Int { @seats - @sitting.size }

// The valid committees of the next draw, in the order of their numbers.
pub fn Term.committees(self) -> List<List<Int>> {
  @at_first.filter(members => @faults(members).is_empty())
}

pub fn Term.committees_with(self, n: Int) -> Int { @committees().count(members => members.has(n)) }

pub fn Term.faults(self, members: [Int]) -> List<Text> {
  var faults = List<Text>()
  for n in (@sitting + @withdrawn).sorted() {
    if @sitting.has(n) and not members.has(n) { faults.push("it lacks V{n}, who is sitting") }
    if @withdrawn.has(n) and members.has(n) { faults.push("it has V{n}, who withdrew") }
  }

  faults
}

pub fn Term.newcomer_lines(self, members: [Int]) -> Text {
  members.filter(n => not @sitting.has(n)).map(n => "  V{n}\n").join("")
}

fn Term.draw(edit self, number: Int) {
  committees = @committees()
  @record.add("drawn,{number}\n")
  names = @newcomer_lines(committees[number])
  @history.add("Number {number} of {committees.size} seated:\n{names}")
  @sitting = committees[number]
}

fn Term.withdraw(edit self, n: Int) {
  @record.add("withdrew,V{n}\n")
  @history.add("Withdrew: V{n}\n")
  @sitting.retain(member => member != n)
  @withdrawn.push(n)
}
