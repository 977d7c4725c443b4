// Replays the record of draws and withdrawals, to find who is sitting and who is out.
import big { Nat }
import ./entries { read_entries }
import ./pool { Pool }
import ./refusals
import ./selection { Selection, selection_for }
import ./sheet { Mistake, Sheet }

// Volunteers are given by their positions in the pool.
pub type Event = withdrew(Size) | drawn(Draw)

pub data Draw { number: Nat, total: Nat, newly_seated: List<Size> }

// The pool has the standings that follow from the history.
pub type Record { pub readonly pool: Pool, pub readonly history: List<Event> }
  claim @pool.is_categorized()

  // A member keeps their seat until they withdraw, and a withdrawal is for good.
  claim every volunteer: Size {
    @pool.has_standing(volunteer, :sitting)
      == (was_seated(@history, volunteer) and not has_withdrawn(@history, volunteer))
  }

  claim every volunteer: Size {
    @pool.has_standing(volunteer, :withdrawn) == has_withdrawn(@history, volunteer)
  }

  // Nobody who withdrew is ever seated afterwards.
  claim every at, event in @history {
    every volunteer: Size {
      if event.seats(volunteer) { not has_withdrawn(@history[..at], volunteer) }
    }
  }

spec fn Event.seats(self, volunteer: Size) -> Bool {
  self is :drawn(draw) and draw.newly_seated.has(volunteer)
}

spec fn was_seated(history: [Event], volunteer: Size) -> Bool {
  history.any(event => event.seats(volunteer))
}

spec fn has_withdrawn(history: [Event], volunteer: Size) -> Bool {
  history.any(event => event is :withdrew(who) and who == volunteer)
}

pub fn Record.replay(text: Str, take pool: Pool, seats: Size, before_long_count: fn()) -> Record {
  proved require pool.is_categorized() and pool.is_all_available()
  claim if succeeds { result.pool.differs_only_in_standings(old pool) }
  claim if succeeds {
    any Sheet.read_ragged(_) returned as_read { result.history.size == as_read.rows.size }
  }

  claim before Record.draw(_, _, size, _, _) { size == seats }

  entries = read_entries(text, pool)
  var record = Record { pool, history: [] }
  for done, entry in entries {
    invariant record.history.size == done and record.pool.differs_only_in_standings(old pool)

    match entry.content {
      :withdrew(volunteer) => record.withdraw(volunteer, entry.line)
      :drawn(number) => record.draw(number, seats, entry.line, before_long_count)
      :split_number(message) | :unreadable(message) => fail Mistake { line: entry.line, message }
    }
  }

  record
}

fn Record.withdraw(edit self, volunteer: Size, line: Size) {
  claim fails == has_withdrawn(old @history, volunteer)
  claim if succeeds { @history == old @history + [:withdrew(volunteer)] }
  claim @pool.differs_only_in_standings(old @pool)

  if @pool.volunteers[volunteer].standing == :withdrawn {
    fail Mistake { line, message: "{@pool.volunteers[volunteer].name} has already withdrawn" }
  }

  @pool.set_standing([volunteer], :withdrawn)
  @history.push(:withdrew(volunteer))
}

fn Record.draw(edit self, number: Nat, seats: Size, line: Size, before_long_count: fn()) {
  claim if succeeds {
    selection_for(old @pool, seats).members_at(number) is some(members) and every volunteer: Size {
      @pool.has_standing(volunteer, :sitting) == members.has(volunteer)
    }
  }

  claim if succeeds {
    (old @history).is_prefix_of(@history) and @history.size == (old @history).size + 1
  }

  claim @pool.differs_only_in_standings(old @pool)

  if @pool.everyone_who_is(:sitting).size == seats {
    fail Mistake { line, message: refusals.no_vacancy }
  }

  selection = Selection.count(@pool, seats, :usual, before_long_count) catch e {
    fail Mistake { line, message: e.message }
  }

  total = selection.lottery.total
  members = selection.members_at(number)
    else fail Mistake { line, message: refusals.number_too_high(total) }

  newly_seated = @pool.newcomers(members)
  @pool.set_standing(newly_seated, :sitting)
  @history.push(:drawn(Draw { number, total, newly_seated }))
}
