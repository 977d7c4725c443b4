// Tells whoever is waiting that a count is slow, so that it doesn't look like a hang.
//
// A count never pauses, so another thread watches the clock.
import cores
import io
import tasks

// Nobody may wait 10 seconds without being told. This leaves the watcher time to wake.
const patience = 9s
const between_looks = 250ms

const finish = tasks.Notify.new()

// While it's reading, a command may be waiting for a pipe or a typist, and that isn't a count.
type Stage = working | reading | finished

type Progress { stage: Stage = :working, has_told: Bool = false }

locked port Work = Progress { enter, is_at, is_first_to_tell }
locked port Watchers = cores.Crew<Duration>

default Work = Progress {}
default Watchers = cores.Crew<Duration>.new()

fn Progress.enter(edit self, stage: Stage) {
  @stage = stage
  if stage == :finished { finish.wake_all() }
}

fn Progress.is_at(self, stage: Stage) -> Bool { @stage == stage }
fn Progress.is_first_to_tell(edit self) -> Bool { not replace(edit @has_told, true) }

// Does nothing if it's been given already.
pub fn give() {
  if not Work.is_first_to_tell() { return }
  advice = "Fewer categories, or no maximums where they aren't needed, make it much quicker"
  io.print_error("lot: this may take minutes, or more memory than there is. {advice}.")
}

// Runs a command, and gives the notice if it's slow.
pub fn if_slow<E: Copy>(command: concurrent fn() -> Text fails E) -> Text {
  cores.with_threads(Watchers, () => run_watched(command), watch)
}

// Keeps the watcher quiet while a file is read.
pub fn except_during<E>(read: fn() -> List<u8> fails E) -> List<u8> {
  in_stage(:reading, read, then: :working)
}

fn run_watched<E>(command: fn() -> Text fails E) -> Text {
  // Without a watcher, the only way to be sure of telling in time is to tell now.
  if not Watchers.start(patience) { give() }
  in_stage(:working, command, then: :finished)
}

fn in_stage<R: Owned, E>(stage: Stage, work: fn() -> R fails E, then: Stage) -> R {
  Work.enter(stage)
  outcome = work() catch e {
    Work.enter(then)
    fail e
  }

  Work.enter(then)
  outcome
}

// After a slow read, it looks twice, so that a quick count gets no notice.
fn watch(take first_look: Duration) {
  var wait = first_look, was_working = true
  while not finish.wait_until(wait, () => Work.is_at(:finished)) {
    is_working = Work.is_at(:working)
    if is_working and was_working { return give() }
    (wait, was_working) = (between_looks, is_working)
  }
}
