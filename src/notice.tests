// A sleep stands in for a count, since computing takes no time on a simulated machine.
import server/scenarios { run_command }

data Refusal {}

// Takes the seconds to read and to count, and whether the count is foreseen and then refused.
fn command() -> u8 {
  [reading, counting, is_foreseen, is_refused] =
    Env.args().map(arg => arg.to_int() else 0) else return 2
  _ = if_slow(() => {
    _ = except_during(() => {
      _ = tasks.sleep(Duration.from_seconds(reading))
      []
    })

    if is_foreseen == 1 { give() }
    _ = tasks.sleep(Duration.from_seconds(counting))
    io.print_error("counted")
    if is_refused == 1 { fail Refusal {} }
    ""
  }) catch _ {
    return 1
  }

  0
}

test "the notice comes once, while a command is counting, if it's slow or foreseen" with scenarios {
  (reading, counting, is_slow) = each(
    (0, 0, false),
    (0, 8, false),
    (0, 10, true),
    (0, 99, true),
    (5, 5, true),
    (60, 0, false),
    (60, 1, true),
  )
  (is_foreseen, is_refused) = (each(false, true), each(false, true))
  scenarios.run(command, autostart: false, () => {
    result = run_command("{reading} {counting} {Int(is_foreseen)} {Int(is_refused)}")
    expect result.exit_code == u8(Int(is_refused))
    expect result.stderr.count("this may take minutes") == Int(is_slow or is_foreseen)
    expect result.stderr.ends_with("counted\n")
  })
}
