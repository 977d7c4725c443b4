import server/scenarios { run_command, write_file }
import ./commands { lot, recorded, with_example }

data Refusal {}

// Takes the seconds to read and to count, and whether the count is foreseen and then refused. A
// sleep stands in for the count, since computing takes no time on a simulated machine.
fn command() -> u8 {
  [reading, counting, is_foreseen, is_refused] =
    Env.args().map(arg => arg.to_int() else 0) else return 2
  _ = if_slow(() => {
    _ = except_during(() => {
      _ = tasks.sleep(Duration.from_seconds(reading))
      []
    })

    if is_foreseen == 1 { give() }
    _ = tasks.sleep(Duration.from_seconds(counting))
    io.print_error("counted")
    if is_refused == 1 { fail Refusal {} }
    ""
  }) catch _ {
    return 1
  }

  0
}

test "the notice comes once, while a command is counting, if it's slow or foreseen" with scenarios {
  (reading, counting, is_slow) = each(
    (0, 0, false),
    (0, 8, false),
    (0, 10, true),
    (0, 99, true),
    (5, 5, true),
    (60, 0, false),
    (60, 1, true),
  )
  (is_foreseen, is_refused) = (each(false, true), each(false, true))
  scenarios.run(command, autostart: false, () => {
    result = run_command("{reading} {counting} {Int(is_foreseen)} {Int(is_refused)}")
    expect result.exit_code == u8(Int(is_refused))
    expect result.stderr.count("this may take minutes") == Int(is_slow or is_foreseen)
    expect result.stderr.ends_with("counted\n")
  })
}

test "categories that nobody is in bring no notice of a long count" with scenarios {
  var quota_text = "attribute,category,min,max\n", volunteer_text = "name,region,specialty\n"
  for n in 0..30 {
    quota_text.add("region,r{n},0,1\nspecialty,s{n},0,1\n")
    volunteer_text.add("V{n},r{n},s0\n")
  }

  with_example(() => {
    write_file("q.csv", quota_text.replace("s0,0,1", "s0,0,"))
    write_file("v.csv", volunteer_text)
    result = lot("chances", seats: 12)
    expect result.stderr == ""
    expect result.stdout.contains("Valid committees: 86,493,225\n")
  })
}

test "quotas that may be slow to count get a notice, apart from the report" with scenarios {
  var quota_text = "attribute,category,min,max\n", volunteer_text = "name,region,specialty\n"

  // Only a specialty that has every seat breaks its quota, so the count is quicker than it looks.
  for n in 0..29 { quota_text.add("region,r{n},0,1\nspecialty,s{n},0,11\n") }
  for n in 0..300 { volunteer_text.add("V{n},r{n % 29},s{n % 25}\n") }

  with_example(() => {
    write_file("q.csv", quota_text)
    write_file("v.csv", volunteer_text)
    result = lot("chances", seats: 12)
    expect result.stderr.starts_with("lot: this may take minutes")
    expect result.stdout.contains("Valid committees: 77,564,996,024,662,667,075\n")

    member = lot("draw", "--number 59 --names", seats: 12).stdout.lines()[0]
    write_file("r.csv", "event,value\ndrawn,59\nwithdrew,{member}\n")
    expect lot("chances", recorded, seats: 12).stderr == result.stderr
  })
}
