// Helpers for the tests that run the real main on a simulated machine.
import server/scenarios { CommandResult, run_command, write_file }
import ./example
import ./main

pub const one_from_each = "attribute,category,min,max\nregion,Cairo,1,1\nregion,Delta,1,1\n"

// Runs the scene on a machine that has these as v.csv and q.csv.
pub fn with_files(volunteers: Str, quotas: Str, scene: fn()) {
  scenarios.run(
    main.main,
    autostart: false,
    files: [("v.csv", volunteers), ("q.csv", quotas)],
    scene,
  )
}

pub fn with_example(scene: fn()) { with_files(example.volunteers, example.quotas, scene) }

// The same, with this as r.csv.
pub fn with_record(record: Str, scene: fn()) {
  with_example(() => {
    write_file("r.csv", record)
    scene()
  })
}

// These six make 16 committees of three.
pub fn with_six_volunteers(scene: fn()) {
  volunteers = """
    name,region,stage
    Salma,Delta,early
    Mona,Cairo,early
    Youssef,Delta,senior
    Hoda,Cairo,senior
    Karim,Cairo,early
    Nadia,Delta,senior

    """

  quotas = """
    attribute,category,min,max
    region,Cairo,1,3
    region,Delta,1,3
    stage,early,1,2
    stage,senior,1,2

    """

  with_files(volunteers, quotas, scene)
}

// Runs a command on v.csv and q.csv.
pub fn lot(command: Str, options: Str = "", seats: Int = example.seats) -> CommandResult {
  run_command("{command} v.csv q.csv --seats {seats} {options}".trim())
}

// Gives `verify` these names, as c.txt.
pub fn verify(names: Str, options: Str = "", seats: Int = example.seats) -> CommandResult {
  write_file("c.txt", names)
  lot("verify", "--committee c.txt {options}", seats)
}

pub const recorded = "--record r.csv"

pub fn complaint(exit_code: u8, message: Str) -> CommandResult {
  CommandResult { exit_code, stderr: "lot: {message}\n" }
}

// The names between a draw's column headings and the blank line after its members.
pub fn members_in(output: Str) -> List<Text> {
  (_, some(rest)) = output.cut_text("\nCommittee number ") else panic("no committee: {output}")
  rest.cut_text("\n\n").0.lines()[2..].map(line => "{line.cut_text("  ").0}")
}
