// Helpers for the tests in runs/, which run the real main on a simulated machine. Each feature has
// a file there.
import server/scenarios { CommandResult, run_command }

pub const lunch: [u8] = embed "../examples/lunch.json"
pub const lunch_report: [u8] = embed "../examples/lunch.txt"
pub const seatings: [u8] = embed "../examples/seatings.json"
pub const seatings_report: [u8] = embed "../examples/seatings.txt"
const cases = embed "../test/cases/"

pub fn with_tool(scene: fn()) {
  scenarios.run(main, autostart: false, files: [("lunch.json", lunch.utf8_lossy())], scene)
}

pub fn case_file(name: Str) -> Text {
  (_, contents) = cases.first_where(file => file.0 == name) else panic("no such case")
  contents.utf8_lossy()
}

// Runs the command on a hall in test/cases/, and expects the report that's beside it.
pub fn check_case(name: Str, options: Str = "", exit_code: u8 = 0) {
  with_tool(() => {
    expect run_command(options, input: case_file("{name}.json"))
      == CommandResult { exit_code, stdout: case_file("{name}.txt") }
  })
}

// Runs the command on the lunch hall, once a part of its file has been replaced.
pub fn run_changed(part: Str, replacement: Str) -> CommandResult {
  run_command("", input: lunch.utf8_lossy().replace(part, replacement))
}

// Lists all the seats of a room that's 12 m wide, with a route along its walls.
pub fn run_room(length: Int, amps: F64, volts: F64, seats: Str) -> CommandResult {
  hall = """
    \{"room": \{"width": 12, "length": {length}}, "amplifier": \{"amps": {amps}, "volts": {volts}},
    "routes": [[[0, 0], [12, 0], [12, {length}], [0, {length}], [0, 0]]], "seats": [{seats}]}
    """
  run_command("--all-seats", input: hall)
}
