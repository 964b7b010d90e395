// The Knob line, and the warning when a click changes a seat's verdict.
import server/scenarios { CommandResult, run_command }
import ../main { case_file, check_case, lunch, seatings, with_tool }

fn with_clicks(hall: [u8], clicks: Str) -> Text {
  hall.utf8_lossy().replace(`"amps"`, "\"clicks\": {clicks}, \"amps\"")
}

// Expects what the hall gets without `clicks`, and one of `knobs` before each Voltage line.
fn check_knobs(hall: [u8], clicks: Int, knobs: [Str], options: Str = "", exit_code: u8 = 0) {
  with_tool(() => {
    plain = run_command(options, input: hall.utf8_lossy())
    parts = plain.stdout.split_text("\n  Voltage  ").list()
    expect parts.size == knobs.size + 1

    var stdout: Text = parts[0]
    for at, knob in knobs { stdout += "\n  Knob     {knob}\n  Voltage  {parts[at + 1]}" }
    expect run_command(options, input: with_clicks(hall, "{clicks}"))
      == CommandResult { exit_code, stdout }
  })
}

test "the Knob line comes just before the Voltage line" with scenarios {
  check_knobs(lunch, 20, ["click 19 of 20"])
}

test "each seating has its own Knob line" with scenarios {
  check_knobs(seatings, 20, ["click 9 of 20", "click 11 of 20"])
}

test "a current that's midway between two clicks gets the lower" with scenarios {
  check_knobs(seatings, 125, ["click 54 of 125", "click 69 of 125"])
}

test "with --one-current, every seating has the same Knob line" with scenarios {
  check_knobs(seatings, 20, ["click 18 of 20", "click 18 of 20"], "--one-current")
}

test "a Reduced line stays straight after Current" with scenarios {
  check_knobs(case_file("one_reduced.json"), 20, ["click 16 of 20", "click 20 of 20"])
}

test "a report with no layout has no Knob line" with scenarios {
  check_knobs(case_file("too_small.json"), 20, [], exit_code: 1)
}

// The current is 4.73 A at 6.81 V, and click 19 is 4.75 A at 6.84 V.
test "the nearest click isn't given if it needs too much voltage" with scenarios {
  check_knobs(lunch.utf8_lossy().replace(`"volts": 14`, `"volts": 6.82`), 20, ["click 18 of 20"])
}

// All 5 A would need 20 V of the 12.
test "no click is given if they all need too much voltage" with scenarios {
  no_click = "none: even the lowest click needs too much voltage"
  check_knobs(seatings, 1, [no_click, no_click], exit_code: 1)
}

test "a layout that no click can drive is printed, but isn't a success" with scenarios {
  check_case("no_click", exit_code: 1)
}

test "seatings that no click can drive are printed, but aren't a success" with scenarios {
  check_case("seatings_no_click", exit_code: 1)
}

test "a click that leaves good seats weak brings a warning, and a list of them" with scenarios {
  check_case("weak_at_click")
}

test "a click that changes a verdict for the better brings a warning too" with scenarios {
  check_case("better_at_click")
}

test "a single named seating has its Knob and Warning lines in its own block" with scenarios {
  check_case("one_named_seating")
}

test "only a seating whose verdicts change at the click gets a warning" with scenarios {
  check_case("dancers_at_click", "--one-current")
}

test "even with --all-seats, the click's list has just the seats that change" with scenarios {
  check_case("all_seats_at_click", "--all-seats")
}

test "a bad number of clicks exits with 2, and says where" with scenarios {
  with_tool(() => {
    outcome = run_command("", input: with_clicks(lunch, each("0", "12.5")))
    expect (outcome.exit_code, outcome.stdout) == (2, "")
    expect outcome.stderr.starts_with("hearing-loop: amplifier.clicks: must be ")
  })
}
