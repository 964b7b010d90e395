// These tests run the real main on a simulated machine.
import server/scenarios { CommandResult, run_command, start_command, write_file }

const lunch: [u8] = embed "../examples/lunch.json"
const lunch_report: [u8] = embed "../examples/lunch.txt"
const seatings: [u8] = embed "../examples/seatings.json"
const seatings_report: [u8] = embed "../examples/seatings.txt"
const cases = embed "../test/cases/"

fn with_tool(scene: fn()) {
  scenarios.run(main, autostart: false, files: [("lunch.json", lunch.utf8_lossy())], scene)
}

// Runs the command on the lunch hall, once a part of its file has been replaced.
fn run_changed(part: Str, replacement: Str) -> CommandResult {
  run_command("", input: lunch.utf8_lossy().replace(part, replacement))
}

test "prints the lunch hall's report, from a file or from standard input" with scenarios {
  with_tool(() => {
    expected = CommandResult { stdout: lunch_report.utf8_lossy() }
    expect run_command("lunch.json") == expected
    expect run_command("", input: lunch.utf8_lossy()) == expected
  })
}

test "--all-seats lists each seat once" with scenarios {
  with_tool(() => {
    lines = run_command("lunch.json --all-seats").stdout.lines()
    seat_lines = lines.filter(line => line.contains(" dB  ") and line.contains(")"))
    expect seat_lines.size == 44
    expect seat_lines.count(line => line.ends_with("  good")) == 43
    expect seat_lines.count(line => line.ends_with("  weak")) == 1
  })
}

test "an amplifier that's too small gets no layout, and is told what one needs" with scenarios {
  with_tool(() => {
    outcome = run_changed(`"volts": 14`, `"volts": 1`)
    expect outcome.exit_code == 1
    expect outcome.stdout == """
      No layout: the amplifier can't drive any of those that were compared.

      The best of each shape that the amplifier can drive:
        Shape         Compared  Rejected  Good  Spread  Turns  Current  Voltage  Wire
        perimeter     13        13
        figure-eight  20        20

      A larger amplifier could drive a perimeter with 43 good seats
      and a spread of 12.2 dB. With 1 turn, it needs 4.74 A and 6.81 V.

      """
  })
}

test "an amplifier with what the report says is needed can drive that layout" with scenarios {
  with_tool(() => {
    too_small = run_changed(`"amps": 5, "volts": 14`, `"amps": 3.5, "volts": 6.81`).stdout
    expect too_small.contains("it needs 4.74 A and 6.81 V")
    just_short = run_changed(`"amps": 5, "volts": 14`, `"amps": 4.73, "volts": 6.81`).stdout
    expect just_short.contains("Reduced  by 0.1 dB") and not just_short.contains("it needs")
    printed = run_changed(`"amps": 5, "volts": 14`, `"amps": 4.74, "volts": 6.81`).stdout
    expect printed.contains("Spread   12.2 dB") and not printed.contains("A larger amplifier")
    expect not printed.contains("Reduced")
  })
}

test "no current in the report is rounded to more than the amplifier has" with scenarios {
  with_tool(() => {
    printed = run_changed(`"amps": 5`, `"amps": 2.366`).stdout
    expect printed.contains("Current  2.366 A (the amplifier has 2.366 A)")
    expect not printed.contains("2.37 A")
  })
}

// Lists all the seats of a room that's 12 m wide, with a route along its walls.
fn run_room(length: Int, amps: F64, volts: F64, seats: Str) -> CommandResult {
  hall = """
    \{"room": \{"width": 12, "length": {length}}, "amplifier": \{"amps": {amps}, "volts": {volts}},
    "routes": [[[0, 0], [12, 0], [12, {length}], [0, {length}], [0, 0]]], "seats": [{seats}]}
    """
  run_command("--all-seats", input: hall)
}

const middle_seat = `{"name": "Middle", "at": [6, 4]}`

test "the current gets another place where two would make a good seat weak" with scenarios {
  with_tool(() => {
    corner = `{"name": "Corner", "at": [0.3, 0.2]}`
    printed = run_room(8, 3.0, 20.0, "{middle_seat}, {corner}").stdout
    expect printed.contains("  Turns    3\n  Current  2.152 A (the amplifier has 3 A)\n")
    expect printed.contains("(6, 4)      +3.0 dB  good\n  Corner  (0.3, 0.2)  -3.0 dB  good\n")
    expect printed.contains("6.0 dB  3      2.152 A  14.36 V  120.0 m\n")
  })
}

test "levels are for the printed current, which isn't lengthened to keep them" with scenarios {
  with_tool(() => {
    bench = `{"name": "Bench", "at": [0.8, 1], "columns": 4}`
    printed = run_room(8, 3.0, 20.0, "{middle_seat}, {bench}").stdout
    expect printed.contains("  Current  1.97 A (the amplifier has 3 A)\n  Voltage  5.99 V")
    expect printed.contains("  Spread   2.6 dB")
    expect printed.contains("""
      All seats, against the standard 400 mA/m:
        Middle    (6, 4)    -1.3 dB  good
        Bench #1  (0.8, 1)  +0.7 dB  good
        Bench #2  (1.4, 1)  +1.3 dB  good
        Bench #3  (2, 1)    +1.0 dB  good
        Bench #4  (2.6, 1)  +0.7 dB  good
      """)
  })
}

// At their full current, these 54 seats need 4.17 A and 3.78 V with one turn.
fn run_chairs(amps: F64, volts: F64) -> CommandResult {
  chairs = `{"name": "Chair", "at": [2, 2], "columns": 9, "rows": 6, "spacing": [1, 1]}`
  run_room(9, amps, volts, chairs)
}

test "the current is reduced to suit the amplifier" with scenarios {
  with_tool(() => {
    outcome = run_chairs(4.0, 3.7)
    expect outcome.exit_code == 0
    expect outcome.stdout.starts_with("""
      Most even layout: perimeter
        Turns    1
        Current  3.98 A (the amplifier has 4 A)
        Reduced  by 0.4 dB to suit the amplifier
        Voltage  3.61 V at 1600 Hz (it has 3.7 V)
        Wire     42.0 m of 1.5 mm2 copper
        Seats    0 weak, 54 good, 0 too strong
        Spread   2.7 dB from the weakest seat to the strongest
      """)
    expect outcome.stdout.ends_with("""
        perimeter     1         0         54    2.7 dB  1      3.98 A   3.61 V   42.0 m
        figure-eight  0         0

      """)
  })
}

test "fewer steps down come before fewer turns" with scenarios {
  with_tool(() => {
    expect run_chairs(each(2.5, 3.5), 6.2).stdout.contains("2      1.92 A   6.19 V   84.0 m")
    expect run_chairs(2.5, 6.2).stdout.contains("Reduced  by 0.7 dB")
    full = run_chairs(4.0, 12.0).stdout
    expect full.contains("2      2.08 A   6.71 V   84.0 m") and not full.contains("Reduced")
  })
}

test "the current is reduced until a good seat is at -3.0 dB, and no further" with scenarios {
  with_tool(() => {
    lowest = run_chairs(3.43, 3.7).stdout
    expect lowest.contains("3.43 A (the amplifier has 3.43 A)\n  Reduced  by 1.7 dB")
    expect lowest.contains("Voltage  3.11 V") and lowest.contains("0 weak, 54 good")
    expect lowest.contains("Chair #1   (2, 2)   -0.3 dB  good")
    expect lowest.contains("Chair #23  (6, 4)   -3.0 dB  good")

    refused = run_chairs(3.42, 3.7)
    expect refused.exit_code == 1 and refused.stdout.contains("perimeter     1         1\n")
    expect refused.stdout.ends_with("""
      Turned down, this amplifier could drive a perimeter with 52 good seats, giving up:
        Chair #23  (6, 4)  weak
        Chair #32  (6, 5)  weak

      A larger amplifier could drive a perimeter with 54 good seats
      and a spread of 2.7 dB. With 1 turn, it needs 4.17 A and 3.78 V.

      """)
  })
}

test "a seat that's weak anyway doesn't stop the current from being reduced" with scenarios {
  with_tool(() => {
    printed = run_changed(`"amps": 5, "volts": 14`, `"amps": 4.5, "volts": 10`).stdout
    expect printed.contains("Reduced  by 0.5 dB")
    expect printed.ends_with("""
        Greeter  (5.5, 0.6)  -10.8 dB  weak

      The best of each shape that the amplifier can drive:
        Shape         Compared  Rejected  Good  Spread   Turns  Current  Voltage  Wire
        perimeter     13        4         43    12.2 dB  1      4.47 A   6.43 V   71.0 m
        figure-eight  20        0         43    28.5 dB  1      2.85 A   7.60 V   107.0 m

      """)
  })
}

test "forbidden areas that cut every circuit leave no layout" with scenarios {
  with_tool(() => {
    expect run_changed(`"from": [3, 0], "to": [5, 1]`, `"from": [0, 1], "to": [18, 11]`)
      == CommandResult {
        exit_code: 1,
        stdout: "No layout: the routes make no closed circuit that avoids the forbidden areas.\n",
      }
  })
}

test "a door that cuts the only route leaves no layout" with scenarios {
  check_case("door_cuts_route", exit_code: 1)
}

test "two rings that meet at a corner are laid as a figure-eight" with scenarios {
  check_case("corner_rings", "--all-seats")
}

test "a doorsill that's too shallow for the map is drawn over the wire" with scenarios {
  check_case("doorsill")
}

test "permitting a fine grid as well doesn't lose the loop around the hall" with scenarios {
  with_tool(() => {
    var routes: Text = `"routes": [`
    for quarters in 1..72 {
      at = F64(quarters) / 4.0
      routes += "[[{at}, 0], [{at}, 12]],"
      if at < 12.0 { routes += "[[0, {at}], [18, {at}]]," }
    }

    // Without the grid, 43 of the 44 seats are good.
    printed = run_changed(`"routes": [`, routes).stdout
    counts = printed.lines()[5]
    expect counts.contains(" 43 good") or counts.contains(" 44 good")
  })
}

// The hall is 30 by 20 m, with a route every meter each way.
test "a search that's cut short says so, and has the rectangle around the seats" with scenarios {
  set_time_limit(120s)
  check_case("cut_short")
}

test "one loop serves both a lunch and a dance" with scenarios {
  with_tool(() => {
    expect run_command("", input: seatings.utf8_lossy())
      == CommandResult { stdout: seatings_report.utf8_lossy() }
  })
}

fn case_file(name: Str) -> Text {
  (_, contents) = cases.first_where(file => file.0 == name) else panic("no such case")
  contents.utf8_lossy()
}

// Runs the command on a hall in test/cases/, and expects the report that's beside it.
fn check_case(name: Str, options: Str = "", exit_code: u8 = 0) {
  with_tool(() => {
    expect run_command(options, input: case_file("{name}.json"))
      == CommandResult { exit_code, stdout: case_file("{name}.txt") }
  })
}

test "only the seating that needs it is reduced" with scenarios { check_case("one_reduced") }

test "the most good seats in all win, even if some dancers are weak" with scenarios {
  check_case("weak_dancers")
}

test "a shared seat is counted and listed in each seating" with scenarios {
  check_case("shared_seat", "--all-seats")
}

test "advice on a larger amplifier is for the largest full current" with scenarios {
  check_case("too_small", exit_code: 1)
}

test "with no layout, we hear which seats our amplifier could serve, turned down" with scenarios {
  check_case("greeter", exit_code: 1)
}

test "a layout that's better turned down is named, but isn't chosen" with scenarios {
  check_case("greeter_smaller_loop")
}

test "a shared seat is given up in each seating" with scenarios {
  check_case("greeter_shared", "--one-current", exit_code: 1)
}

test "--one-current gives every seating the same current" with scenarios {
  check_case("one_current", "--one-current")
}

test "--one-current changes nothing in a file without seatings" with scenarios {
  with_tool(() => {
    expect run_command("lunch.json --one-current") == run_command("lunch.json")

    write_file("hall.json", case_file("named_file.json"))
    expect run_command("hall.json --one-current")
      == CommandResult { stdout: case_file("named_file.txt") }
  })
}

test "one current gets the places that any seating's verdicts need" with scenarios {
  with_tool(() => {
    hall = `
      {
        "room": {"width": 12, "length": 8}, "amplifier": {"amps": 3, "volts": 20},
        "routes": [[[0, 0], [12, 0], [12, 8], [0, 8], [0, 0]]],
        "seatings": [
          {"name": "A", "seats": [{"name": "Middle", "at": [6, 4]}]},
          {"name": "B", "seats": [{"name": "Corner", "at": [0.3, 0.2]}]}
        ]
      }
      `
    printed = run_command("--one-current", input: hall).stdout
    expect printed.count("  Current  2.152 A (the amplifier has 3 A)\n") == 2
    expect printed.contains("2     0.0 dB  3      2.152 A  14.36 V  120.0 m\n")
  })
}

fn with_clicks(hall: [u8], clicks: Str) -> Text {
  hall.utf8_lossy().replace(`"amps"`, "\"clicks\": {clicks}, \"amps\"")
}

// Expects what the hall gets without `clicks`, and one of `knobs` before each Voltage line.
fn check_knobs(hall: [u8], clicks: Int, knobs: [Str], options: Str = "", exit_code: u8 = 0) {
  with_tool(() => {
    plain = run_command(options, input: hall.utf8_lossy())
    parts = plain.stdout.split_text("\n  Voltage  ").list()
    expect parts.size == knobs.size + 1

    var stdout: Text = parts[0]
    for at, knob in knobs { stdout += "\n  Knob     {knob}\n  Voltage  {parts[at + 1]}" }
    expect run_command(options, input: with_clicks(hall, "{clicks}"))
      == CommandResult { exit_code, stdout }
  })
}

test "the Knob line comes just before the Voltage line" with scenarios {
  check_knobs(lunch, 20, ["click 19 of 20"])
}

test "each seating has its own Knob line" with scenarios {
  check_knobs(seatings, 20, ["click 9 of 20", "click 11 of 20"])
}

test "a current that's midway between two clicks gets the lower" with scenarios {
  check_knobs(seatings, 125, ["click 54 of 125", "click 69 of 125"])
}

test "with --one-current, every seating has the same Knob line" with scenarios {
  check_knobs(seatings, 20, ["click 18 of 20", "click 18 of 20"], "--one-current")
}

test "a Reduced line stays straight after Current" with scenarios {
  check_knobs(case_file("one_reduced.json"), 20, ["click 16 of 20", "click 20 of 20"])
}

test "a report with no layout has no Knob line" with scenarios {
  check_knobs(case_file("too_small.json"), 20, [], exit_code: 1)
}

// The current is 4.73 A at 6.81 V, and click 19 is 4.75 A at 6.84 V.
test "the nearest click isn't given if it needs too much voltage" with scenarios {
  check_knobs(lunch.utf8_lossy().replace(`"volts": 14`, `"volts": 6.82`), 20, ["click 18 of 20"])
}

// All 5 A would need 20 V of the 12.
test "no click is given if they all need too much voltage" with scenarios {
  no_click = "none: even the lowest click needs too much voltage"
  check_knobs(seatings, 1, [no_click, no_click], exit_code: 1)
}

test "a layout that no click can drive is printed, but isn't a success" with scenarios {
  check_case("no_click", exit_code: 1)
}

test "a click that leaves good seats weak brings a warning, and a list of them" with scenarios {
  check_case("weak_at_click")
}

test "only a seating whose verdicts change at the click gets a warning" with scenarios {
  check_case("dancers_at_click", "--one-current")
}

test "even with --all-seats, the click's list has just the seats that change" with scenarios {
  check_case("all_seats_at_click", "--all-seats")
}

test "a single named seating has its Knob and Warning lines in its own block" with scenarios {
  check_case("one_named_seating")
}

test "a click that changes a verdict for the better brings a warning too" with scenarios {
  check_case("better_at_click")
}

test "seatings that no click can drive are printed, but aren't a success" with scenarios {
  check_case("seatings_no_click", exit_code: 1)
}

test "a bad number of clicks exits with 2, and says where" with scenarios {
  with_tool(() => {
    outcome = run_command("", input: with_clicks(lunch, each("0", "12.5")))
    expect (outcome.exit_code, outcome.stdout) == (2, "")
    expect outcome.stderr.starts_with("hearing-loop: amplifier.clicks: must be ")
  })
}

test "a bad seating exits with 2, and says where" with scenarios {
  with_tool(() => {
    hall = case_file("shared_seat.json")
    expect run_command("", input: hall.replace(`"Rest", "at": [4, 4]`, `"Caller", "at": [10, 2]`))
      == CommandResult {
        exit_code: 2,
        stderr: "hearing-loop: seatings[1].seats[1]: Caller is in the same place as Piano\n",
      }

    expect run_command("", input: hall.replace("Dance", "Bingo")) == CommandResult {
      exit_code: 2,
      stderr: "hearing-loop: seatings[1].name: is also the name of seatings[0]\n",
    }
  })
}

test "a bad file or option exits with 2" with scenarios {
  with_tool(() => {
    expect run_command("x")
      == CommandResult { exit_code: 2, stderr: "hearing-loop: \"x\": no such file or folder\n" }
    expect run_changed("[16, 7.5]", "[19, 7.5]") == CommandResult {
      exit_code: 2,
      stderr: "hearing-loop: seats[4]: Piano is outside the room\n",
    }

    expect run_command("lunch.json --effort 0").exit_code == 2
  })
}

test "too large an --effort exits with 2, and is named" with scenarios {
  with_tool(() => {
    outcome = run_command("--effort 21", input: case_file("named_file.json"))
    expect (outcome.exit_code, outcome.stdout) == (2, "")
    expect outcome.stderr.contains("effort")
  })
}

test "a reader that goes away ends the tool with 141" with scenarios {
  with_tool(() => {
    process = start_command("lunch.json")
    process.close_output()
    expect process.wait_for_exit(1m) == 141
  })
}
