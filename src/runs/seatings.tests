// Several seatings on one wire, with their own currents or with --one-current.
import server/scenarios { CommandResult, run_command, write_file }
import ../main { case_file, check_case, seatings, seatings_report, with_tool }

test "one loop serves both a lunch and a dance" with scenarios {
  with_tool(() => {
    expect run_command("", input: seatings.utf8_lossy())
      == CommandResult { stdout: seatings_report.utf8_lossy() }
  })
}

test "the most good seats in all win, even if some dancers are weak" with scenarios {
  check_case("weak_dancers")
}

test "a shared seat is counted and listed in each seating" with scenarios {
  check_case("shared_seat", "--all-seats")
}

test "--one-current gives every seating the same current" with scenarios {
  check_case("one_current", "--one-current")
}

test "--one-current changes nothing in a file without seatings" with scenarios {
  with_tool(() => {
    expect run_command("lunch.json --one-current") == run_command("lunch.json")

    write_file("hall.json", case_file("named_file.json"))
    expect run_command("hall.json --one-current")
      == CommandResult { stdout: case_file("named_file.txt") }
  })
}

test "one current gets the places that any seating's verdicts need" with scenarios {
  with_tool(() => {
    hall = `
      {
        "room": {"width": 12, "length": 8}, "amplifier": {"amps": 3, "volts": 20},
        "routes": [[[0, 0], [12, 0], [12, 8], [0, 8], [0, 0]]],
        "seatings": [
          {"name": "A", "seats": [{"name": "Middle", "at": [6, 4]}]},
          {"name": "B", "seats": [{"name": "Corner", "at": [0.3, 0.2]}]}
        ]
      }
      `
    printed = run_command("--one-current", input: hall).stdout
    expect printed.count("  Current  2.152 A (the amplifier has 3 A)\n") == 2
    expect printed.contains("2     0.0 dB  3      2.152 A  14.36 V  120.0 m\n")
  })
}
