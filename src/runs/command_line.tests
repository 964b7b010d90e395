// Input, options, mistakes and exit codes.
import server/scenarios { CommandResult, run_command, start_command }
import ../main { case_file, lunch, lunch_report, run_changed, with_tool }

const readme: [u8] = embed "../../README.md"

test "prints the lunch hall's report, from a file or from standard input" with scenarios {
  with_tool(() => {
    expected = CommandResult { stdout: lunch_report.utf8_lossy() }
    expect run_command("lunch.json") == expected
    expect run_command("", input: lunch.utf8_lossy()) == expected
  })
}

test "README.md shows that hall and that report" {
  expect readme.contains(lunch) and readme.contains(lunch_report)
}

test "--all-seats lists each seat once" with scenarios {
  with_tool(() => {
    lines = run_command("lunch.json --all-seats").stdout.lines()
    seat_lines = lines.filter(line => line.contains(" dB  ") and line.contains(")"))
    expect seat_lines.size == 44
    expect seat_lines.count(line => line.ends_with("  good")) == 43
    expect seat_lines.count(line => line.ends_with("  weak")) == 1
  })
}

test "a bad file or option exits with 2" with scenarios {
  with_tool(() => {
    expect run_command("x")
      == CommandResult { exit_code: 2, stderr: "hearing-loop: \"x\": no such file or folder\n" }
    expect run_changed("[16, 7.5]", "[19, 7.5]") == CommandResult {
      exit_code: 2,
      stderr: "hearing-loop: seats[4]: Piano is outside the room\n",
    }

    expect run_command("lunch.json --effort 0").exit_code == 2
  })
}

test "too large an --effort exits with 2, and is named" with scenarios {
  with_tool(() => {
    outcome = run_command("--effort 21", input: case_file("named_file.json"))
    expect (outcome.exit_code, outcome.stdout) == (2, "")
    expect outcome.stderr.contains("effort")
  })
}

test "a bad seating exits with 2, and says where" with scenarios {
  with_tool(() => {
    hall = case_file("shared_seat.json")
    expect run_command("", input: hall.replace(`"Rest", "at": [4, 4]`, `"Caller", "at": [10, 2]`))
      == CommandResult {
        exit_code: 2,
        stderr: "hearing-loop: seatings[1].seats[1]: Caller is in the same place as Piano\n",
      }

    expect run_command("", input: hall.replace("Dance", "Bingo")) == CommandResult {
      exit_code: 2,
      stderr: "hearing-loop: seatings[1].name: is also the name of seatings[0]\n",
    }
  })
}

test "a reader that goes away ends the tool with 141" with scenarios {
  with_tool(() => {
    process = start_command("lunch.json")
    process.close_output()
    expect process.wait_for_exit(1m) == 141
  })
}
