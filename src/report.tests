import ./halls { hall_with, seat }
import ./plan { lay_out }

test "levels are signed, and a canceled field is no signal" {
  expect [4, 0, -4, -600, -601].map(level => level_text(level))
    == ["+0.4 dB", "0.0 dB", "-0.4 dB", "-60.0 dB", "no signal"]
}

test "a wire's length is rounded up" {
  expect [71_000, 71_001].map(length => length_text(length)) == ["71.0 m", "71.1 m"]
}

test "a search that was cut short isn't reported as a hall with no circuit" {
  hall = hall_with([seat(5000, 5000)])
  report = write(hall, lay_out(hall, 1), false)
  expect report.starts_with("Most even layout: perimeter\n")
  expect report.ends_with(
    "\n\nWith so many routes, only the outermost layouts and those with the fewest bends\n"
      + "were compared. To look further, list fewer routes or raise --effort.\n"
  )
}
