import ./amplifier { Amplifier }
import ./halls { hall_with, hall_with_seatings, seat }
import ./plan { lay_out }

test "levels are signed, and a canceled field is no signal" {
  expect [4, 0, -4, -600, -601].map(level => level_text(level))
    == ["+0.4 dB", "0.0 dB", "-0.4 dB", "-60.0 dB", "no signal"]
}

test "a wire's length is rounded up" {
  expect [71_000, 71_001].map(length => length_text(length)) == ["71.0 m", "71.1 m"]
}

test "a search that was cut short isn't reported as a hall with no circuit" {
  hall = hall_with([seat(5000, 5000)])
  report = write(hall, lay_out(hall, 1), false)
  expect report.starts_with("Most even layout: perimeter\n")
  expect report.ends_with(
    "\n\nWith so many routes, only the outermost layouts and those with the fewest bends\n"
      + "were compared. To look further, list fewer routes or raise --effort.\n"
  )
}

// The first word of each part of the report, for an amplifier that needs no advice.
fn outline(seated: Hall, lists_all_seats: Bool) -> Text {
  hall = Hall { ..seated, amplifier: Amplifier { amps: 1000.0, volts: 1000.0 } }
  report = write(hall, lay_out(hall, 1_000_000), lists_all_seats)
  report.split_text("\n\n").map(section => section.cut(' ').0).join(" ")
}

test "each named seating has a block, a map and its own list, even if it's the only one" {
  (served, troubled) = ([seat(5000, 5000)], [seat(5000, 5000), seat(0, 0)])
  expect outline(hall_with(troubled), false) == "Most Lay Map Seats The"
  expect outline(hall_with_seatings([troubled]), false) == "Most Lay Seating: Map Seats The"

  hall = hall_with_seatings([served, troubled])
  expect outline(hall, false) == "Most Lay Seating: Map Seating: Map Seats The"
  expect outline(hall, true) == "Most Lay Seating: Map All Seating: Map All The"
}
