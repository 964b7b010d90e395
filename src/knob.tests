import ./amplifier { Rating }
import ./figures { amps_text, read_back }

// The click for a printed current, in a loop of one ohm.
fn click_for(amps: Str, clicks: Clicks, rated_amps: Rating, rated_volts: Rating) -> Clicks? {
  drive = Drive { turns: 1, amps: read_back(amps), volts: read_back(amps) }
  nearest_click(clicks, Amplifier { amps: rated_amps, volts: rated_volts }, drive, amps)
}

test "the nearest click may be above the current or below it" {
  expect click_for("2.18", 20, 5.0, 12.0) == 9
  expect click_for("2.78", 20, 5.0, 12.0) == 11
}

test "there's no click 0, however small the current" {
  expect click_for("0.00396", each(1, 20, 1000), 1000.0, 1000.0) == 1
}

test "the last click is all of the rating" (amps: Rating, clicks: Clicks) {
  expect click_for("{amps}", clicks, amps, amps) == clicks
}

test "a tie goes to the lower click" (hundredths: u8, clicks: Clicks, pick: u16) {
  if clicks == 1 { return }
  (half_click, lower) = (Int(hundredths) % 50 + 1, Int(pick) % (clicks - 1) + 1)
  midway = (F64((2 * lower + 1) * half_click) / 100.0).to_fixed(2)
  rating = F64(2 * clicks * half_click) / 100.0
  expect click_for(midway, clicks, rating, 1000.0) == lower
  expect click_for("{midway}{"0".repeat(37)}1", clicks, rating, 1000.0) == lower + 1
}

test "it's the printed current that counts" {
  drive = Drive { turns: 1, amps: 2.184, volts: 1.0 }
  expect nearest_click(125, Amplifier { amps: 5.0, volts: 12.0 }, drive, "2.18") == 54
}

test "a click may use all of the voltage, and no more" {
  expect click_for("2.00", 4, 9.0, 2.25) == 1
  expect click_for("2.00", 4, 9.0, 2.249) is none
  expect click_for("4.00", 4, 9.0, 4.5) == 2
  expect click_for("4.00", 4, 9.0, 4.499) == 1
}

test "a drive that uses all of the voltage gets no click above it" (
  clicks: Clicks,
  a: Rating,
  b: Rating,
  volts: Rating,
) {
  amplifier = Amplifier { amps: max(a, b), volts }
  drive = Drive { turns: 1, amps: min(a, b), volts }
  (step, slack) = (amplifier.amps / F64(clicks), 1e-12 * drive.amps)
  match nearest_click(clicks, amplifier, drive, amps_text(drive, amplifier, _ => true)) {
    some(click) => expect F64(click) * step <= drive.amps + slack
    none => expect step > drive.amps - slack
  }
}
