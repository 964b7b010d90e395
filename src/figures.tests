import ./amplifier { Rating }

fn printed(amps: F64, volts: F64, amplifier: Amplifier) -> Text {
  drive = Drive { turns: 1, amps, volts }
  "{amps_text(drive, amplifier, _ => true)} A, {volts_text(drive, amplifier)} V"
}

const ample = Amplifier { amps: 1000.0, volts: 1000.0 }

test "a figure usually has two places" { expect printed(2.3657, 11.6, ample) == "2.37 A, 11.60 V" }

test "a small figure gets the places that it needs" {
  expect printed(0.003_96, 0.0446, ample) == "0.00396 A, 0.0446 V"
}

test "a figure is never rounded to more than its rating" {
  expect printed(2.3657, 11.6, Amplifier { ..ample, amps: 2.366 }) == "2.366 A, 11.60 V"
  expect printed(2.0, 6.8093, Amplifier { ..ample, volts: 6.8095 }) == "2.00 A, 6.809 V"
}

test "a current is never rounded to one that needs too much voltage" {
  expect printed(2.3652, 12.0, Amplifier { ..ample, volts: 12.0 }) == "2.365 A, 12.00 V"
}

test "a current that won't do gets more places, and is still rounded to the nearest" {
  drive = Drive { turns: 1, amps: 2.150_34, volts: 1.0 }
  expect amps_text(drive, ample, amps => amps > 2.15) == "2.1503"
  expect amps_text(Drive { ..drive, amps: 2.1583 }, ample, amps => amps < 2.16) == "2.158"
}

test "a drive that uses all of both ratings can be printed" (amps: Rating, volts: Rating) {
  (drive, amplifier) = (Drive { turns: 1, amps, volts }, Amplifier { amps, volts })
  expect amps_text(drive, amplifier, _ => true).to_float() is some(shown)
    and 0.99 * amps < shown <= amps
  expect volts_text(drive, amplifier).to_float() is some(shown) and 0.99 * volts < shown <= volts
}

test need_text {
  4.7312   => "4.74"
  6.8093   => "6.81"
  4.5      => "4.50"
  0.019_71 => "0.0198"
  1e15     => "1000000000000000.00"
}

test "a figure is read exactly, however many places it has" {
  expect read_exactly(each("5", "5.00")).decimal() == "5" + "0".repeat(40)
  expect read_exactly("0.00396").decimal() == "396" + "0".repeat(35)
  expect read_exactly("0.{"0".repeat(39)}1").decimal() == "1"
}

test "any rating can be read exactly, as it's printed" (rating: Rating) {
  expect "{read_exactly("{rating}")}e-40".to_float() == rating
}
