// Reducing the current to suit the amplifier, which never costs a good seat.
import server/scenarios { CommandResult }
import ../main { check_case, run_changed, run_room, with_tool }

// At their full current, these 54 seats need 4.17 A and 3.78 V with one turn.
fn run_chairs(amps: F64, volts: F64) -> CommandResult {
  chairs = `{"name": "Chair", "at": [2, 2], "columns": 9, "rows": 6, "spacing": [1, 1]}`
  run_room(9, amps, volts, chairs)
}

test "the current is reduced to suit the amplifier" with scenarios {
  with_tool(() => {
    outcome = run_chairs(4.0, 3.7)
    expect outcome.exit_code == 0
    expect outcome.stdout.starts_with("""
      Most even layout: perimeter
        Turns    1
        Current  3.98 A (the amplifier has 4 A)
        Reduced  by 0.4 dB to suit the amplifier
        Voltage  3.61 V at 1600 Hz (it has 3.7 V)
        Wire     42.0 m of 1.5 mm2 copper
        Seats    0 weak, 54 good, 0 too strong
        Spread   2.7 dB from the weakest seat to the strongest
      """)
    expect outcome.stdout.ends_with("""
        perimeter     1         0         54    2.7 dB  1      3.98 A   3.61 V   42.0 m
        figure-eight  0         0

      """)
  })
}

test "fewer steps down come before fewer turns" with scenarios {
  with_tool(() => {
    expect run_chairs(each(2.5, 3.5), 6.2).stdout.contains("2      1.92 A   6.19 V   84.0 m")
    expect run_chairs(2.5, 6.2).stdout.contains("Reduced  by 0.7 dB")
    full = run_chairs(4.0, 12.0).stdout
    expect full.contains("2      2.08 A   6.71 V   84.0 m") and not full.contains("Reduced")
  })
}

test "the current is reduced until a good seat is at -3.0 dB, and no further" with scenarios {
  with_tool(() => {
    lowest = run_chairs(3.43, 3.7).stdout
    expect lowest.contains("3.43 A (the amplifier has 3.43 A)\n  Reduced  by 1.7 dB")
    expect lowest.contains("Voltage  3.11 V") and lowest.contains("0 weak, 54 good")
    expect lowest.contains("Chair #1   (2, 2)   -0.3 dB  good")
    expect lowest.contains("Chair #23  (6, 4)   -3.0 dB  good")

    refused = run_chairs(3.42, 3.7)
    expect refused.exit_code == 1 and refused.stdout.contains("perimeter     1         1\n")
    expect refused.stdout.ends_with("""
      Turned down, this amplifier could drive a perimeter with 52 good seats, giving up:
        Chair #23  (6, 4)  weak
        Chair #32  (6, 5)  weak

      A larger amplifier could drive a perimeter with 54 good seats
      and a spread of 2.7 dB. With 1 turn, it needs 4.17 A and 3.78 V.

      """)
  })
}

test "a seat that's weak anyway doesn't stop the current from being reduced" with scenarios {
  with_tool(() => {
    printed = run_changed(`"amps": 5, "volts": 14`, `"amps": 4.5, "volts": 10`).stdout
    expect printed.contains("Reduced  by 0.5 dB")
    expect printed.ends_with("""
        Greeter  (5.5, 0.6)  -10.8 dB  weak

      The best of each shape that the amplifier can drive:
        Shape         Compared  Rejected  Good  Spread   Turns  Current  Voltage  Wire
        perimeter     13        4         43    12.2 dB  1      4.47 A   6.43 V   71.0 m
        figure-eight  20        0         43    28.5 dB  1      2.85 A   7.60 V   107.0 m

      """)
  })
}

test "only the seating that needs it is reduced" with scenarios { check_case("one_reduced") }
