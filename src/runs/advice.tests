// Advice on a rejected layout: a larger amplifier, or turning it down.
import server/scenarios
import ../main { check_case, run_changed, with_tool }

test "an amplifier that's too small gets no layout, and is told what one needs" with scenarios {
  with_tool(() => {
    outcome = run_changed(`"volts": 14`, `"volts": 1`)
    expect outcome.exit_code == 1
    expect outcome.stdout == """
      No layout: the amplifier can't drive any of those that were compared.

      The best of each shape that the amplifier can drive:
        Shape         Compared  Rejected  Good  Spread  Turns  Current  Voltage  Wire
        perimeter     13        13
        figure-eight  20        20

      A larger amplifier could drive a perimeter with 43 good seats
      and a spread of 12.2 dB. With 1 turn, it needs 4.74 A and 6.81 V.

      """
  })
}

test "an amplifier with what the report says is needed can drive that layout" with scenarios {
  with_tool(() => {
    too_small = run_changed(`"amps": 5, "volts": 14`, `"amps": 3.5, "volts": 6.81`).stdout
    expect too_small.contains("it needs 4.74 A and 6.81 V")
    just_short = run_changed(`"amps": 5, "volts": 14`, `"amps": 4.73, "volts": 6.81`).stdout
    expect just_short.contains("Reduced  by 0.1 dB") and not just_short.contains("it needs")
    printed = run_changed(`"amps": 5, "volts": 14`, `"amps": 4.74, "volts": 6.81`).stdout
    expect printed.contains("Spread   12.2 dB") and not printed.contains("A larger amplifier")
    expect not printed.contains("Reduced")
  })
}

test "advice on a larger amplifier is for the largest full current" with scenarios {
  check_case("too_small", exit_code: 1)
}

test "with no layout, we hear which seats our amplifier could serve, turned down" with scenarios {
  check_case("greeter", exit_code: 1)
}

test "a layout that's better turned down is named, but isn't chosen" with scenarios {
  check_case("greeter_smaller_loop")
}

test "a shared seat is given up in each seating" with scenarios {
  check_case("greeter_shared", "--one-current", exit_code: 1)
}
