// How many places a current is printed with, and that the levels are for those.
import server/scenarios
import ../main { run_changed, run_room, with_tool }

const middle_seat = `{"name": "Middle", "at": [6, 4]}`

test "no current in the report is rounded to more than the amplifier has" with scenarios {
  with_tool(() => {
    printed = run_changed(`"amps": 5`, `"amps": 2.366`).stdout
    expect printed.contains("Current  2.366 A (the amplifier has 2.366 A)")
    expect not printed.contains("2.37 A")
  })
}

test "the current gets another place where two would make a good seat weak" with scenarios {
  with_tool(() => {
    corner = `{"name": "Corner", "at": [0.3, 0.2]}`
    printed = run_room(8, 3.0, 20.0, "{middle_seat}, {corner}").stdout
    expect printed.contains("  Turns    3\n  Current  2.152 A (the amplifier has 3 A)\n")
    expect printed.contains("(6, 4)      +3.0 dB  good\n  Corner  (0.3, 0.2)  -3.0 dB  good\n")
    expect printed.contains("6.0 dB  3      2.152 A  14.36 V  120.0 m\n")
  })
}

test "levels are for the printed current, which isn't lengthened to keep them" with scenarios {
  with_tool(() => {
    bench = `{"name": "Bench", "at": [0.8, 1], "columns": 4}`
    printed = run_room(8, 3.0, 20.0, "{middle_seat}, {bench}").stdout
    expect printed.contains("  Current  1.97 A (the amplifier has 3 A)\n  Voltage  5.99 V")
    expect printed.contains("  Spread   2.6 dB")
    expect printed.contains("""
      All seats, against the standard 400 mA/m:
        Middle    (6, 4)    -1.3 dB  good
        Bench #1  (0.8, 1)  +0.7 dB  good
        Bench #2  (1.4, 1)  +1.3 dB  good
        Bench #3  (2, 1)    +1.0 dB  good
        Bench #4  (2.6, 1)  +0.7 dB  good
      """)
  })
}
