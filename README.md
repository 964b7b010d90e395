# Hearing loop layout

Lays out a hearing loop for a hall. Given the room, the seats, the permitted wire routes and the
amplifier's ratings, it works out the magnetic field at every seat for the perimeter and
figure-eight layouts that the routes allow. It prints the most even one that the amplifier can
drive, with its turns, current, voltage and wire length, and a map of the weak seats.

    stet release -o out/hearing-loop    # builds it
    out/hearing-loop examples/lunch.json

[examples/lunch.txt](examples/lunch.txt) is what that prints. `--all-seats` lists every seat's
level. With no file, it reads standard input. It exits with 0 if it prints a layout, even one with
weak seats, 1 if there's none, 2 for a bad file or option, and 3 if its output was lost. A closed
pipe ends it with 141.

## Describing a hall
```json
{
  "room": {"width": 16, "length": 10},
  "amplifier": {"amps": 5, "volts": 12},
  "routes": [
    [[0, 0], [16, 0], [16, 10], [0, 10], [0, 0]],
    [[2, 0], [2, 1], [5, 1], [5, 0]],
    [[8, 0], [8, 10]]
  ],
  "forbidden": [{"name": "Door", "from": [3, 0], "to": [4, 0.5]}],
  "seats": [
    {"name": "West", "at": [2, 3], "columns": 5, "rows": 5, "spacing": [1, 1]},
    {"name": "East", "at": [10, 3], "columns": 5, "rows": 5, "spacing": [1, 1]},
    {"name": "Caller", "at": [13, 8.5], "height": 1.7}
  ]
}
```
Lengths are in meters, to the millimeter. A point is `[east, north]` from the south-west corner.

| Field | What it says |
|-|-|
| `room` | Its `width` from west to east, and its `length` from south to north. |
| `amplifier` | The most `amps` and `volts` that it supplies, as RMS values and not peaks. |
| `routes` | Lines of points that wire may follow, parallel to the walls. They join wherever they touch or cross. A figure-eight needs one across the room, ideally along an aisle. |
| `forbidden` | Optional. Rectangles that wire mustn't touch, each given by two opposite corners. Add a route for the way around. |
| `seats` | A seat `at` a point, or a block of `columns` and `rows` that starts there. `spacing` is `[0.6, 1]` unless you give it. `height` is that of the ear: 1.2 unless you give it, and about 1.7 for a dancer. |
| `wire` | Optional. `mm2` is the copper's cross-section (1.5), `max_turns` the most turns that you'd lay (10), and `lead` the length of the twisted pair from the amplifier to the loop (0). |

## How it decides
A seat is **good** if its vertical field is within 3 dB of 400 mA/m, and otherwise **weak** or
**too strong**. A layout's **full current** makes the most seats good, and puts 400 mA/m midway
between the weakest and the strongest of them. The layout gets the fewest turns with which the
amplifier can supply that at 1,600 Hz.

If no number of turns will do, the current is **reduced** by the fewest steps of 0.1 dB at which
some number does. Every good seat has to stay good, or the layout is rejected. A reduced layout is
ranked like any other, and all its figures are for the lower current, in the table too. If it's the
chosen one, the heading says so:

    Reduced  by 0.4 dB to suit the amplifier

Every seat is that much weaker, so a reduced loop has less margin for steel in the floor. Advice on
a larger amplifier is only given for a rejected layout, and says what its full current needs.

The **most even** layout has the most good seats, then the smallest spread from weakest to
strongest, and then the least wire. Spreads of over 60 dB count as equal.

The listed levels are for the current as it's printed. It has more than two places where fewer
would change a seat's verdict.

Up to about five routes each way, it compares every layout, in a few seconds. With more, it compares
the outermost ring, alone and with each straight crossing, and the layouts with the fewest bends at
junctions, and says so. A few well-chosen routes can then do better than a fine grid. `--effort N`
looks further. At its most, 20, that can take a minute and 4 GB of memory. A route with thousands of
corners can take minutes at any effort, so follow a curved wall in steps of 10 cm or more.

The field is that of a wire in free space. Steel in a floor weakens it, so check the laid loop with
a field meter.

## How far to trust it
**Proved**
- A layout's segments join end to end, and the last returns to the start.
- If the amplifier can drive any layout that the search found, one of those is chosen, and none that
  it can drive is more even, or as even with less wire. The same goes for the best of each shape.
  Those are the layouts that are counted as compared.
- The calculated current and voltage are within the amplifier's ratings, for the chosen layout and
  for the best of each shape. A layout's turns are a whole number, and the fewest that fit its
  current, if any up to `max_turns` do.
- Reducing a current costs no good seat, and takes the fewest steps that will do. A layout with a
  field at any seat is only rejected if no step that keeps its good seats fits both ratings, with
  any allowed number of turns.
- No other current, in steps of 0.1 dB, makes more of a layout's seats good. That leaves out seats
  with no field at all.
- The chosen layout's current, voltage, wire length, counts and spread are worked out from its own
  circuit, for the same current. Each seat's level is worked out from that circuit and its turns,
  for the current as it's rounded for printing.
- The counts of weak, good and too strong add up to the number of seats, and each counts just those
  of the seats' levels that are in its range.
- A layout is only named as out of reach if the amplifier can't drive it, and it's more even than
  the choice. If any that was compared is more even than the choice, the most even one is named.
  Its current is never a reduced one.
- The report's part on the layout is written for the chosen one. If any seat is weak, it makes a
  list of seats, from readings that include every weak one. The step that marks seats on the map
  leaves a `W` in each weak seat's cell, even a shared one.
- Once the JSON is parsed, the step that reads forbidden areas keeps each one whole, and the step
  that reads seats gives as many as were listed, with no two at the same place and height. The step
  that reads routes gives just the stretches from each listed point to the next.

The proofs take the formulas for the field, the level, the current, the impedance and a turn's
length as they're written. They don't cover the search, or how the report's text is put together.
Nor do they rule out that a run stops with a panic.

**Checked on every run.** Each check is proved to let nothing wrong through. If one failed, the
program would stop without printing a layout.
- Every millimeter of the chosen wire is on a route, and it touches no forbidden area. The lead
  isn't checked, since the file doesn't say where it runs.
- The digits for a current or a voltage read back within half a percent of the calculated figure.
  For a layout that we could use, they're within the ratings, and so is the voltage that the rounded
  current needs. For one that's out of reach, they're at least what it needs.
- A layout's rounded current gives every seat the verdict that it was counted under.

**Only tested**
- The field, against a textbook formula and two other ways of summing it.
- The resistance, inductance and voltage, against handbook formulas and a sum of small steps.
- That the search finds every layout once, against brute-force models, for up to four routes each
  way. One of them checks that a search that's cut short still has the outermost rings.
- How many layouts are counted as rejected, and the exit codes.
- The rest of reading the file, and printing the report and the map.

A separate checker, [test/random_halls.py](test/random_halls.py), reads the reports for 600 random
halls, half of them measured to the millimeter and with fractional ratings. It checks the path and
the weak seats on the map, and works out the wire length, the voltage, each seat's level and the
current's digits for itself. It also assesses every layout, to see that the choice, or a "No
layout", is deserved. Each hall with a layout is run again with ratings that only just do, and with
ones that just don't, both for its own current and for the lowest that it could be reduced to.

Nothing has been compared with a real loop.
