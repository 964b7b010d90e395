# Hearing loop layout

Lays out a hearing loop for a hall. Given the room, the seats, the permitted wire routes and the
amplifier's ratings, it works out the magnetic field at every seat for the perimeter and
figure-eight layouts that the routes allow. It prints the most even one that the amplifier can
drive, with its turns, current, voltage and wire length, and a map of the weak seats.

    stet release -o out/hearing-loop    # builds it
    out/hearing-loop examples/lunch.json

[examples/lunch.txt](examples/lunch.txt) is what that prints. `--all-seats` lists every seat's
level. With no file, it reads standard input. It exits with 0 if it prints a layout, even one with
weak seats, 1 if there's none, 2 for a bad file or option, and 3 if its output was lost.

## Describing a hall
```json
{
  "room": {"width": 16, "length": 10},
  "amplifier": {"amps": 5, "volts": 12},
  "routes": [
    [[0, 0], [16, 0], [16, 10], [0, 10], [0, 0]],
    [[2, 0], [2, 1], [5, 1], [5, 0]],
    [[8, 0], [8, 10]]
  ],
  "forbidden": [{"name": "Door", "from": [3, 0], "to": [4, 0.5]}],
  "seats": [
    {"name": "West", "at": [2, 3], "columns": 5, "rows": 5, "spacing": [1, 1]},
    {"name": "East", "at": [10, 3], "columns": 5, "rows": 5, "spacing": [1, 1]},
    {"name": "Caller", "at": [13, 8.5], "height": 1.7}
  ]
}
```
Lengths are in meters, to the millimeter. A point is `[east, north]` from the south-west corner.

| Field | What it says |
|-|-|
| `room` | Its `width` from west to east, and its `length` from south to north. |
| `amplifier` | The most `amps` and `volts` that it supplies, as RMS values and not peaks. |
| `routes` | Lines of points that wire may follow, parallel to the walls. They join wherever they touch or cross. A figure-eight needs one across the room, ideally along an aisle. |
| `forbidden` | Optional. Rectangles that wire mustn't touch, each given by two opposite corners. Add a route for the way around. |
| `seats` | A seat `at` a point, or a block of `columns` and `rows` that starts there. `spacing` is `[0.6, 1]` unless you give it. `height` is that of the ear: 1.2 unless you give it, and about 1.7 for a dancer. |
| `wire` | Optional. `mm2` is the copper's cross-section (1.5), `max_turns` the most turns that you'd lay (10), and `lead` the length of the twisted pair from the amplifier to the loop (0). |

## How it decides
A seat is **good** if its vertical field is within 3 dB of 400 mA/m, and otherwise **weak** or
**too strong**. Each layout gets the current that makes the most seats good, and the fewest turns
with which the amplifier can supply that at 1,600 Hz. If no number of turns will do, it's rejected.
The **most even** layout has the most good seats, then the smallest spread from weakest to
strongest, and then the least wire.

Up to about five routes each way, it compares every layout, in a few seconds. With more, it compares
those with the fewest bends at junctions, and says so. `--effort N` looks further. At its most, 20,
that can take a minute and 4 GB of memory.

The field is that of a wire in free space. Steel in a floor weakens it, so check the laid loop with
a field meter.

## How far to trust it
**Proved**
- A layout's segments join end to end, and the last returns to the start.
- The chosen layout's calculated current and voltage are within the amplifier's ratings. A layout's
  turns are a whole number, and the fewest that fit, if any up to `max_turns` do.
- The counts of weak, good and too strong add up to the number of seats, and each counts just the
  levels in its range.
- Given the compared designs, the choice is one that the amplifier can drive, if there's any, and
  none that it can drive is more even.
- The step that marks seats on the map leaves a `W` in each weak seat's cell, even a shared one.

**Checked on every run**, by a check that's proved to miss no point
- The chosen wire touches no forbidden area.

**Only tested**
- The field, against a textbook formula and two other ways of summing it.
- The resistance, inductance and voltage, against handbook formulas.
- That the search keeps to the routes and finds each layout once, against a brute-force model.
- That no other current makes more seats good.
- Reading the file, and printing the report and the map. A separate checker reads the reports for
  300 random halls, and works out the path, the wire length and each seat's level for itself.
