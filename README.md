# Hearing loop layout

A hearing loop is a wire that's laid on the floor around a room and connected to an amplifier. Its
magnetic field carries the sound from a microphone straight to people's hearing aids. A seat where
the field is too weak or too strong gets poor sound, so it matters where the wire goes.

This program plans a loop for a hall. You tell it about the room, the seats, where wire may go and
what your amplifier can supply. It tries rings of wire, which it calls *perimeters*, and
*figure-eights*, and works out the field at every seat. Then it tells you which one to lay, how
much wire to buy and what current to set.

## An example
[examples/lunch.json](examples/lunch.json) describes a hall that's set out for lunch:
```json
{
  "room": {"width": 18, "length": 12},
  "amplifier": {"amps": 5, "volts": 14},
  "wire": {"mm2": 1.5, "lead": 4},
  "routes": [
    [[0, 0], [18, 0], [18, 12], [0, 12], [0, 0]],
    [[2, 0], [2, 1.5], [6, 1.5], [6, 0]],
    [[18, 9], [14, 9], [14, 12]],
    [[9, 0], [9, 12]],
    [[0, 6], [18, 6]]
  ],
  "forbidden": [
    {"name": "Main doors", "from": [3, 0], "to": [5, 1]},
    {"name": "Kitchen hatch", "from": [15, 10], "to": [18, 12]}
  ],
  "seats": [
    {"name": "Rose table", "at": [2, 3], "columns": 6, "rows": 2, "spacing": [1, 1.3]},
    {"name": "Lily table", "at": [2, 8], "columns": 6, "rows": 2, "spacing": [1, 1.3]},
    {"name": "Iris table", "at": [11, 3], "columns": 6, "rows": 2, "spacing": [1, 1.3]},
    {"name": "Fern table", "at": [11, 8], "columns": 2, "rows": 3, "spacing": [1.3, 1]},
    {"name": "Piano", "at": [16, 7.5]},
    {"name": "Greeter", "at": [5.5, 0.6]}
  ]
}
```
From the top of this project, build the program and run it on that file:
```sh
stet build -o out/hearing-loop
out/hearing-loop examples/lunch.json
```
It prints this report:
```text
Most even layout: perimeter
  Turns    1
  Current  4.73 A (the amplifier has 5 A)
  Voltage  6.81 V at 1600 Hz (it has 14 V)
  Wire     71.0 m of 1.5 mm2 copper, including both wires of the 4 m lead
  Seats    1 weak, 43 good, 0 too strong
  Spread   12.2 dB from the weakest seat to the strongest

Lay each turn through these points, in meters east and north:
  (0, 0) -> (2, 0) -> (2, 1.5) -> (6, 1.5) -> (6, 0) ->
  (18, 0) -> (18, 9) -> (14, 9) -> (14, 12) -> (0, 12) ->
  (0, 0)

Map of the 18 by 12 m room, with (0, 0) at the bottom left:
  +-------------------------------------------------------+...#############
  |                                                       |   #############
  |                                                       |   #############
  |                                                       |   #############
  |                                           o    o      |   #############
  |       o   o   o   o   o   o                           |               .
  |                                           o    o      +---------------+
  |                                                                       |
  |       o   o   o   o   o   o               o    o                      |
  |                                                               o       |
  |                                                                       |
  |                                                                       |
  |                                                                       |
  |                                                                       |
  |                                                                       |
  |       o   o   o   o   o   o               o   o   o   o   o   o       |
  |                                                                       |
  |                                                                       |
  |       o   o   o   o   o   o               o   o   o   o   o   o       |
  |                                                                       |
  |                                                                       |
  |       +---------------+                                               |
  |       |   #########   |                                               |
  |       |   ######### W |                                               |
  +-------+...#########...+-----------------------------------------------+
  W weak   o good   S too strong   -|+ wire   # forbidden   . wall

Seats that aren't good, against the standard 400 mA/m:
  Greeter  (5.5, 0.6)  -10.3 dB  weak

The best of each shape that the amplifier can drive:
  Shape         Compared  Rejected  Good  Spread   Turns  Current  Voltage  Wire
  perimeter     13        4         43    12.2 dB  1      4.73 A   6.81 V   71.0 m
  figure-eight  20        0         43    28.5 dB  1      2.85 A   7.60 V   107.0 m
```

## Reading the report
A seat is **good** if its field is within 3 dB of the standard strength, 400 mA/m. Otherwise it's
**weak** or **too strong**. The **most even** layout has the most good seats. If several tie, it's
the one with the smallest **spread** from its weakest seat to its strongest, and then the one that
takes the least wire.

- The first lines say what to do. Here you'd buy 71 m of wire, lay it once around (one *turn*), and
  set the amplifier to 4.73 A.
- The points give the wire's path, in order. Go by them, and not by the map, which is too coarse to
  show a small detour. The map draws a forbidden area over the wire, and seats over both.
- The list under the map names the seats that aren't good, with the weakest first. Here the greeter
  sits by the doors, outside the loop, and would hear poorly.
- The table shows the best layout of each shape. A layout is **rejected** if your amplifier can't
  drive it.

If the amplifier is a little too small, the current is **reduced**, so long as every good seat
stays good. The first lines then say so:

    Reduced  by 0.4 dB to suit the amplifier

If a rejected layout would be more even than the one you get, the report says what a larger
amplifier would need to drive it. One awkward seat can get a layout rejected, so the program also
tries each rejected layout **turned down** until your amplifier can drive it, even if that costs
good seats. If that would serve more seats than you'd otherwise get, the report says so:

    Turned down, this amplifier could drive a perimeter with 54 good seats, giving up:
      Greeter  (6, 0.3)  weak

That's only advice. If you can do without those seats, leave them out of the file and run it again.
To leave out part of a block of seats, split the block.

## Describing your hall
Lengths are in meters, to the millimeter. A point is `[east, north]` from the south-west corner.

| Field | What it says |
|-|-|
| `room` | Its `width` from west to east, and its `length` from south to north. |
| `amplifier` | The most `amps` and `volts` that it supplies, as RMS values and not peaks. `clicks` is optional, and says how many equal clicks its knob has, from 1 to 1,000. |
| `routes` | Lines of points that wire may follow, parallel to the walls. They join wherever they touch or cross. A figure-eight needs one across the room, ideally along an aisle. |
| `forbidden` | Optional. Rectangles that wire mustn't touch, each given by two opposite corners, `from` and `to`, and a `name` if you like. Add a route for the way around. |
| `seats` | Each entry has a `name`, and is a seat `at` a point, or a block of `columns` and `rows` that starts there. `spacing` is `[0.6, 1]` unless you give it. `height` is that of the ear: 1.2 unless you give it, and about 1.7 for a dancer. |
| `seatings` | Optional. 1 to 12 ways of using the hall, each with a `name` and its own `seats`. |
| `wire` | Optional. `mm2` is the copper's cross-section (1.5), `max_turns` the most turns that you'd lay (10), and `lead` the length of the twisted pair from the amplifier to the loop (0). |

### Several seatings
The wire is laid once, but a hall may be used for both lunches and dances. List each use under
`seatings`, with a different name, as [examples/seatings.json](examples/seatings.json) does. The
program then chooses one wire for them all, and gives each seating its own current, map and list, as
in [examples/seatings.txt](examples/seatings.txt). It adds up the good seats of all the seatings, so
a large seating counts for more than a small one.

With `seatings`, the top-level `seats` may be empty or left out. Any that it lists, such as a
pianist's, are shared, which means that they count once in every seating.

### A knob with clicks
If your amplifier's knob isn't marked in amps, give its number of `clicks`. The last click supplies
all of `amps`, and the others are equal steps up to it. Each seating then gets a Knob line:

    Current  2.18 A (the amplifier has 5 A)
    Knob     click 9 of 20

That's the click nearest to the current, of those that the amplifier has enough voltage for. If even
the first click needs too much, the line says "none".

The rest of the report is for the Current line, and not for the click. If the click would change
whether any seat is weak, good or too strong, a warning gives the counts at that click, and the
seats that change are listed under the map:

    Warning  at that click: 12 weak, 42 good, 0 too strong

## Options and exit codes
Run it as `hearing-loop [OPTIONS] [FILE]`. With no file, it reads standard input.

| Option | What it does |
|-|-|
| `--all-seats` | Lists the level at every seat. |
| `--one-current` | Gives every seating the same current, in case nobody can reset the amplifier between uses. It changes nothing for a file without `seatings`. |
| `--effort N` | Searches N times as far, if there are too many layouts to compare. N is from 1 to 20, and is 1 unless you give it. |

| Exit code | What it means |
|-|-|
| 0 | It printed a layout, which may still have weak seats. |
| 1 | There's no layout, or some seating has no click that can be used. |
| 2 | The file or an option was wrong. |
| 3 | The output couldn't be written. |
| 141 | The output went to a pipe that was closed. |

## Cautions
- **Nothing has been compared with a real loop.** The program works out the vertical field of a
  wire in free space. Steel in a floor weakens that, so check the laid loop with a field meter. A
  reduced current leaves less margin for steel.
- Only the seats that you list are judged, so a loop may leave out a dance floor, or be much too
  strong there.
- The lead from the amplifier isn't routed or drawn, so keep it out of forbidden areas yourself.
- With `--one-current`, a seating may get fewer good seats than its own current would give it, or
  even none. A coarse knob can cost good seats too, so look for the Warning line.
- With up to about five routes each way, it compares every layout, in a few seconds. With more, it
  compares only some, and says so. A few well-chosen routes can do better than a fine grid.
- A high `--effort` is costly. With seven routes each way and about 150 seats, `--effort 20` takes
  half a minute and 2 GB of memory. With 12 such seatings it takes two or three minutes and 5 GB,
  and more seats take longer still.
- A fine grid of routes takes about two seconds for each thousand seats. A route with thousands of
  corners can take minutes at any effort, so follow a curved wall in steps of 10 cm or more.

## How far to trust it
**Proved.** Stet's prover has shown that these hold for every hall:
- The wire is one closed circuit, with the same whole number of turns for every seating.
- The calculated current and voltage are within your amplifier's ratings. That goes for the chosen
  layout, the best of each shape, a layout that's turned down and any click that you're given.
- No layout that was compared, and that your amplifier can drive, is more even than the one you get.
- Reducing a current never costs a good seat. A layout that makes a field in every seating is only
  rejected if no allowed number of turns would do, even with reduced currents.
- Raising or lowering a seating's current, in steps of 0.1 dB, gives it no more good seats, not
  counting seats with no field at all. With `--one-current`, that holds for all the seats together.
  A current between two steps sometimes gives a few more.
- Each seat is counted once in its seating, and its level is the one that the printed wire, turns
  and current make. Every seat that's weak, at that current or at the click, is picked for a list.
- You're given the nearest click that fits the ratings, and with `--one-current` every seating gets
  the same one.
- Only a seat's mark can hide a forbidden area on the map.

The proofs take the formulas for the field, the current and the voltage as they're written. They
stop where the figures are put into words, and they don't show that the program never crashes.

**Checked on every run.** If one of these failed, the program would stop without printing a layout:
- The chosen wire stays on your routes, and touches no forbidden area.
- Each printed current and voltage is within half a percent of the calculated one, and is within
  your ratings unless it's advice on a larger amplifier.
- Rounding a current doesn't change whether any seat is weak, good or too strong.

**Only tested.** These are checked on examples, and most of them also on hundreds of random halls,
against a separate, slow version of the program:
- The formulas agree with textbook ones, and with other ways of working them out.
- The search finds the layouts that it should.
- The file and the options are read correctly, and the report and the map are printed correctly.
- Before any reduction, the current puts the standard strength midway between the good seats.
- A layout is turned down no further than it has to be, and the right seats are given up.
- Giving `clicks` changes nothing in the report but the Knob lines, the warnings and their lists.

## For programmers
[NOTES.md](NOTES.md) has the rules that must always hold, and the finer ones that this page leaves
out. The claim for each of those numbered rules has its number in a comment, and most are in
[src/plan_rules.stet](src/plan_rules.stet), [src/tuning.stet](src/tuning.stet) and
[src/briefing.stet](src/briefing.stet). Rule 12 is only tested.

The tests in src/runs/ run the whole command, with a file for each feature. The scripts in test/ run
the built program on very large halls, and on random ones, which they check against
[test/model.py](test/model.py). `stet prove --thorough` checks the proofs, and
`stet test --thorough --scripts` runs the tests.
