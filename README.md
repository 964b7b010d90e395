# Hearing loop layout

Lays out a hearing loop for a hall. Given the room, the seats, the permitted wire routes and the
amplifier's ratings, it works out the magnetic field at every seat for the perimeter and
figure-eight layouts that the routes allow. It prints the most even one that the amplifier can
drive, with its turns, current, voltage and wire length, and a map of the weak seats.

    stet release -o out/hearing-loop    # builds it
    out/hearing-loop examples/lunch.json

[examples/lunch.txt](examples/lunch.txt) is what that prints. `--all-seats` lists every seat's
level. With no file, it reads standard input. It exits with 0 if it prints a layout, even one with
weak seats, 1 if there's none or no click of the knob can drive it, 2 for a bad file or option, and
3 if its output was lost. A closed pipe ends it with 141.

## Describing a hall
```json
{
  "room": {"width": 16, "length": 10},
  "amplifier": {"amps": 5, "volts": 12},
  "routes": [
    [[0, 0], [16, 0], [16, 10], [0, 10], [0, 0]],
    [[2, 0], [2, 1], [5, 1], [5, 0]],
    [[8, 0], [8, 10]]
  ],
  "forbidden": [{"name": "Door", "from": [3, 0], "to": [4, 0.5]}],
  "seats": [
    {"name": "West", "at": [2, 3], "columns": 5, "rows": 5, "spacing": [1, 1]},
    {"name": "East", "at": [10, 3], "columns": 5, "rows": 5, "spacing": [1, 1]},
    {"name": "Caller", "at": [13, 8.5], "height": 1.7}
  ]
}
```
Lengths are in meters, to the millimeter. A point is `[east, north]` from the south-west corner.

| Field | What it says |
|-|-|
| `room` | Its `width` from west to east, and its `length` from south to north. |
| `amplifier` | The most `amps` and `volts` that it supplies, as RMS values and not peaks. `clicks` is optional: how many equal clicks its knob has, a whole number from 1 to 1,000. See below. |
| `routes` | Lines of points that wire may follow, parallel to the walls. They join wherever they touch or cross. A figure-eight needs one across the room, ideally along an aisle. |
| `forbidden` | Optional. Rectangles that wire mustn't touch, each given by two opposite corners. Add a route for the way around. |
| `seats` | A seat `at` a point, or a block of `columns` and `rows` that starts there. `spacing` is `[0.6, 1]` unless you give it. `height` is that of the ear: 1.2 unless you give it, and about 1.7 for a dancer. |
| `seatings` | Optional. 1 to 12 ways of using the hall, each with a `name` and its own `seats`. See below. |
| `wire` | Optional. `mm2` is the copper's cross-section (1.5), `max_turns` the most turns that you'd lay (10), and `lead` the length of the twisted pair from the amplifier to the loop (0). |

## How it decides
A seat is **good** if its vertical field is within 3 dB of 400 mA/m, and otherwise **weak** or
**too strong**. A layout's **full current** makes the most seats good, and puts 400 mA/m midway
between the weakest and the strongest of them. The layout gets the fewest turns with which the
amplifier can supply that at 1,600 Hz.

If no number of turns will do, the current is **reduced** by the fewest steps of 0.1 dB at which
some number does. Every good seat has to stay good, or the layout is rejected. A reduced layout is
ranked like any other, and all its figures are for the lower current, in the table too. If it's the
chosen one, the heading says so:

    Reduced  by 0.4 dB to suit the amplifier

Every seat is that much weaker, so a reduced loop has less margin for steel in the floor. Advice on
a larger amplifier is only given for a rejected layout, and says what its full current needs.

One awkward seat can get a layout rejected. So each rejected layout is also **turned down** until it
fits both ratings, whatever good seats that costs. If the most even of those has more good seats
than the chosen layout, or has any when there's no layout, the report says so:

    Turned down, this amplifier could drive a perimeter with 54 good seats, giving up:
      Greeter  (6, 0.3)  weak

It isn't chosen for you. If you can do without those seats, leave them out of the file and run
again, to get the wire and the current for the rest. To leave out part of a block, split the block.
With `seatings`, each row begins with its seating's name.

The **most even** layout has the most good seats, then the smallest spread from weakest to
strongest, and then the least wire. Spreads of over 60 dB count as equal.

The listed levels are for the current as it's printed. It has more than two places where fewer
would change a seat's verdict.

Up to about five routes each way, it compares every layout, in a few seconds. With more, it compares
the outermost ring, alone and with each straight crossing, the layouts with the fewest bends at
junctions, and every plain rectangle, and says that it was cut short. If there are over 100,000
rectangles, it takes those whose sides lie on **25 of the routes' lines each way**: the first, the
last, and the others evenly picked by their order. A way with fewer lines keeps them all.

A few well-chosen routes can still do better than a fine grid. `--effort N` looks further. At its
most, 20, that can take a minute and 4 GB of memory. The rectangles of a fine grid take about two
seconds for each thousand seats. A route with thousands of corners can take minutes at any effort,
so follow a curved wall in steps of 10 cm or more.

On the map, a forbidden area's `#` is drawn over the wire, and seats go on top. If the wire shares a
cell with a forbidden area, a line under the key says so. Go by the listed points there.

The field is that of a wire in free space. Steel in a floor weakens it, so check the laid loop with
a field meter.

## One loop for several seatings
The wire is laid once, so list each use of the hall under `seatings`:
```json
{
  "room": {"width": 16, "length": 10},
  "amplifier": {"amps": 5, "volts": 12},
  "routes": [[[0, 0], [16, 0], [16, 10], [0, 10], [0, 0]], [[8, 0], [8, 10]]],
  "seatings": [
    {"name": "Lunch", "seats": [
      {"name": "West", "at": [1.5, 2], "columns": 5, "rows": 4, "spacing": [1, 2]},
      {"name": "East", "at": [10.5, 2], "columns": 5, "rows": 4, "spacing": [1, 2]}
    ]},
    {"name": "Dance", "seats": [
      {"name": "Floor", "at": [5, 3], "columns": 5, "rows": 4, "spacing": [1.5, 1.5], "height": 1.7}
    ]}
  ]
}
```
For lunch alone, this hall would get a figure-eight that leaves four dancers with no signal. For
both it gets the perimeter, with 2.18 A for lunch and 2.78 A for a dance. The report gives the wire
once, and then each seating's current, map and seats, as in
[examples/seatings.txt](examples/seatings.txt).

With `seatings`, the top-level `seats` may be empty or left out. Any that it lists, such as a
pianist's, are **shared**: they come first in every seating, and count once in each. A seating's own
list may be empty only if there are shared seats. Different seatings may use the same place, but not
the same name.

- Every seating has the same circuit and turns, and its own full current.
- For a given number of turns, each seating is reduced by the fewest steps that fit both ratings.
  That number will do if no seating loses a good seat. The layout gets the one whose largest
  reduction is least, and then the fewest.
- A layout is rejected if no number will do, or if some seating has no field at any of its seats.
- Layouts are ranked by the good seats of all the seatings together, then by the widest of their
  spreads, and then by wire. So a large seating counts for more than a small one.
- Advice on a larger amplifier says what the largest full current needs.

If nobody can reset the amplifier between uses, pass `--one-current`. Every seating then gets the
current that all their seats would get as one list, with a shared seat in it once for each seating.
A seating may have fewer good seats than its own current would give it, or even none. The option
changes nothing for a file without `seatings`.

## Which click of the knob
If the amplifier's knob isn't marked in amps, say how many equal clicks it has, as in
`"amplifier": {"amps": 5, "volts": 12, "clicks": 20}`. Click k gives `amps` × k / `clicks`, so the
last gives all of `amps`. The report then has a Knob line before each Voltage line, one for each
seating:

    Current  2.18 A (the amplifier has 5 A)
    Knob     click 9 of 20
    Voltage  8.85 V at 1600 Hz (it has 12 V)

It gives the click whose current is nearest to the printed one, and the lower of two that are as
near. But it never gives a click that would need more voltage than the amplifier has. If the nearest
would, it gives the highest that doesn't. If even click 1 would, it exits with 1, and says:

    Knob     none: even the lowest click needs too much voltage

The voltage, the Seats line, the map and the usual list are for the Current line, and not for the
click. Here click 9 is 2.25 A, which makes every seat 0.3 dB stronger. If a click changes any seat's
verdict, a line straight after the Knob line gives the seating's counts at that click:

    Warning  at that click: 12 weak, 42 good, 0 too strong

The seats that change are then listed after that seating's map and any other list, weakest first,
with their levels and verdicts at the click. The rest of the report is the same as without `clicks`.

## How far to trust it
**Proved**
- A layout's wire is one closed circuit.
- If the amplifier can drive any layout that was compared, one of those is chosen. None of the
  others is more even, or as even with less wire. The same goes for the best of each shape.
- In every seating, the calculated current and voltage are within the amplifier's ratings, for the
  chosen layout and for the best of each shape. All the seatings have the same whole number of
  turns, up to `max_turns`.
- Reducing a current costs no good seat, and takes the fewest steps that fit the ratings with those
  turns. The turns are those whose largest reduction is least, and then the fewest.
- A layout with a field in every seating is only rejected if no allowed number of turns can drive
  it, even reduced, without losing a good seat.
- No current that's a whole number of 0.1 dB steps higher or lower gives a seating more good seats,
  not counting seats with no field at all. A current between two steps sometimes gives a few more
  (see [REVIEWS.md](REVIEWS.md)). With `--one-current`, this holds for all the seatings' seats
  together, and every seating gets the same current.
- The chosen layout's wire length, currents, voltages, counts and spreads are worked out from its
  own circuit. Each seat's level is for that circuit, its turns and its seating's printed current.
- Each seat is counted once in its seating, as weak, good or too strong, according to its level. A
  layout's counts are the sums of its seatings', and its spread is the widest of theirs.
- Advice on a larger amplifier is for the most even layout that was compared, at its full currents.
  There's advice just when the amplifier can't drive that layout, or any other that's as even.
- What we're told our amplifier could drive, turned down, is a rejected layout with more good seats
  than the chosen one. Its calculated current and voltage are within the ratings in every seating,
  and its counts are for those currents. If any rejected layout with a field in every seating has
  more good seats once it's turned down, we're told of one that's at least as even.
- The chosen click is one that the knob has, and its calculated current and voltage are within the
  ratings. Of the clicks that fit them, it's the nearest to the printed current, or the lower of
  two. A click is chosen if any fits. With `--one-current`, all the seatings get the same one.
- Every seat that's weak at that click is passed, as weak, to one of its seating's lists. A warning
  is worked out just when the click changes some seat's verdict, and has just the seats that change.
- A run that lays out a hall only exits with 0 if it has a layout, and with `clicks`, a click for
  every seating.
- The report describes the chosen layout, and leaves out no seating. Every weak seat is passed to
  its seating's list of seats. When seats are marked on the map, no other seat's mark hides a `W`.
- In the map's cells, every part of every forbidden area is a `#`, unless a seat is in that cell.
- The steps that read the file keep every seating and its name, every forbidden area in full, and
  just the stretches of route that were listed. A seating gets as many seats as were listed for it,
  shared ones included, with no two at the same place and height.

What the proofs leave out:
- That a click serves the seats as well as the Current line does. A coarse knob may serve none.
- The formulas for the field, the level, the current, a click's current, the impedance and a turn's
  length, which are taken as they're written.
- The search for layouts, the rest of reading the file, and how the report's text is put together.
  These are only tested, as listed below.
- That a run never stops with a panic.

**Checked on every run.** Each check is proved to let nothing wrong through. If one failed, the
program would stop without printing a layout.
- Every millimeter of the chosen wire is on a route, and it touches no forbidden area. The lead
  isn't checked, since the file doesn't say where it runs.
- The digits for a current or a voltage read back within half a percent of the calculated figure.
  For a layout that we could use, they're within the ratings, and so is the voltage that the rounded
  current needs. For one that's out of reach, they're at least what it needs.
- A seating's rounded current gives each of its seats the verdict that it was counted under.

**Only tested**
- The field, against a textbook formula and two other ways of summing it.
- The resistance, inductance and voltage, against handbook formulas and a sum of small steps.
- That the search finds every layout once, against brute-force models, for up to four routes each
  way. One of them checks that a search that's cut short still has the outermost rings.
- That such a search has each permitted rectangle once, against trying them all for up to seven
  routes each way, and which ones it has beyond 100,000.
- That a full current puts 400 mA/m midway between the good seats, and is the smaller of two that
  serve as many. Reductions and rejections start from that current.
- That a layout is turned down by the fewest steps, with the right turns, and the list of the seats
  that it gives up.
- How many layouts are counted as rejected, and the rest of what the exit codes mean.
- That advice on a larger amplifier is for the largest of the currents, and that `--one-current`
  is passed on from the command line.
- That `clicks` changes nothing but the Knob lines, the warnings and their lists, and that the
  digits of the current and of `amps` are read exactly when clicks are compared.
- The rest of reading the file, such as the ratings, `clicks` and where each seat is.
- Printing the report and the map, including that each seating's block has its own figures, click
  and Warning line, the counts on that line, and the order of each list.
- Which cell of the map a point is in, and the note that the wire passes close to a forbidden area.

A separate checker, [test/random_halls.py](test/random_halls.py), reads the reports for 600 random
halls, half of them measured to the millimeter and with fractional ratings. It checks the path, and
the weak seats and forbidden areas on the map, and works out the wire length, the voltage, each
seat's level and the current's digits for itself. It also assesses every layout, to see that the
choice, or a "No layout", is deserved, and turns down every rejected one. Each hall with a layout is
run again with ratings that only just do, and with ones that just don't, both for its own current
and for the lowest that it could be reduced to.
[test/random_seatings.py](test/random_seatings.py) does likewise for 150 halls with seatings, with
and without `--one-current`, and with ratings around the lowest currents.
[test/random_knobs.py](test/random_knobs.py) compares the reports for 600 halls with and without
`clicks`, and works out each Knob line, and each seat's level at the click, for itself. It also
tries ratings that make a tie, and ones that only just do for a click, or just don't.

Nothing has been compared with a real loop.
