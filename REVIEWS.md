# Reviews

## 2027-01-08, of 8dd9cd8
One small bug, and three gaps for the owner to decide. The halls below all start like this:

    {"room": {"width": 12, "length": 8}, "routes": [[[0, 0], [12, 0], [12, 8], [0, 8], [0, 0]]],

### Bug: another current gives more good seats from the same wire
**Input**, run with `--all-seats`:

    "amplifier": {"amps": 10, "volts": 12},
    "seats": [{"name": "A", "at": [6, 2]}, {"name": "B", "at": [0.6, 0.1]}]}

**Right answer:** 2 good seats, as with 1 turn at 5.78 A, which needs 4.96 V. By test/model.py, A
then gets +3.04 dB and B -3.03 dB. NOTES.md rounds those to +3.0 and -3.0 dB, and calls both good.
Its must-hold rule 9 says that no seating gets fewer good seats than *any* other current would give.

**What it did:** 1 turn at 4.07 A, with "1 weak, 1 good". A is at 0.0 dB, and B at -6.1 dB.

It's minor, since the seats that would be gained are at the very edge of good, and the report is
true of the current that it prints. But it isn't rare: 57 of 300 random halls that were filled with
seats had such a current, which gained at most 3 seats. README.md only promises the best current
"in steps of 0.1 dB", but rule 9 and its ticket have no such limit.

### For the owner to decide
The first two have `"seats": [{"name": "Seat", "at": [2, 1.5], "columns": 9, "rows": 6,
"spacing": [1, 1]}]`. Each report says "0 weak, 54 good, 0 too strong", and exits with 0.

1. **Should the report warn when the click spoils good seats?** README.md and NOTES.md name this
   gap, but whoever reads the line that's taped to the amplifier won't know. It matters more than
   the bug. It's worst with a Reduced line, where the click above needs too much voltage, so the
   knob goes down further still. Rule 7 says that turning down never costs a good seat.

   | `amplifier` | Current | Knob | Seats at that click |
   |-|-|-|-|
   | `{"amps": 3, "volts": 5, "clicks": 20}` | 1.64 A | click 10 of 20 | 12 weak, 42 good |
   | `{"amps": 6, "volts": 3, "clicks": 5}` | 3.47 A | click 2 of 5 | all 54 weak |
   | `{"amps": 10, "volts": 12, "clicks": 1}` | 3.94 A | click 1 of 1 | all 54 too strong |

2. **Is it a success if no click can be used?** With `{"amps": 5, "volts": 3, "clicks": 1}`, the
   Knob line says "none", but the rest still tells us to lay the wire, though the only setting
   overloads the amplifier (rule 3). It takes a very coarse knob.
3. **Should `--one-current` be allowed to give up a whole seating?** Make those 54 seats one
   seating, and `{"name": "w", "at": [2, 0.1], "columns": 5}` another, with 5 A and 12 V. The second
   gets "5 weak, 0 good". README.md allows this, and the report shows it, but doesn't say that
   dropping the option would serve them.

### What was tried, and found right
- 6,000 random halls, from centimeters to 700 m, with overlapping, nested and broken routes, ears on
  the wire's line, extreme ratings and wires, 1 to 3 seatings, clicks and `--one-current`. None
  panicked. The layouts were counted by a separate search in all but the 20 largest, and test/model.py
  judged the outcome in all but 134. In the 684 of those that had a layout, the rejections, good
  seats, spread, verdicts and clicks all matched.
- The edges of `clicks` and `amps`, odd numbers and names, repeated keys and routes, a byte-order
  mark, rooms a millimeter wide, and the README's examples.
- A file that's empty, cut short, doubled, a folder, a link or a pipe, the report as input, and
  output that's full or closed.
- Time. Five routes each way take 3 s with 150 seats, and 11 s with 12 such seatings and 1,000
  turns. A curved wall in 10 cm steps takes 11 s. `--effort 20` on seven routes each way takes 24 s
  and 2 GB, but with 12 seatings 2 minutes and 5 GB, where README.md says a minute and 4 GB.

## 2027-01-08, of 43f08d5
No new bug, and three more gaps for the owner to decide. The code hasn't changed since the review
above, so its findings still stand. Each hall below is this one, with the changes that it names:

    {"room": {"width": 12, "length": 8}, "routes": [[[0, 0], [12, 0], [12, 8], [0, 8], [0, 0]]],
     "amplifier": {"amps": 4, "volts": 3.7},
     "seats": [{"name": "Seat", "at": [2, 1.5], "columns": 9, "rows": 6, "spacing": [1, 1]}]}

As it stands, it gets 1 turn at 3.94 A and 3.38 V, and all 54 seats are good.

### For the owner to decide
1. **Should one seat be able to cost everyone else their loop?** Add the seat
   `{"name": "Greeter", "at": [6, 0.3]}`. The report says "No layout", and advises a larger
   amplifier. Yet 3.94 A on the same wire still makes 54 of the 55 seats good. Add the route
   `[[3, 0], [3, 8]]` too, and it tells us to lay a smaller loop, with 12 weak seats and 43 good.

   This follows the ticket's rule that a layout is rejected if turning it down loses any good seat.
   But the report never says that our own amplifier would serve all but one. Of 300 random halls
   that were filled with seats, 189 got a layout. In 22 of those, a rejected layout had more good
   seats at a current that the amplifier can supply.
2. **Should a search that's cut short always try the plain rectangles?** Make the room 30 by 20 m,
   with a route every meter each way, and start the seats at `[11, 7.5]`. The report says "No
   layout", even with `--effort 20`, and advises an amplifier of 10.24 A and 23.59 V. Yet the
   rectangle from (9, 6) to (21, 14) is on those routes, and makes all 54 seats good at 3.94 A.
   With a route every 2 m, the program finds a layout with 54 good seats. README.md and the report's
   last lines do say to list fewer routes, but the advice to buy comes first.
3. **Should the map always show a forbidden area?** Forbid a doorsill, `{"from": [3, 0], "to":
   [4, 0.1]}`, and add the way around it, `[[2.5, 0], [2.5, 0.15], [4.5, 0.15], [4.5, 0]]`. The map
   has no `#`, and its wire runs straight through the doorway, since the detour is under half a row
   deep. The listed points are right, so this only misleads someone who goes by the map.

### What was tried, and found right
- 1,500 random halls with doors, pillars, aisles and up to four seatings. Each was mirrored, had its
  axes swapped, and had its routes split, doubled and shuffled and its seatings reversed. The
  table's counts, spreads and wire lengths never changed. More voltage never gave a less even layout.
- The advice on a larger amplifier, in the 852 of those that had any. With just the advised ratings,
  each got the promised good seats and spread, and no further advice.
- 296 mazes of routes with forbidden areas, 292 of which cut the search short. None panicked. By
  test/model.py, each printed path was closed and permitted, fit the ratings, and gave the listed
  levels. Half of them had routes along the walls and a middle aisle, and never did worse than with
  those alone. `--effort 3` was never worse than 1, in the 60 that tried it.
- Every seat's mark on 543 maps, against the list of seats.
- Bad, repeated and misspelled options, odd file names, and wide, combining and right-to-left names.
- Time. Grids of routes down to 0.3 m apart took about a second or less. A round hall in 10 cm
  steps, with up to four aisles each way, took at most 13 s.
