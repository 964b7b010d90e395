# Notes

## Rules that must always hold
1. The wire is one closed circuit, laid a whole number of times. That one wire, with one number of
   turns, serves every seating.
2. The wire stays on the routes that we permitted, and never touches a forbidden area.
3. We're never told to use a layout that needs more current or voltage than our amplifier has, in
   any seating.
4. Every seat is counted once in each seating that has it, as weak, good or too strong, and no weak
   seat is hidden from us.
5. No layout that was compared, and that our amplifier can drive, is more even than the one we get.
6. The level and the verdict given for a seat are what the printed wire and turns, and its
   seating's printed current, make there.
7. Reducing the current never costs us a good seat, and never leaves us over either rating.
8. A layout that makes a field in every seating is never rejected if, with some allowed number of
   turns, our amplifier can drive each seating at some step with all of its good seats still good.
9. Without `--one-current`, no seating gets fewer good seats than any other current, in steps of
   0.1 dB, would give it from that wire.
10. Any click that we're given is one that our knob has.
11. With `--one-current`, every seating has the same Knob line.
12. Apart from its Knob and Warning lines, and its lists of the seats that change at a click, a
    report is the same with `clicks` as without.
13. Every seat that's weak at the click we're given is listed as weak.
14. What we're told our amplifier could drive, turned down, fits both ratings in every seating.
15. Only a seat's mark can hide a forbidden area on the map.

## Other rules
These are the ones that neither SPEC.md nor README.md gives.

### The file
- Lengths go up to 1,000 m, and an ear is at least 0.1 m up. Ratings are 0.001 to 1,000, and `mm2`
  is 0.01 to 100. `rows`, `columns` and `max_turns` are whole numbers from 1 to 1,000.
- A file is refused if it has an unknown field, anything outside the room, or a seating with no
  seats or with two at the same place and height. Shared seats count as part of each seating, and
  come first in it. A seat may be in a forbidden area, and two seatings may use the same place.
- Each seating needs its `seats`, even if that list is empty. Seatings' names are compared exactly,
  so "Lunch" and "lunch" are different. A file without `seatings` is treated as one seating.
- A block's seats are numbered from #1, west to east and then south to north.

### Layouts
- A perimeter is any ring along the routes, and needn't follow the walls or enclose every seat.
- A wire may not run along the edge of a forbidden area.
- A figure-eight is a ring with one crossing inside it. The wire runs along the crossing twice, in
  the same direction. Or it's two rings that meet at one corner, where the wire crosses itself.
  Rings that don't touch aren't joined.
- A search that's cut short compares the outermost ring, alone and with each straight crossing, the
  layouts with the fewest bends at junctions, and every plain rectangle. The rectangles count as
  perimeters, and the report's last lines don't name them apart.
- If there are over 100,000 rectangles, counting those that the search had already found, it takes
  those whose sides lie on 25 of the routes' lines each way: the first, the last, and the others
  evenly picked by their order. A way with fewer lines keeps them all.
- A layout's spread is the widest of its seatings'. Spreads of over 60 dB count as equal, and weak
  and too strong seats count alike.

### Turns and currents
- A seating's full current makes the most seats good, and puts 400 mA/m midway between the weakest
  and the strongest of those. If two currents serve equally many seats, the smaller is used.
- The voltage is for 1,600 Hz, and includes the lead's resistance and inductance. Turns are taken to
  lie in the same place, which overstates the voltage for several of them.
- For a given number of turns, each seating is reduced by the fewest steps of 0.1 dB that fit both
  ratings. That number will do if every seat that's good at the full current stays good. A layout
  gets the one whose largest reduction is least, and then the fewest. It's rejected if none will do,
  or if some seating has no field at any seat, even if it's the only layout.
- With `--one-current`, the full current and its reduction are those for all the seatings' seats as
  one list, with a seat in it once for each seating that has it.
- A reduced layout is ranked like any other, and all its figures are the reduced ones, in the table
  too. Only the heading, or the block of each seating that's reduced, says "Reduced".

### Advice on a rejected layout
- Advice on a larger amplifier is for the most even layout, and says what its largest full current
  needs, rounded up.
- A layout is turned down by the same rule for turns and steps as it's reduced, except that good
  seats may be lost. It needs a field in every seating. The report names the most even one, which
  isn't subject to rules 5 and 7, and takes no account of `clicks`.
- The seats that it gives up are all those that aren't good at its unrounded current, even if they
  weren't good at the full one. They're in the file's order, each after its seating's name, if any.

### Clicks
- Of two clicks that are equally near, the lower is given. Distances are exact, for the current and
  `amps` as the Current line has them. The Knob line comes just before the Voltage line, with any
  Warning line between them. If it says "none", the rest of the report is still printed.
- Seats are judged at a click's exact current, and compared with their verdicts at the printed one.
  A change for the better brings a warning too. The seats that change are listed after any other
  list, with their levels at the click, weakest first and then in the file's order. Rule 6 is about
  a seating's own map and list, and not this one or the seats that are given up.

### Printing
- Levels are rounded to 0.1 dB before they're judged, so -3.0 dB and +3.0 dB are good. One below
  -60 dB prints as "no signal".
- A current or a voltage is printed with two places, or more if that would put it over a rating or
  over half a percent out. A seating's current also gets more if fewer would need too much voltage,
  or change any of its seats' verdicts, or with `--one-current` any in any seating. It's rounded to
  the nearest, with the fewest places that will do.
- The counts, the spread, the voltage and the ranking are for the current before it's rounded, so
  the spread can be 0.1 dB from that of the levels in a seating's list.
- A map cell with several seats shows weak before too strong, and too strong before good. If the
  wire shares a cell with a forbidden area, a line under every seating's map says so, even where a
  seat's mark covers that cell.
