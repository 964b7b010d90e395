# Notes

## Rules that must always hold
1. The wire is one closed circuit, laid a whole number of times. That one wire, with one number of
   turns, serves every seating.
2. The wire stays on the routes that we permitted, and never touches a forbidden area.
3. We're never told to use a layout that needs more current or voltage than our amplifier has, in
   any seating.
4. Every seat is counted once in each seating that has it, as weak, good or too strong, and no weak
   seat is hidden from us.
5. No layout that was compared, and that our amplifier can drive, is more even than the one we get.
6. The level and the verdict given for a seat are what the printed wire and turns, and its
   seating's printed current, make there.
7. Reducing the current never costs us a good seat, and never leaves us over either rating.
8. A layout that makes a field in every seating is never rejected if, with some allowed number of
   turns, our amplifier can drive each seating at some step with all of its good seats still good.
9. Without `--one-current`, no seating gets fewer good seats than any other current, in steps of
   0.1 dB, would give it from that wire.
10. Any click that we're given is one that our knob has.
11. With `--one-current`, every seating has the same Knob line.
12. Apart from its Knob and Warning lines, and its lists of the seats that change at a click, a
    report is the same with `clicks` as without.
13. Every seat that's weak at the click we're given is listed as weak.
14. What we're told our amplifier could drive, turned down, fits both ratings in every seating.
15. Only a seat's mark can hide a forbidden area on the map.

## Other rules
- Only listed seats are judged, so a loop may leave out a dance floor, or be much too strong there.
- A seat is good at a vertical field of 400 mA/m, give or take 3 dB.
- The most even layout has the most good seats, and then the smallest spread from its weakest seat
  to its strongest. Weak and too strong count alike, and spreads of over 60 dB count as equal.
- A layout's counts are the sums over its seatings, and its spread is the widest of theirs. A file
  without `seatings` is treated as one seating.
- The room is a rectangle, and routes run parallel to its walls.
- A wire may not run along the edge of a forbidden area.
- A perimeter is any ring along the routes, and needn't follow the walls or enclose every seat.
- A figure-eight is a ring with one crossing inside it. The wire runs along the crossing twice, in
  the same direction. Or it's two rings that meet at one corner, where the wire crosses itself.
  Rings that don't touch aren't joined.
- The limit of 100,000 rectangles counts those that the search had already found. They're compared
  at any `--effort`, and count as perimeters. The report's last lines don't name them apart from
  the layouts "with the fewest bends".
- The lead is a given length. It isn't routed, drawn or checked against the forbidden areas.
- The lead adds wire, resistance and inductance. Turns are taken to lie in the same place, which
  overstates the voltage for several of them.
- A seating's full current puts 400 mA/m midway between its weakest and its strongest good seat. If
  two currents serve equally many seats, the smaller is used.
- For a given number of turns, each seating is reduced by the fewest steps of 0.1 dB that fit both
  ratings. That number will do if every seat that's good at the full current stays good. A layout
  gets the one whose largest reduction is least, and then the fewest. If none will do, the layout is
  rejected.
- With `--one-current`, the full current and its reduction are those for all the seatings' seats as
  one list, with a seat in it once for each seating that has it. That may leave a seating with no
  good seat.
- A reduced layout is ranked like any other, and isn't counted as rejected. Its current, voltage and
  levels are the reduced ones, in the table too. Only the heading, or the block of each seating
  that's reduced, says "Reduced", and by how much.
- Levels are rounded to 0.1 dB before they're judged, so -3.0 dB and +3.0 dB are good. One below
  -60 dB prints as "no signal".
- Rule 6 is about a seating's own map and list. The seats that change at a click are given for that
  click, and those that are given up for the layout that's turned down.
- The counts, the spread, the voltage and the ranking are for the current before it's rounded, so
  the spread can be 0.1 dB from that of the levels in a seating's list.
- A layout with no field at any seat of some seating counts as rejected, even if it's the only one.
- A current or a voltage is printed with two places, or more if that would put it over a rating or
  over half a percent out. A seating's current also gets more if fewer would need too much voltage,
  or change any of its seats' verdicts, or with `--one-current` any in any seating. It's rounded to
  the nearest, with the fewest places that will do.
- With `clicks`, a Knob line comes just before each Voltage line. Of the clicks that fit both
  ratings, it gives the one whose current is nearest to the printed current, or the lower of two.
  Distances are exact, for the current and `amps` as the Current line has them. So a lower click
  is given when the nearest needs too much voltage.
- Seats are judged at a click's exact current, and compared with their verdicts at the printed one.
  Any change brings the Warning line and the list, even one for the better. Seats with the same
  level are listed in the file's order.
- If even click 1 needs too much voltage, the Knob line says so. The rest of the report is still
  printed, but the exit code is 1.
- Each rejected layout with a field in every seating is also turned down, by the same rule for turns
  and steps, except that good seats may be lost. If the most even of those has more good seats than
  the chosen layout, or has any when there's none, the report names the seats that it gives up. It's
  only advice, so rules 5 and 7 don't apply to it, and it takes no account of `clicks`.
- The seats that are given up are all those that aren't good at the unrounded current, even if they
  weren't good at the full one. They're in the file's order, with a seating's shared seats first.
- If a rejected layout is more even than the chosen one, the report says what its largest full
  current would need, rounded up.
- Under a map, seats that aren't good are listed weakest first. A map cell with several seats shows
  weak before too strong, and too strong before good.
- The note that the wire passes close to `#` is under every seating's map, even where a seat's mark
  covers the cell that they share.
- A block's seats are numbered from #1, west to east and then south to north.
- A file is refused if it has an unknown field, anything outside the room, or a seating with no
  seats or with two at the same place and height. Shared seats count as part of each seating. A seat
  may be in a forbidden area.
- There are 1 to 12 `seatings`, if any. Each needs its `seats`, even if that list is empty. Their
  names may not repeat, and are compared exactly, so "Lunch" and "lunch" are different.
- Lengths go up to 1,000 m, and an ear is at least 0.1 m up. Ratings are 0.001 to 1,000, and `mm2`
  is 0.01 to 100. `rows`, `columns`, `max_turns` and `clicks` are whole numbers from 1 to 1,000.
