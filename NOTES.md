# Notes

## Open questions about the spec
None.

## Rules that must always hold
1. The wire is one closed circuit, laid a whole number of times.
2. The wire stays on the routes that we permitted, and never touches a forbidden area.
3. We're never told to use a layout that needs more current or voltage than our amplifier has.
4. Every seat is counted once, as weak, good or too strong, and no weak seat is hidden from us.
5. No layout that was compared, and that our amplifier can drive, is more even than the one we get.
6. The level and the verdict given for a seat are what the printed wire, turns and current make
   there.
7. Turning the current down never costs us a good seat, and never leaves us over either rating.
8. A layout is never rejected if, at some step and some allowed number of turns, our amplifier can
   drive it with all of its good seats still good.

## Other rules
- Only listed seats are judged, so a loop may leave out a dance floor, or be much too strong there.
- A seat is good at a vertical field of 400 mA/m, give or take 3 dB.
- The most even layout has the most good seats, and then the smallest spread from its weakest seat
  to its strongest. Weak and too strong count alike, and spreads of over 60 dB count as equal.
- The room is a rectangle, and routes run parallel to its walls.
- A wire may not run along the edge of a forbidden area.
- A perimeter is any ring along the routes, and needn't follow the walls or enclose every seat.
- A figure-eight is a ring with one crossing inside it. The wire runs along the crossing twice, in
  the same direction. Or it's two rings that meet at one corner, where the wire crosses itself.
  Rings that don't touch aren't joined.
- The lead is a given length. It isn't routed, drawn or checked against the forbidden areas.
- The lead adds wire, resistance and inductance. Turns are taken to lie in the same place, which
  overstates the voltage for several of them.
- A layout's full current puts 400 mA/m midway between the weakest and the strongest good seat. If
  two currents serve equally many seats, the smaller is used.
- A layout gets its full current if any allowed number of turns fits both ratings. Otherwise it's
  lowered by the fewest steps of 0.1 dB at which some number does, and has the fewest such turns.
  If a seat that's good at the full current wouldn't stay good, the layout is rejected.
- A reduced layout is ranked like any other, and isn't counted as rejected. Its current, voltage and
  levels are the reduced ones, in the table too. Only the heading says "Reduced", and by how much.
- Levels are rounded to 0.1 dB before they're judged, so -3.0 dB and +3.0 dB are good. One below
  -60 dB prints as "no signal".
- A listed level is for the printed current. The counts, the spread, the voltage and the ranking are
  for the current before it's rounded, so the spread can be 0.1 dB from that of the listed levels.
- A layout with no field at any seat counts as rejected.
- A current or a voltage is printed with two places, or more if that would put it over a rating or
  over half a percent out. A layout's current also gets more if fewer would need too much voltage,
  or change any seat's verdict. It's rounded to the nearest, with the fewest places that will do.
- If a rejected layout is more even than the chosen one, the report says what its full current would
  need, rounded up.
- Seats that aren't good are listed weakest first. A map cell with several seats shows weak before
  too strong, and too strong before good.
- A block's seats are numbered from #1, west to east and then south to north.
- A file is refused if it has an unknown field, no seats, anything outside the room, or two seats at
  the same place and height. A seat may be in a forbidden area.
- Lengths go up to 1,000 m, and an ear is at least 0.1 m up. Ratings are 0.001 to 1,000, and `mm2`
  is 0.01 to 100. `rows`, `columns` and `max_turns` go up to 1,000.
