# Notes

## Open questions about the spec
- **May the current be turned down to suit the amplifier?** Not today. A layout "needs" the current
  that puts 400 mA/m in the middle of its good seats. So a 4.5 A amplifier is refused a loop that
  wants 4.74 A, even if every seat would still be good at 4.5 A. Allowing it would spare some
  committees a larger amplifier, and leave their weakest seats less margin for steel in the floor.
- **Does the floor away from the seats matter?** Not today. Only listed seats are judged, so the
  loop may leave out a dance floor, or be much too strong there. For now, list dancers as seats.
- **Is a weak seat worse than one that's too strong?** Not today. They count alike, and a tie
  between currents goes to the smaller. Ranking by the fewest weak seats would let more people hear.
- **Must the lead avoid the forbidden areas?** It isn't routed, drawn or checked, and its length is
  taken as given, wherever the loop lies. To do more, the file would have to place the amplifier.
- **Do two rings that don't touch make a figure-eight?** Not today, even with a route between them,
  so the seats in one may all be weak. A twisted pair could join them. For now, permit two routes
  between them.
- **What is "most even"?** The layout that gets the most seats within 3 dB of the standard field.
  Among those, it's the one with the smallest spread from its weakest seat to its strongest. By
  spread alone, one hopeless seat would choose the layout for everyone else.
- **What is "weak" or "too strong"?** The spec gives no numbers, so these follow the usual figures
  for hearing loops (IEC 60118-4): a vertical field of 400 mA/m, give or take 3 dB.
- **May a wire run along the edge of a forbidden area?** No. If it could, a wire along a wall would
  pass straight across a doorway that's marked as forbidden.
- **May a room or a route be slanted or curved?** No. The room is a rectangle, and routes run
  parallel to its walls. For another shape, give the rectangle around it, and routes that stay inside.

## Rules that must always hold
1. The wire is one closed circuit, laid a whole number of times.
2. The wire stays on the routes that we permitted, and never touches a forbidden area.
3. We're never told to use a layout that needs more current or voltage than our amplifier has.
4. Every seat is counted once, as weak, good or too strong, and no weak seat is hidden from us.
5. No layout that was compared, and that our amplifier can drive, is more even than the one we get.
6. The level and the verdict given for a seat are what the printed wire, turns and current make
   there.

## Other rules
- A perimeter is any ring along the routes, and needn't follow the walls or enclose every seat.
- A figure-eight is a ring with one crossing inside it. The wire runs along the crossing twice, in
  the same direction. Or it's two rings that meet at one corner, where the wire crosses itself.
- The lead adds wire, resistance and inductance. Turns are taken to lie in the same place, which
  overstates the voltage for several of them.
- The current puts 400 mA/m midway between the weakest and the strongest good seat. If two currents
  serve equally many seats, the smaller is used.
- Levels are rounded to 0.1 dB before they're judged, so -3.0 dB and +3.0 dB are good. One below
  -60 dB prints as "no signal".
- A listed level is for the printed current. The counts, the spread, the voltage and the ranking are
  for the current before it's rounded, so the spread can be 0.1 dB from that of the listed levels.
- A layout with no field at any seat counts as rejected.
- A current or a voltage is printed with two places, or more if that would put it over a rating or
  over half a percent out. A layout's current also gets more if fewer would need too much voltage,
  or change any seat's verdict. It's rounded to the nearest, with the fewest places that will do.
- If a rejected layout is more even than the chosen one, the report says what it would need,
  rounded up.
- Seats that aren't good are listed weakest first. A map cell with several seats shows weak before
  too strong, and too strong before good.
- A block's seats are numbered from #1, west to east and then south to north.
- A file is refused if it has an unknown field, no seats, anything outside the room, or two seats at
  the same place and height. A seat may be in a forbidden area.
- Lengths go up to 1,000 m, and an ear is at least 0.1 m up. Ratings are 0.001 to 1,000, and `mm2`
  is 0.01 to 100. `rows`, `columns` and `max_turns` go up to 1,000.
