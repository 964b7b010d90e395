# Notes

## Open questions about the spec
- **What is "most even"?** The layout that gets the most seats within 3 dB of the standard field.
  Among those, it's the one with the smallest spread from its weakest seat to its strongest. By
  spread alone, one hopeless seat would choose the layout for everyone else.
- **What is "weak" or "too strong"?** The spec gives no numbers, so these follow the usual figures
  for hearing loops (IEC 60118-4): a vertical field of 400 mA/m, give or take 3 dB.
- **May a wire run along the edge of a forbidden area?** No. If it could, a wire along a wall would
  pass straight across a doorway that's marked as forbidden.
- **May a room or a route be slanted or curved?** No. The room is a rectangle, and routes run
  parallel to its walls. For another shape, give the rectangle around it, and routes that stay inside.

## Rules that must always hold
1. The wire is one closed circuit, laid a whole number of times.
2. The wire stays on the routes that we permitted, and never touches a forbidden area.
3. We're never told to use a layout that needs more current or voltage than our amplifier has.
4. Every seat is counted once, as weak, good or too strong, and no weak seat is hidden from us.
5. No layout that was compared, and that our amplifier can drive, is more even than the one we get.
6. The level given for a seat is what the printed wire, turns and current make there.
