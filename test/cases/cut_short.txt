Most even layout: perimeter
  Turns    1
  Current  3.55 A (the amplifier has 4 A)
  Reduced  by 1.8 dB to suit the amplifier
  Voltage  3.69 V at 1600 Hz (it has 3.7 V)
  Wire     48.0 m of 1.5 mm2 copper
  Seats    0 weak, 54 good, 0 too strong
  Spread   1.9 dB from the weakest seat to the strongest

Lay each turn through these points, in meters east and north:
  (7, 6) -> (23, 6) -> (23, 14) -> (7, 14) -> (7, 6)

Map of the 30 by 20 m room, with (0, 0) at the bottom left:
  .........................................................................
  .                                                                       .
  .                                                                       .
  .                                                                       .
  .                                                                       .
  .                                                                       .
  .                                                                       .
  .                +-------------------------------------+                .
  .                |                                     |                .
  .                |        o  o o  o o o  o o  o        |                .
  .                |        o  o o  o o o  o o  o        |                .
  .                |        o  o o  o o o  o o  o        |                .
  .                |                                     |                .
  .                |        o  o o  o o o  o o  o        |                .
  .                |        o  o o  o o o  o o  o        |                .
  .                |        o  o o  o o o  o o  o        |                .
  .                |                                     |                .
  .                +-------------------------------------+                .
  .                                                                       .
  .                                                                       .
  .                                                                       .
  .                                                                       .
  .                                                                       .
  .                                                                       .
  .........................................................................
  W weak   o good   S too strong   -|+ wire   # forbidden   . wall

The best of each shape that the amplifier can drive:
  Shape         Compared  Rejected  Good  Spread  Turns  Current  Voltage  Wire
  perimeter     97650     88041     54    1.9 dB  1      3.55 A   3.69 V   48.0 m
  figure-eight  2252      2252

A larger amplifier could drive a perimeter with 54 good seats
and a spread of 0.7 dB. With 1 turn, it needs 10.00 A and 22.08 V.

With so many routes, only the outermost layouts and those with the fewest bends
were compared. To look further, list fewer routes or raise --effort.
