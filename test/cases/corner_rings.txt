Most even layout: figure-eight
  Turns    1
  Current  3.24 A (the amplifier has 10 A)
  Voltage  4.08 V at 1600 Hz (it has 20 V)
  Wire     60.0 m of 1.5 mm2 copper
  Seats    0 weak, 6 good, 0 too strong
  Spread   0.5 dB from the weakest seat to the strongest

Lay each turn through these points, in meters east and north:
  (0, 0) -> (10, 0) -> (10, 10) -> (20, 10) -> (20, 5) ->
  (0, 5) -> (0, 0)

Map of the 20 by 10 m room, with (0, 0) at the bottom left:
  ....................................+-----------------------------------+
  .                                   |                                   |
  .                                   |                                   |
  .                                   |                                   |
  .                                   |                                   |
  .                                   |          o      o      o          |
  .                                   |                                   |
  .                                   |                                   |
  .                                   |                                   |
  +-----------------------------------------------------------------------+
  |                                   |                                   .
  |                                   |                                   .
  |                                   |                                   .
  |                                   |                                   .
  |          o      o      o          |                                   .
  |                                   |                                   .
  |                                   |                                   .
  |                                   |                                   .
  +-----------------------------------+....................................
  W weak   o good   S too strong   -|+ wire   # forbidden   . wall

All seats, against the standard 400 mA/m:
  West #1  (3, 2.5)   0.0 dB   good
  West #2  (5, 2.5)   -0.2 dB  good
  West #3  (7, 2.5)   +0.3 dB  good
  East #1  (13, 7.5)  +0.3 dB  good
  East #2  (15, 7.5)  -0.2 dB  good
  East #3  (17, 7.5)  0.0 dB   good

The best of each shape that the amplifier can drive:
  Shape         Compared  Rejected  Good  Spread   Turns  Current  Voltage  Wire
  perimeter     2         0         3     34.8 dB  1      3.39 A   2.12 V   30.0 m
  figure-eight  1         0         6     0.5 dB   1      3.24 A   4.08 V   60.0 m
