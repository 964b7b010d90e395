Most even layout: perimeter
  Turns    1
  Current  3.94 A (the amplifier has 4 A)
  Voltage  3.38 V at 1600 Hz (it has 3.7 V)
  Wire     40.0 m of 1.5 mm2 copper
  Seats    0 weak, 54 good, 0 too strong
  Spread   2.4 dB from the weakest seat to the strongest

Lay each turn through these points, in meters east and north:
  (0, 0) -> (12, 0) -> (12, 8) -> (0, 8) -> (0, 0)

Map of the 12 by 8 m room, with (0, 0) at the bottom left:
  +-----------------------------------------------------------------------+
  |                                                                       |
  |                                                                       |
  |                                                                       |
  |                                                                       |
  |           o     o     o     o     o     o     o     o     o           |
  |                                                                       |
  |                                                                       |
  |           o     o     o     o     o     o     o     o     o           |
  |                                                                       |
  |                                                                       |
  |           o     o     o     o     o     o     o     o     o           |
  |                                                                       |
  |                                                                       |
  |           o     o     o     o     o     o     o     o     o           |
  |                                                                       |
  |                                                                       |
  |           o     o     o     o     o     o     o     o     o           |
  |                                                                       |
  |                                                                       |
  |           o     o     o     o     o     o     o     o     o           |
  |                                                                       |
  |                                                                       |
  |                                                                       |
  +-----------------------------------------------------------------------+
  W weak   o good   S too strong   -|+ wire   # forbidden   . wall

The best of each shape that the amplifier can drive:
  Shape         Compared  Rejected  Good  Spread  Turns  Current  Voltage  Wire
  perimeter     1         0         54    2.4 dB  1      3.94 A   3.38 V   40.0 m
  figure-eight  0         0
