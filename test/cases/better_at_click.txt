Most even layout: perimeter
  Turns    1
  Current  4.07 A (the amplifier has 5.78 A)
  Knob     click 1 of 1
  Warning  at that click: 0 weak, 2 good, 0 too strong
  Voltage  3.50 V at 1600 Hz (it has 12 V)
  Wire     40.0 m of 1.5 mm2 copper
  Seats    1 weak, 1 good, 0 too strong
  Spread   6.1 dB from the weakest seat to the strongest

Lay each turn through these points, in meters east and north:
  (0, 0) -> (12, 0) -> (12, 8) -> (0, 8) -> (0, 0)

Map of the 12 by 8 m room, with (0, 0) at the bottom left:
  +-----------------------------------------------------------------------+
  |                                                                       |
  |                                                                       |
  |                                                                       |
  |                                                                       |
  |                                                                       |
  |                                                                       |
  |                                                                       |
  |                                                                       |
  |                                                                       |
  |                                                                       |
  |                                                                       |
  |                                                                       |
  |                                                                       |
  |                                                                       |
  |                                                                       |
  |                                                                       |
  |                                                                       |
  |                                   o                                   |
  |                                                                       |
  |                                                                       |
  |                                                                       |
  |                                                                       |
  |                                                                       |
  +---W-------------------------------------------------------------------+
  W weak   o good   S too strong   -|+ wire   # forbidden   . wall

Seats that aren't good, against the standard 400 mA/m:
  B  (0.6, 0.1)  -6.1 dB  weak

Seats that change at click 1, against the standard 400 mA/m:
  B  (0.6, 0.1)  -3.0 dB  good

The best of each shape that the amplifier can drive:
  Shape         Compared  Rejected  Good  Spread  Turns  Current  Voltage  Wire
  perimeter     1         0         1     6.1 dB  1      4.07 A   3.50 V   40.0 m
  figure-eight  0         0
