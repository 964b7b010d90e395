Most even layout: perimeter
  Turns  1
  Wire   40.0 m of 1.5 mm2 copper
  Seats  0 weak, 60 good, 0 too strong in all

Lay each turn through these points, in meters east and north:
  (0, 0) -> (12, 0) -> (12, 8) -> (0, 8) -> (0, 0)

Seating: Lunch
  Current  3.94 A (the amplifier has 5 A)
  Knob     none: even the lowest click needs too much voltage
  Voltage  3.38 V at 1600 Hz (it has 3.7 V)
  Seats    0 weak, 54 good, 0 too strong
  Spread   2.4 dB from the weakest seat to the strongest

Map of the 12 by 8 m room, with (0, 0) at the bottom left:
  +-----------------------------------------------------------------------+
  |                                                                       |
  |                                                                       |
  |                                                                       |
  |                                                                       |
  |           o     o     o     o     o     o     o     o     o           |
  |                                                                       |
  |                                                                       |
  |           o     o     o     o     o     o     o     o     o           |
  |                                                                       |
  |                                                                       |
  |           o     o     o     o     o     o     o     o     o           |
  |                                                                       |
  |                                                                       |
  |           o     o     o     o     o     o     o     o     o           |
  |                                                                       |
  |                                                                       |
  |           o     o     o     o     o     o     o     o     o           |
  |                                                                       |
  |                                                                       |
  |           o     o     o     o     o     o     o     o     o           |
  |                                                                       |
  |                                                                       |
  |                                                                       |
  +-----------------------------------------------------------------------+
  W weak   o good   S too strong   -|+ wire   # forbidden   . wall

Seating: Dance
  Current  4.27 A (the amplifier has 5 A)
  Reduced  by 1.0 dB to suit the amplifier
  Knob     none: even the lowest click needs too much voltage
  Voltage  3.66 V at 1600 Hz (it has 3.7 V)
  Seats    0 weak, 6 good, 0 too strong
  Spread   0.2 dB from the weakest seat to the strongest

Map of the 12 by 8 m room, with (0, 0) at the bottom left:
  +-----------------------------------------------------------------------+
  |                                                                       |
  |                                                                       |
  |                                                                       |
  |                                                                       |
  |                                                                       |
  |                                                                       |
  |                                                                       |
  |                                                                       |
  |                       o           o           o                       |
  |                                                                       |
  |                                                                       |
  |                                                                       |
  |                                                                       |
  |                                                                       |
  |                       o           o           o                       |
  |                                                                       |
  |                                                                       |
  |                                                                       |
  |                                                                       |
  |                                                                       |
  |                                                                       |
  |                                                                       |
  |                                                                       |
  +-----------------------------------------------------------------------+
  W weak   o good   S too strong   -|+ wire   # forbidden   . wall

The best of each shape that the amplifier can drive:
  Shape         Compared  Rejected  Good  Spread  Turns  Current        Voltage        Wire
  perimeter     1         0         60    2.4 dB  1      3.94 / 4.27 A  3.38 / 3.66 V  40.0 m
  figure-eight  0         0
