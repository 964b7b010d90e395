Most even layout: perimeter
  Turns  2
  Wire   80.0 m of 1.5 mm2 copper
  Seats  0 weak, 54 good, 0 too strong in all

Lay each turn through these points, in meters east and north:
  (0, 0) -> (12, 0) -> (12, 8) -> (0, 8) -> (0, 0)

Seating: Lunch
  Current  1.64 A (the amplifier has 3 A)
  Reduced  by 1.6 dB to suit the amplifier
  Knob     click 10 of 20
  Warning  at that click: 12 weak, 42 good, 0 too strong
  Voltage  4.98 V at 1600 Hz (it has 5 V)
  Seats    0 weak, 54 good, 0 too strong
  Spread   2.4 dB from the weakest seat to the strongest

Map of the 12 by 8 m room, with (0, 0) at the bottom left:
  +-----------------------------------------------------------------------+
  |                                                                       |
  |                                                                       |
  |                                                                       |
  |                                                                       |
  |           o     o     o     o     o     o     o     o     o           |
  |                                                                       |
  |                                                                       |
  |           o     o     o     o     o     o     o     o     o           |
  |                                                                       |
  |                                                                       |
  |           o     o     o     o     o     o     o     o     o           |
  |                                                                       |
  |                                                                       |
  |           o     o     o     o     o     o     o     o     o           |
  |                                                                       |
  |                                                                       |
  |           o     o     o     o     o     o     o     o     o           |
  |                                                                       |
  |                                                                       |
  |           o     o     o     o     o     o     o     o     o           |
  |                                                                       |
  |                                                                       |
  |                                                                       |
  +-----------------------------------------------------------------------+
  W weak   o good   S too strong   -|+ wire   # forbidden   . wall

Seats that change at click 10, against the standard 400 mA/m:
  Seat #23  (6, 3.5)  -3.6 dB  weak
  Seat #32  (6, 4.5)  -3.6 dB  weak
  Seat #22  (5, 3.5)  -3.5 dB  weak
  Seat #24  (7, 3.5)  -3.5 dB  weak
  Seat #31  (5, 4.5)  -3.5 dB  weak
  Seat #33  (7, 4.5)  -3.5 dB  weak
  Seat #21  (4, 3.5)  -3.2 dB  weak
  Seat #25  (8, 3.5)  -3.2 dB  weak
  Seat #30  (4, 4.5)  -3.2 dB  weak
  Seat #34  (8, 4.5)  -3.2 dB  weak
  Seat #14  (6, 2.5)  -3.1 dB  weak
  Seat #41  (6, 5.5)  -3.1 dB  weak

The best of each shape that the amplifier can drive:
  Shape         Compared  Rejected  Good  Spread  Turns  Current  Voltage  Wire
  perimeter     1         0         54    2.4 dB  2      1.64 A   4.98 V   80.0 m
  figure-eight  0         0
