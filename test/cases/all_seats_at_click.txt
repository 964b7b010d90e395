Most even layout: perimeter
  Turns    1
  Current  4.73 A (the amplifier has 10 A)
  Knob     click 1 of 3
  Warning  at that click: 3 weak, 3 good, 0 too strong
  Voltage  4.06 V at 1600 Hz (it has 12 V)
  Wire     40.0 m of 1.5 mm2 copper
  Seats    2 weak, 4 good, 0 too strong
  Spread   7.4 dB from the weakest seat to the strongest

Lay each turn through these points, in meters east and north:
  (0, 0) -> (12, 0) -> (12, 8) -> (0, 8) -> (0, 0)

Map of the 12 by 8 m room, with (0, 0) at the bottom left:
  +-----------------------------------------------------------------------+
  |                                                                       |
  |                                                                       |
  |                                                                       |
  |                                                                       |
  |                                                                       |
  |                                                                       |
  |                                                                       |
  |                                                                       |
  |                                                                       |
  |                                                                       |
  |                                                                       |
  |                                   o                                   |
  |                                                                       |
  |                                                                       |
  |                                                                       |
  |                                                                       |
  |                                                                       |
  |                                                                       |
  |                                                                       |
  |                                   o                                   |
  |     o                                                                 |
  |                                                                       |
  |  o                                W                                   |
  +-----------------------------------W-----------------------------------+
  W weak   o good   S too strong   -|+ wire   # forbidden   . wall

All seats, against the standard 400 mA/m:
  Middle  (6, 4)      +0.3 dB  good
  Side    (6, 1.2)    +1.7 dB  good
  Corner  (0.5, 0.3)  -2.6 dB  good
  Wall    (6, 0.15)   -4.8 dB  weak
  Nook    (1, 1)      +2.6 dB  good
  Edge    (6, 0.22)   -3.6 dB  weak

Seats that change at click 1, against the standard 400 mA/m:
  Corner  (0.5, 0.3)  -5.6 dB  weak

The best of each shape that the amplifier can drive:
  Shape         Compared  Rejected  Good  Spread  Turns  Current  Voltage  Wire
  perimeter     1         0         4     7.4 dB  1      4.73 A   4.06 V   40.0 m
  figure-eight  0         0
