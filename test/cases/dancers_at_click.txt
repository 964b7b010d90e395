Most even layout: perimeter
  Turns  1
  Wire   68.0 m of 1.5 mm2 copper
  Seats  0 weak, 100 good, 4 too strong in all

Lay each turn through these points, in meters east and north:
  (0, 0) -> (20, 0) -> (20, 14) -> (0, 14) -> (0, 0)

Seating: Lunch
  Current  5.50 A (the amplifier has 7 A)
  Knob     click 9 of 12
  Voltage  8.37 V at 1600 Hz (it has 20 V)
  Seats    0 weak, 80 good, 4 too strong
  Spread   5.8 dB from the weakest seat to the strongest

Map of the 20 by 14 m room, with (0, 0) at the bottom left:
  +-----------------------------------------------------------------------+
  |                                                                       |
  |                                                                       |
  |    S   o   o  o   o  o   o                 o   o  o   o  o   o   S    |
  |                                                                       |
  |                                                                       |
  |                                                                       |
  |    o   o   o  o   o  o   o                 o   o  o   o  o   o   o    |
  |                                                                       |
  |                                                                       |
  |                                                                       |
  |    o   o   o  o   o  o   o                 o   o  o   o  o   o   o    |
  |                                                                       |
  |                                                                       |
  |    o   o   o  o   o  o   o                 o   o  o   o  o   o   o    |
  |                                                                       |
  |                                                                       |
  |                                                                       |
  |    o   o   o  o   o  o   o                 o   o  o   o  o   o   o    |
  |                                                                       |
  |                                                                       |
  |    S   o   o  o   o  o   o                 o   o  o   o  o   o   S    |
  |                                                                       |
  |                                                                       |
  |                                                                       |
  +-----------------------------------------------------------------------+
  W weak   o good   S too strong   -|+ wire   # forbidden   . wall

Seats that aren't good, against the standard 400 mA/m:
  West #1   (1.5, 2)    +3.5 dB  too strong
  West #36  (1.5, 12)   +3.5 dB  too strong
  East #7   (18.5, 2)   +3.5 dB  too strong
  East #42  (18.5, 12)  +3.5 dB  too strong

Seating: Dance
  Current  5.50 A (the amplifier has 7 A)
  Knob     click 9 of 12
  Warning  at that click: 6 weak, 14 good, 0 too strong
  Voltage  8.37 V at 1600 Hz (it has 20 V)
  Seats    0 weak, 20 good, 0 too strong
  Spread   0.9 dB from the weakest seat to the strongest

Map of the 20 by 14 m room, with (0, 0) at the bottom left:
  +-----------------------------------------------------------------------+
  |                                                                       |
  |                                                                       |
  |                                                                       |
  |                                                                       |
  |                                                                       |
  |                                                                       |
  |                                                                       |
  |                        o     o    o    o     o                        |
  |                                                                       |
  |                                                                       |
  |                        o     o    o    o     o                        |
  |                                                                       |
  |                        o     o    o    o     o                        |
  |                                                                       |
  |                                                                       |
  |                        o     o    o    o     o                        |
  |                                                                       |
  |                                                                       |
  |                                                                       |
  |                                                                       |
  |                                                                       |
  |                                                                       |
  |                                                                       |
  |                                                                       |
  +-----------------------------------------------------------------------+
  W weak   o good   S too strong   -|+ wire   # forbidden   . wall

Seats that change at click 9, against the standard 400 mA/m:
  Floor #8   (10, 6.5)    -3.2 dB  weak
  Floor #7   (8.5, 6.5)   -3.1 dB  weak
  Floor #9   (11.5, 6.5)  -3.1 dB  weak
  Floor #12  (8.5, 8)     -3.1 dB  weak
  Floor #13  (10, 8)      -3.1 dB  weak
  Floor #14  (11.5, 8)    -3.1 dB  weak

The best of each shape that the amplifier can drive:
  Shape         Compared  Rejected  Good  Spread      Turns  Current  Voltage  Wire
  perimeter     3         0         100   5.8 dB      1      5.50 A   8.37 V   68.0 m
  figure-eight  1         0         100   over 60 dB  1      3.80 A   9.53 V   96.0 m
