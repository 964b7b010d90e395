Most even layout: perimeter
  Turns  2
  Wire   104.0 m of 1.5 mm2 copper
  Seats  0 weak, 60 good, 0 too strong in all

Lay each turn through these points, in meters east and north:
  (0, 0) -> (16, 0) -> (16, 10) -> (0, 10) -> (0, 0)

Seating: Lunch
  Current  2.18 A (the amplifier has 5 A)
  Voltage  8.85 V at 1600 Hz (it has 12 V)
  Seats    0 weak, 40 good, 0 too strong
  Spread   3.5 dB from the weakest seat to the strongest

Map of the 16 by 10 m room, with (0, 0) at the bottom left:
  +-----------------------------------------------------------------------+
  |                                                                       |
  |                                                                       |
  |                                                                       |
  |      o   o    o   o    o                     o    o   o    o   o      |
  |                                                                       |
  |                                                                       |
  |                                                                       |
  |                                                                       |
  |      o   o    o   o    o                     o    o   o    o   o      |
  |                                                                       |
  |                                                                       |
  |                                                                       |
  |      o   o    o   o    o                     o    o   o    o   o      |
  |                                                                       |
  |                                                                       |
  |                                                                       |
  |                                                                       |
  |      o   o    o   o    o                     o    o   o    o   o      |
  |                                                                       |
  |                                                                       |
  |                                                                       |
  +-----------------------------------------------------------------------+
  W weak   o good   S too strong   -|+ wire   # forbidden   . wall

Seating: Dance
  Current  2.78 A (the amplifier has 5 A)
  Voltage  11.27 V at 1600 Hz (it has 12 V)
  Seats    0 weak, 20 good, 0 too strong
  Spread   1.0 dB from the weakest seat to the strongest

Map of the 16 by 10 m room, with (0, 0) at the bottom left:
  +-----------------------------------------------------------------------+
  |                                                                       |
  |                                                                       |
  |                                                                       |
  |                                                                       |
  |                     o      o      o      o     o                      |
  |                                                                       |
  |                                                                       |
  |                                                                       |
  |                     o      o      o      o     o                      |
  |                                                                       |
  |                                                                       |
  |                     o      o      o      o     o                      |
  |                                                                       |
  |                                                                       |
  |                     o      o      o      o     o                      |
  |                                                                       |
  |                                                                       |
  |                                                                       |
  |                                                                       |
  |                                                                       |
  |                                                                       |
  +-----------------------------------------------------------------------+
  W weak   o good   S too strong   -|+ wire   # forbidden   . wall

The best of each shape that the amplifier can drive:
  Shape         Compared  Rejected  Good  Spread      Turns  Current        Voltage         Wire
  perimeter     3         0         60    3.5 dB      2      2.18 / 2.78 A  8.85 / 11.27 V  104.0 m
  figure-eight  1         0         56    over 60 dB  1      3.35 / 3.89 A  6.09 / 7.07 V   72.0 m
