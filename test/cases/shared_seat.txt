Most even layout: perimeter
  Turns  1
  Wire   50.0 m of 1.5 mm2 copper, including both wires of the 5 m lead
  Seats  1 weak, 7 good, 0 too strong in all

Lay each turn through these points, in meters east and north:
  (0, 0) -> (12, 0) -> (12, 8) -> (0, 8) -> (0, 0)

Seating: Bingo
  Current  4.03 A (the amplifier has 6 A)
  Voltage  3.84 V at 1600 Hz (it has 12 V)
  Seats    1 weak, 3 good, 0 too strong
  Spread   13.6 dB from the weakest seat to the strongest

Map of the 12 by 8 m room, with (0, 0) at the bottom left:
  +-----------------------------------------------------------------------+
  |                                                                       |
  |                                                                       |
  |                                                     #############     |
  |                                                     #############     |
  |                                                     #############     |
  |                                                     #############     |
  |                                                     #############     |
  |                                                     #############     |
  |                                                     #############     |
  |                                                                       |
  |                                                                       |
  |                       o           o                                   |
  |                                                                       |
  |                                                                       |
  |                                                                       |
  |                                                                       |
  |                                                                       |
  |                                                           o           |
  |                                                                       |
  |                                                                       |
  |                                                                       |
  |                                                                       |
  |                                                                       |
  +W----------------------------------------------------------------------+
  W weak   o good   S too strong   -|+ wire   # forbidden   . wall

All seats, against the standard 400 mA/m:
  Piano     (10, 2)     +1.2 dB   good
  Table #1  (4, 4)      -0.7 dB   good
  Table #2  (6, 4)      -1.1 dB   good
  Door      (0.1, 0.1)  -12.4 dB  weak

Seating: Dance
  Current  4.17 A (the amplifier has 6 A)
  Voltage  3.97 V at 1600 Hz (it has 12 V)
  Seats    0 weak, 3 good, 0 too strong
  Spread   3.0 dB from the weakest seat to the strongest

Map of the 12 by 8 m room, with (0, 0) at the bottom left:
  +-----------------------------------------------------------------------+
  |                                                                       |
  |                                                                       |
  |                                                     #############     |
  |                                                     #############     |
  |                                                     #############     |
  |                                                     #############     |
  |                                                     #############     |
  |                                                     #############     |
  |                                                     #############     |
  |                                                                       |
  |                                                                       |
  |                       o           o                                   |
  |                                                                       |
  |                                                                       |
  |                                                                       |
  |                                                                       |
  |                                                                       |
  |                                                           o           |
  |                                                                       |
  |                                                                       |
  |                                                                       |
  |                                                                       |
  |                                                                       |
  +-----------------------------------------------------------------------+
  W weak   o good   S too strong   -|+ wire   # forbidden   . wall

All seats, against the standard 400 mA/m:
  Piano  (10, 2)  +1.5 dB  good
  Floor  (6, 4)   -1.5 dB  good
  Rest   (4, 4)   -0.4 dB  good

Seating: Practice
  Current  3.51 A (the amplifier has 6 A)
  Voltage  3.34 V at 1600 Hz (it has 12 V)
  Seats    0 weak, 1 good, 0 too strong
  Spread   0.0 dB from the weakest seat to the strongest

Map of the 12 by 8 m room, with (0, 0) at the bottom left:
  +-----------------------------------------------------------------------+
  |                                                                       |
  |                                                                       |
  |                                                     #############     |
  |                                                     #############     |
  |                                                     #############     |
  |                                                     #############     |
  |                                                     #############     |
  |                                                     #############     |
  |                                                     #############     |
  |                                                                       |
  |                                                                       |
  |                                                                       |
  |                                                                       |
  |                                                                       |
  |                                                                       |
  |                                                                       |
  |                                                                       |
  |                                                           o           |
  |                                                                       |
  |                                                                       |
  |                                                                       |
  |                                                                       |
  |                                                                       |
  +-----------------------------------------------------------------------+
  W weak   o good   S too strong   -|+ wire   # forbidden   . wall

All seats, against the standard 400 mA/m:
  Piano  (10, 2)  0.0 dB  good

The best of each shape that the amplifier can drive:
  Shape         Compared  Rejected  Good  Spread   Turns  Current               Voltage               Wire
  perimeter     1         0         7     13.6 dB  1      4.03 / 4.17 / 3.51 A  3.84 / 3.97 / 3.34 V  50.0 m
  figure-eight  0         0
