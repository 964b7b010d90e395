Most even layout: perimeter
  Turns    1
  Current  3.98 A (the amplifier has 4 A)
  Reduced  by 0.6 dB to suit the amplifier
  Voltage  2.88 V at 1600 Hz (it has 3.7 V)
  Wire     34.0 m of 1.5 mm2 copper
  Seats    12 weak, 43 good, 0 too strong
  Spread   14.0 dB from the weakest seat to the strongest

Lay each turn through these points, in meters east and north:
  (3, 0) -> (12, 0) -> (12, 8) -> (3, 8) -> (3, 0)

Map of the 12 by 8 m room, with (0, 0) at the bottom left:
  ..................+-----------------------------------------------------+
  .                 |                                                     |
  .                 |                                                     |
  .                 |                                                     |
  .                 |                                                     |
  .           W     W     o     o     o     o     o     o     o           |
  .                 |                                                     |
  .                 |                                                     |
  .           W     W     o     o     o     o     o     o     o           |
  .                 |                                                     |
  .                 |                                                     |
  .           W     W     o     o     o     o     o     o     o           |
  .                 |                                                     |
  .                 |                                                     |
  .           W     W     o     o     o     o     o     o     o           |
  .                 |                                                     |
  .                 |                                                     |
  .           W     W     o     o     o     o     o     o     o           |
  .                 |                                                     |
  .                 |                                                     |
  .           W     W     o     o     o     o     o     o     o           |
  .                 |                                                     |
  .                 |                                                     |
  .                 |                 o                                   |
  ..................+-----------------------------------------------------+
  W weak   o good   S too strong   -|+ wire   # forbidden   . wall

Seats that aren't good, against the standard 400 mA/m:
  Seat #1   (2, 1.5)  -12.5 dB  weak
  Seat #46  (2, 6.5)  -12.5 dB  weak
  Seat #10  (2, 2.5)  -11.2 dB  weak
  Seat #37  (2, 5.5)  -11.2 dB  weak
  Seat #19  (2, 3.5)  -10.6 dB  weak
  Seat #28  (2, 4.5)  -10.6 dB  weak
  Seat #20  (3, 3.5)  -7.9 dB   weak
  Seat #29  (3, 4.5)  -7.9 dB   weak
  Seat #11  (3, 2.5)  -7.3 dB   weak
  Seat #38  (3, 5.5)  -7.3 dB   weak
  Seat #2   (3, 1.5)  -6.5 dB   weak
  Seat #47  (3, 6.5)  -6.5 dB   weak

The best of each shape that the amplifier can drive:
  Shape         Compared  Rejected  Good  Spread   Turns  Current  Voltage  Wire
  perimeter     3         2         43    14.0 dB  1      3.98 A   2.88 V   34.0 m
  figure-eight  1         1

Turned down, this amplifier could drive a perimeter with 54 good seats, giving up:
  Greeter  (6, 0.3)  weak

A larger amplifier could drive a perimeter with 55 good seats
and a spread of 5.2 dB. With 1 turn, it needs 4.63 A and 3.98 V.
