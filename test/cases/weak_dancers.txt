Most even layout: figure-eight
  Turns  1
  Wire   112.0 m of 1.5 mm2 copper
  Seats  4 weak, 142 good, 0 too strong in all

Lay each turn through these points, in meters east and north:
  (12, 0) -> (24, 0) -> (24, 16) -> (12, 16) -> (12, 0) ->
  (0, 0) -> (0, 16) -> (12, 16) -> (12, 0)

Seating: Lunch
  Current  4.17 A (the amplifier has 7 A)
  Voltage  12.32 V at 1600 Hz (it has 20 V)
  Seats    0 weak, 126 good, 0 too strong
  Spread   4.9 dB from the weakest seat to the strongest

Map of the 24 by 16 m room, with (0, 0) at the bottom left:
  +-----------------------------------+-----------------------------------+
  |                                   |                                   |
  |                                   |                                   |
  |   o  o  o  o  o  o  o  o  o       |      o  o  o  o  o  o  o  o  o    |
  |                                   |                                   |
  |                                   |                                   |
  |   o  o  o  o  o  o  o  o  o       |      o  o  o  o  o  o  o  o  o    |
  |                                   |                                   |
  |                                   |                                   |
  |   o  o  o  o  o  o  o  o  o       |      o  o  o  o  o  o  o  o  o    |
  |                                   |                                   |
  |                                   |                                   |
  |   o  o  o  o  o  o  o  o  o       |      o  o  o  o  o  o  o  o  o    |
  |                                   |                                   |
  |                                   |                                   |
  |   o  o  o  o  o  o  o  o  o       |      o  o  o  o  o  o  o  o  o    |
  |                                   |                                   |
  |                                   |                                   |
  |   o  o  o  o  o  o  o  o  o       |      o  o  o  o  o  o  o  o  o    |
  |                                   |                                   |
  |                                   |                                   |
  |   o  o  o  o  o  o  o  o  o       |      o  o  o  o  o  o  o  o  o    |
  |                                   |                                   |
  |                                   |                                   |
  +-----------------------------------+-----------------------------------+
  W weak   o good   S too strong   -|+ wire   # forbidden   . wall

Seating: Dance
  Current  4.27 A (the amplifier has 7 A)
  Voltage  12.60 V at 1600 Hz (it has 20 V)
  Seats    4 weak, 16 good, 0 too strong
  Spread   over 60 dB from the weakest seat to the strongest

Map of the 24 by 16 m room, with (0, 0) at the bottom left:
  +-----------------------------------+-----------------------------------+
  |                                   |                                   |
  |                                   |                                   |
  |                                   |                                   |
  |                                   |                                   |
  |                                   |                                   |
  |                                   |                                   |
  |                                   |                                   |
  |                          o   o    W   o    o                          |
  |                                   |                                   |
  |                                   |                                   |
  |                          o   o    W   o    o                          |
  |                                   |                                   |
  |                          o   o    W   o    o                          |
  |                                   |                                   |
  |                          o   o    W   o    o                          |
  |                                   |                                   |
  |                                   |                                   |
  |                                   |                                   |
  |                                   |                                   |
  |                                   |                                   |
  |                                   |                                   |
  |                                   |                                   |
  |                                   |                                   |
  +-----------------------------------+-----------------------------------+
  W weak   o good   S too strong   -|+ wire   # forbidden   . wall

Seats that aren't good, against the standard 400 mA/m:
  Floor #3   (12, 6)     no signal  weak
  Floor #8   (12, 7.5)   no signal  weak
  Floor #13  (12, 9)     no signal  weak
  Floor #18  (12, 10.5)  no signal  weak

The best of each shape that the amplifier can drive:
  Shape         Compared  Rejected  Good  Spread      Turns  Current        Voltage          Wire
  perimeter     3         2         138   7.1 dB      1      5.69 / 7.00 A  10.31 / 12.69 V  80.0 m
  figure-eight  1         0         142   over 60 dB  1      4.17 / 4.27 A  12.32 / 12.60 V  112.0 m
