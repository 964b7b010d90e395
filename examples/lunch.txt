Most even layout: perimeter
  Turns    1
  Current  4.73 A (the amplifier has 5 A)
  Voltage  6.81 V at 1600 Hz (it has 14 V)
  Wire     71.0 m of 1.5 mm2 copper, including both wires of the 4 m lead
  Seats    1 weak, 43 good, 0 too strong
  Spread   12.2 dB from the weakest seat to the strongest

Lay each turn through these points, in meters east and north:
  (0, 0) -> (2, 0) -> (2, 1.5) -> (6, 1.5) -> (6, 0) ->
  (18, 0) -> (18, 9) -> (14, 9) -> (14, 12) -> (0, 12) ->
  (0, 0)

Map of the 18 by 12 m room, with (0, 0) at the bottom left:
  +-------------------------------------------------------+...#############
  |                                                       |   #############
  |                                                       |   #############
  |                                                       |   #############
  |                                           o    o      |   #############
  |       o   o   o   o   o   o                           |               .
  |                                           o    o      +---------------+
  |                                                                       |
  |       o   o   o   o   o   o               o    o                      |
  |                                                               o       |
  |                                                                       |
  |                                                                       |
  |                                                                       |
  |                                                                       |
  |                                                                       |
  |       o   o   o   o   o   o               o   o   o   o   o   o       |
  |                                                                       |
  |                                                                       |
  |       o   o   o   o   o   o               o   o   o   o   o   o       |
  |                                                                       |
  |                                                                       |
  |       +---------------+                                               |
  |       |   #########   |                                               |
  |       |   ######### W |                                               |
  +-------+...#########...+-----------------------------------------------+
  W weak   o good   S too strong   -|+ wire   # forbidden   . wall

Seats that aren't good, against the standard 400 mA/m:
  Greeter  (5.5, 0.6)  -10.3 dB  weak

The best of each shape that the amplifier can drive:
  Shape         Compared  Rejected  Good  Spread   Turns  Current  Voltage  Wire
  perimeter     13        4         43    12.2 dB  1      4.73 A   6.81 V   71.0 m
  figure-eight  20        0         43    28.5 dB  1      2.85 A   7.60 V   107.0 m
