No layout: the amplifier can't drive any of those that were compared.

The best of each shape that the amplifier can drive:
  Shape         Compared  Rejected  Good  Spread  Turns  Current  Voltage  Wire
  perimeter     1         1
  figure-eight  0         0

Turned down, this amplifier could drive a perimeter with 3 good seats, giving up:
  Cards  Corner  (0.5, 0.35)  weak

A larger amplifier could drive a perimeter with 4 good seats
and a spread of 3.8 dB. With 1 turn, it needs 4.96 A and 4.26 V.
