No layout: the amplifier can't drive any of those that were compared.

The best of each shape that the amplifier can drive:
  Shape         Compared  Rejected  Good  Spread  Turns  Current  Voltage  Wire
  perimeter     1         1
  figure-eight  0         0

Turned down, this amplifier could drive a perimeter with 54 good seats, giving up:
  Greeter  (6, 0.3)  weak

A larger amplifier could drive a perimeter with 55 good seats
and a spread of 5.2 dB. With 1 turn, it needs 4.63 A and 3.98 V.
