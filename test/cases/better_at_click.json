{
  "room": {"width": 12, "length": 8},
  "amplifier": {"amps": 5.78, "volts": 12, "clicks": 1},
  "routes": [[[0, 0], [12, 0], [12, 8], [0, 8], [0, 0]]],
  "seats": [{"name": "A", "at": [6, 2]}, {"name": "B", "at": [0.6, 0.1]}]
}
