{
  "room": {"width": 12, "length": 8},
  "amplifier": {"amps": 4, "volts": 3.7},
  "routes": [[[0, 0], [12, 0], [12, 8], [0, 8], [0, 0]]],
  "seats": [{"name": "Seat", "at": [2, 1.5], "columns": 9, "rows": 6, "spacing": [1, 1]}]
}
