{
  "room": {"width": 20, "length": 10},
  "amplifier": {"amps": 10, "volts": 20},
  "routes": [[[0, 0], [10, 0], [10, 10], [20, 10], [20, 5], [0, 5], [0, 0]]],
  "seats": [
    {"name": "West", "at": [3, 2.5], "columns": 3, "spacing": [2, 1]},
    {"name": "East", "at": [13, 7.5], "columns": 3, "spacing": [2, 1]}
  ]
}
