{
  "room": {"width": 12, "length": 8},
  "routes": [[[0, 0], [12, 0], [12, 8], [0, 8], [0, 0]]],
  "amplifier": {"amps": 10, "volts": 12, "clicks": 3},
  "seats": [
    {"name": "Middle", "at": [6, 4]},
    {"name": "Side", "at": [6, 1.2]},
    {"name": "Corner", "at": [0.5, 0.3]},
    {"name": "Wall", "at": [6, 0.15]},
    {"name": "Nook", "at": [1, 1]},
    {"name": "Edge", "at": [6, 0.22]}
  ]
}
