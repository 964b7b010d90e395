{
  "room": {"width": 12, "length": 8},
  "amplifier": {"amps": 4, "volts": 12},
  "routes": [[[0, 0], [12, 0], [12, 8], [0, 8], [0, 0]]],
  "wire": {"max_turns": 1},
  "seatings": [
    {"name": "Cards", "seats": [
      {"name": "Side", "at": [6, 1.2]},
      {"name": "Corner", "at": [0.5, 0.35]},
      {"name": "Middle", "at": [6, 4]}
    ]},
    {"name": "Dance", "seats": [
      {"name": "Floor", "at": [6, 4], "height": 1.7}
    ]}
  ]
}
