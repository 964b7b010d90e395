{
  "room": {"width": 12, "length": 8},
  "amplifier": {"amps": 5, "volts": 3.7, "clicks": 1},
  "routes": [[[0, 0], [12, 0], [12, 8], [0, 8], [0, 0]]],
  "seatings": [
    {"name": "Lunch", "seats": [
      {"name": "Seat", "at": [2, 1.5], "columns": 9, "rows": 6, "spacing": [1, 1]}
    ]},
    {"name": "Dance", "seats": [
      {"name": "Floor", "at": [4, 3], "columns": 3, "rows": 2, "spacing": [2, 2], "height": 1.7}
    ]}
  ]
}
