{
  "room": {"width": 12, "length": 8},
  "amplifier": {"amps": 3, "volts": 5, "clicks": 20},
  "routes": [[[0, 0], [12, 0], [12, 8], [0, 8], [0, 0]]],
  "seatings": [
    {"name": "Lunch", "seats": [
      {"name": "Seat", "at": [2, 1.5], "columns": 9, "rows": 6, "spacing": [1, 1]}
    ]}
  ]
}
