{
  "room": {"width": 24, "length": 16},
  "amplifier": {"amps": 7, "volts": 20},
  "routes": [[[0, 0], [24, 0], [24, 16], [0, 16], [0, 0]], [[12, 0], [12, 16]]],
  "seatings": [
    {"name": "Lunch", "seats": [
      {"name": "West", "at": [1.5, 2], "columns": 9, "rows": 7, "spacing": [1, 2]},
      {"name": "East", "at": [14.5, 2], "columns": 9, "rows": 7, "spacing": [1, 2]}
    ]},
    {"name": "Dance", "seats": [
      {"name": "Floor", "at": [9.0, 6.0], "columns": 5, "rows": 4, "spacing": [1.5, 1.5], "height": 1.7}
    ]}
  ]
}
