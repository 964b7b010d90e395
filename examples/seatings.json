{
  "room": {"width": 16, "length": 10},
  "amplifier": {"amps": 5, "volts": 12},
  "routes": [[[0, 0], [16, 0], [16, 10], [0, 10], [0, 0]], [[8, 0], [8, 10]]],
  "seatings": [
    {"name": "Lunch", "seats": [
      {"name": "West", "at": [1.5, 2], "columns": 5, "rows": 4, "spacing": [1, 2]},
      {"name": "East", "at": [10.5, 2], "columns": 5, "rows": 4, "spacing": [1, 2]}
    ]},
    {"name": "Dance", "seats": [
      {"name": "Floor", "at": [5.0, 3.0], "columns": 5, "rows": 4, "spacing": [1.5, 1.5], "height": 1.7}
    ]}
  ]
}
