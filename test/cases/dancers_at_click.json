{
  "room": {"width": 20, "length": 14},
  "amplifier": {"amps": 7, "volts": 20, "clicks": 12},
  "routes": [
    [[0, 0], [20, 0], [20, 14], [0, 14], [0, 0]],
    [[10, 0], [10, 14]]
  ],
  "seatings": [
    {"name": "Lunch", "seats": [
      {"name": "West", "at": [1.5, 2], "columns": 7, "rows": 6, "spacing": [1, 2]},
      {"name": "East", "at": [12.5, 2], "columns": 7, "rows": 6, "spacing": [1, 2]}
    ]},
    {"name": "Dance", "seats": [
      {"name": "Floor", "at": [7.0, 5.0], "columns": 5, "rows": 4, "spacing": [1.5, 1.5], "height": 1.7}
    ]}
  ]
}
