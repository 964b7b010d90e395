{
  "room": {"width": 12, "length": 8},
  "amplifier": {"amps": 6, "volts": 12},
  "routes": [[[0, 0], [12, 0], [12, 8], [0, 8], [0, 0]]],
  "wire": {"lead": 5},
  "forbidden": [{"name": "Stage", "from": [9, 5], "to": [11, 7]}],
  "seats": [{"name": "Piano", "at": [10, 2]}],
  "seatings": [
    {"name": "Bingo", "seats": [
      {"name": "Table", "at": [4, 4], "columns": 2, "spacing": [2, 1]},
      {"name": "Door", "at": [0.1, 0.1]}
    ]},
    {"name": "Dance", "seats": [
      {"name": "Floor", "at": [6, 4], "height": 1.7},
      {"name": "Rest", "at": [4, 4]}
    ]},
    {"name": "Practice", "seats": []}
  ]
}
