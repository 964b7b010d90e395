{
  "room": {"width": 18, "length": 12},
  "amplifier": {"amps": 5, "volts": 14},
  "wire": {"mm2": 1.5, "lead": 4},
  "routes": [
    [[0, 0], [18, 0], [18, 12], [0, 12], [0, 0]],
    [[2, 0], [2, 1.5], [6, 1.5], [6, 0]],
    [[18, 9], [14, 9], [14, 12]],
    [[9, 0], [9, 12]],
    [[0, 6], [18, 6]]
  ],
  "forbidden": [
    {"name": "Main doors", "from": [3, 0], "to": [5, 1]},
    {"name": "Kitchen hatch", "from": [15, 10], "to": [18, 12]}
  ],
  "seats": [
    {"name": "Rose table", "at": [2, 3], "columns": 6, "rows": 2, "spacing": [1, 1.3]},
    {"name": "Lily table", "at": [2, 8], "columns": 6, "rows": 2, "spacing": [1, 1.3]},
    {"name": "Iris table", "at": [11, 3], "columns": 6, "rows": 2, "spacing": [1, 1.3]},
    {"name": "Fern table", "at": [11, 8], "columns": 2, "rows": 3, "spacing": [1.3, 1]},
    {"name": "Piano", "at": [16, 7.5]},
    {"name": "Greeter", "at": [5.5, 0.6]}
  ]
}
