{
  "room": {"width": 30, "length": 20},
  "amplifier": {"amps": 4, "volts": 3.7},
  "seats": [{"name": "S", "at": [11, 7.5], "columns": 9, "rows": 6, "spacing": [1, 1]}],
  "routes": [
    [[0, 0], [0, 20]], [[1, 0], [1, 20]], [[2, 0], [2, 20]], [[3, 0], [3, 20]], [[4, 0], [4, 20]],
    [[5, 0], [5, 20]], [[6, 0], [6, 20]], [[7, 0], [7, 20]], [[8, 0], [8, 20]], [[9, 0], [9, 20]],
    [[10, 0], [10, 20]], [[11, 0], [11, 20]], [[12, 0], [12, 20]], [[13, 0], [13, 20]],
    [[14, 0], [14, 20]], [[15, 0], [15, 20]], [[16, 0], [16, 20]], [[17, 0], [17, 20]],
    [[18, 0], [18, 20]], [[19, 0], [19, 20]], [[20, 0], [20, 20]], [[21, 0], [21, 20]],
    [[22, 0], [22, 20]], [[23, 0], [23, 20]], [[24, 0], [24, 20]], [[25, 0], [25, 20]],
    [[26, 0], [26, 20]], [[27, 0], [27, 20]], [[28, 0], [28, 20]], [[29, 0], [29, 20]],
    [[30, 0], [30, 20]], [[0, 0], [30, 0]], [[0, 1], [30, 1]], [[0, 2], [30, 2]], [[0, 3], [30, 3]],
    [[0, 4], [30, 4]], [[0, 5], [30, 5]], [[0, 6], [30, 6]], [[0, 7], [30, 7]], [[0, 8], [30, 8]],
    [[0, 9], [30, 9]], [[0, 10], [30, 10]], [[0, 11], [30, 11]], [[0, 12], [30, 12]],
    [[0, 13], [30, 13]], [[0, 14], [30, 14]], [[0, 15], [30, 15]], [[0, 16], [30, 16]],
    [[0, 17], [30, 17]], [[0, 18], [30, 18]], [[0, 19], [30, 19]], [[0, 20], [30, 20]]
  ]
}
