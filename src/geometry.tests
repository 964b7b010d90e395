import ./shapes { area, point, segment }

test "a wire along a wall doesn't avoid a doorway in that wall" {
  doorway = area(4000, 0, 6000, 1000)
  expect not segment(0, 0, 10_000, 0).avoids([doorway])
  expect not segment(4000, 5000, 4000, 1000).avoids([doorway])
  expect segment(0, 1001, 10_000, 1001).avoids([doorway])
  expect segment(0, 0, 3999, 0).avoids([doorway])
}

test "two segments meet where they cross" {
  across = segment(9, 5, 0, 5)
  expect across.first_point_in(segment(3, 0, 3, 8).bounds()) == point(3, 5)
  expect across.first_point_in(segment(3, 0, 3, 4).bounds()) is none
}
