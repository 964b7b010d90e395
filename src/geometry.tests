import ./shapes { area, point, segment }

test "a wire along a wall doesn't avoid a doorway in that wall" {
  doorway = area(4000, 0, 6000, 1000)
  expect not segment(0, 0, 10_000, 0).avoids([doorway])
  expect not segment(4000, 5000, 4000, 1000).avoids([doorway])
  expect segment(0, 1001, 10_000, 1001).avoids([doorway])
  expect segment(0, 0, 3999, 0).avoids([doorway])
}

test "two segments meet where they cross" {
  across = segment(9, 5, 0, 5)
  expect across.first_point_in(segment(3, 0, 3, 8).bounds()) == point(3, 5)
  expect across.first_point_in(segment(3, 0, 3, 4).bounds()) is none
}

test "a wire may follow routes that touch or overlap, in any order and direction" {
  routes = [segment(900, 5, 600, 5), segment(0, 5, 300, 5), segment(300, 5, 700, 5)]
  expect segment(800, 5, 100, 5).follows(routes)
  expect segment(0, 5, 900, 5).follows(routes)
}

test "a wire may not stray from the routes by a millimeter" {
  routes = [segment(5, 1, 5, 500), segment(5, 501, 5, 900)]
  expect not segment(5, 1, 5, 900).follows(routes)
  expect not segment(5, 0, 5, 500).follows(routes)
  expect not segment(5, 501, 5, 901).follows(routes)
  expect not segment(6, 1, 6, 500).follows(routes)
  expect not segment(5, 1, 6, 1).follows(routes)
  expect not segment(5, 1, 5, 500).follows([])
}
