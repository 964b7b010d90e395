import ./shapes { figure_eight, rectangle, segment }

test "the last segment returns to the start" {
  expect rectangle(4000, 3000).segments().last() == segment(0, 3000, 0, 0)
}

test "a figure-eight's length counts its crossing twice" {
  expect rectangle(4000, 3000).length() == 14_000
  expect figure_eight(4000, 3000).length() == 20_000
}
