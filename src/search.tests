import ./geometry { Segment }
import ./shapes { area, grid, point, rectangle, segment }

const plenty = 10_000_000

fn circuits(routes: [Segment], shape: Shape) -> List<Circuit> {
  found = find_layouts(Network(routes, []), plenty)
  expect found.is_complete
  found.layouts.filter(layout => layout.shape == shape).map(layout => layout.circuit)
}

test "a route around the walls allows one perimeter" {
  expect circuits(grid(1, 1), :perimeter) == [rectangle(1000, 1000)]
}

test "no routes allow no layouts" { expect circuits([], :perimeter).is_empty() }

test "square grids have their known numbers of rings (OEIS A140517)" {
  expect [1, 2, 3].map(size => circuits(grid(size, size), :perimeter).size) == [1, 13, 213]
}

test "a perimeter takes the detour around a doorway" {
  detour = [segment(300, 0, 300, 200), segment(300, 200, 700, 200), segment(700, 200, 700, 0)]
  found = find_layouts(Network(grid(1, 1) + detour, [area(400, 0, 600, 100)]), plenty)
  expect found.layouts.map(layout => layout.circuit.corners) == [
    [
      point(0, 0),
      point(300, 0),
      point(300, 200),
      point(700, 200),
      point(700, 0),
      point(1000, 0),
      point(1000, 1000),
      point(0, 1000),
    ],
  ]
}

test "a search that runs out of steps says so, and keeps the simplest layouts" {
  found = find_layouts(Network(grid(8, 8), []), 20_000)
  expect not found.is_complete
  expect found.layouts.any(layout => layout.circuit == rectangle(8000, 8000))
}
