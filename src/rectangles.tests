import ./geometry { Segment }
import ./shapes { grid, rectangle, segment }

fn rectangles_of(routes: [Segment]) -> List<Circuit> { find_rectangles(Network(routes, [])) }

// A grid of 30 by 20 cells has 97,650 rectangles. Beside it are ladders of 68 cells and of 2, which
// have 2,346 and 3, and then some squares.
fn grid_and_squares(squares: Int) -> List<Segment> {
  var routes = grid(30, 20), south = 30_000
  for cells in [68, 2] + List.filled(squares, 1) {
    routes += grid(cells, 1).map(route => {
      segment(route.from.x, route.from.y + south, route.to.x, route.to.y + south)
    })

    south += 2000
  }

  routes
}

test "all of 100,000 rectangles are listed, but not of one more" {
  expect rectangles_of(grid_and_squares(1)).size == 100_000
  expect rectangles_of(grid_and_squares(2)).size <= 90_000
}

test "of too many, those on 25 evenly picked lines each way are listed" {
  rectangles = rectangles_of(grid(48, 72))
  expect Set.of(rectangles.map(ring => ring.corners)).size == rectangles.size == 90_000
  expect rectangles.all(ring => ring.corners.all(at => at.x % 2000 == 0 and at.y % 3000 == 0))
}

test "a way with few lines keeps them all, and the other keeps its first and last" {
  rectangles = rectangles_of(grid(500, 2))
  expect rectangles.size == 300 * 3 and rectangles.has(rectangle(500_000, 2000))
}
