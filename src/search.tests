import random
import ./geometry { Area, Segment }
import ./shapes { area, grid, point, rectangle, segment }

const plenty = 10_000_000

fn circuits(routes: [Segment], shape: Shape) -> List<Circuit> {
  found = find_layouts(Network(routes, []), plenty)
  expect found.is_complete
  found.layouts.filter(layout => layout.shape == shape).map(layout => layout.circuit)
}

test "a route around the walls allows one perimeter" {
  expect circuits(grid(1, 1), :perimeter) == [rectangle(1000, 1000)]
}

test "no routes allow no layouts" { expect circuits([], :perimeter).is_empty() }

test "square grids have their known numbers of rings (OEIS A140517)" {
  expect [1, 2, 3].map(size => circuits(grid(size, size), :perimeter).size) == [1, 13, 213]
}

test "a perimeter takes the detour around a doorway" {
  detour = [segment(300, 0, 300, 200), segment(300, 200, 700, 200), segment(700, 200, 700, 0)]
  found = find_layouts(Network(grid(1, 1) + detour, [area(400, 0, 600, 100)]), plenty)
  expect found.layouts.map(layout => layout.circuit.corners) == [
    [
      point(0, 0),
      point(300, 0),
      point(300, 200),
      point(700, 200),
      point(700, 0),
      point(1000, 0),
      point(1000, 1000),
      point(0, 1000),
    ],
  ]
}

test "a search that runs out of steps says so, and keeps the simplest layouts" {
  found = find_layouts(Network(grid(8, 8), []), 20_000)
  expect not found.is_complete
  expect found.layouts.any(layout => layout.circuit.corners == rectangle(8000, 8000).corners)
}

test "a route across the room allows one figure-eight" {
  expect circuits(grid(2, 1), :figure_eight).map(circuit => circuit.corners) == [
    [
      point(1000, 0),
      point(2000, 0),
      point(2000, 1000),
      point(1000, 1000),
      point(1000, 0),
      point(0, 0),
      point(0, 1000),
      point(1000, 1000),
    ],
  ]
}

test "too many figure-eights don't stop the perimeters from being compared" {
  found = find_layouts(Network(grid(3, 3), []), 30_000)
  expect not found.is_complete
  expect found.layouts.count(layout => layout.shape == :perimeter) == 213
}

test "one kind of figure-eight doesn't use up the other's steps" {
  // The rings with a crossing take 34,000 steps, and their lobes would add 5,000.
  expect find_layouts(Network(grid(3, 3), []), 35_000).is_complete
}

// The model below works on a grid of three by three cells, and thinks of a layout as the cells that
// it encloses. A region has a bit for each cell.

fn has_cell(region: Int, column: Int, row: Int) -> Bool {
  0 <= column < 3 and 0 <= row < 3 and ((region >> (3 * row + column)) & 1) == 1
}

// The middle of each cell's side that has the region on just one side of it.
fn outline(region: Int) -> List<Point> {
  var sides = List<Point>()
  for x in 0..=3 {
    for y in 0..=3 {
      is_in = has_cell(region, x, y)
      if is_in != has_cell(region, x - 1, y) { sides.push(point(1000 * x, 1000 * y + 500)) }
      if is_in != has_cell(region, x, y - 1) { sides.push(point(1000 * x + 500, 1000 * y)) }
    }
  }

  sides
}

// An outline is one ring if it never touches itself, and has four more outer corners than inner.
fn is_ring(region: Int) -> Bool {
  var corners = 0
  for x in 0..=3 {
    for y in 0..=3 {
      around = [(x, y), (x - 1, y - 1), (x - 1, y), (x, y - 1)].map(
        ((column, row)) => has_cell(region, column, row)
      )
      inside = around.count(is_in => is_in)
      if inside == 2 and around[0] == around[1] { return false }
      if inside == 1 { corners += 1 }
      if inside == 3 { corners -= 1 }
    }
  }

  corners == 4
}

fn touches(region: Int, x: Int, y: Int) -> Bool {
  [x - 1, x].any(column => has_cell(region, column, y - 1) or has_cell(region, column, y))
}

// Two lobes make an 8 if they meet in just one place, which may be a point or a stretch. Either has
// one more point than it has sides.
fn meet_once(a: Int, b: Int) -> Bool {
  var points = 0
  for x in 0..=3 {
    for y in 0..=3 {
      if touches(a, x, y) and touches(b, x, y) { points += 1 }
    }
  }

  sides = outline(b)
  points == outline(a).count(side => sides.has(side)) + 1
}

// The regions that the wire goes around in one direction and in the other, the smaller number
// first.
fn lobes(circuit: Circuit) -> (Int, Int) {
  var counterclockwise = 0, clockwise = 0
  for cell in 0..9 {
    (x, y) = (1000 * (cell % 3) + 500, 1000 * (cell / 3) + 500)
    winding = circuit.segments()
      .filter(run => run.from.x > x and (run.from.y < y) != (run.to.y < y))
      .sum(run => (run.to.y - run.from.y).sign())
    expect winding.abs() <= 1
    if winding == 1 { counterclockwise += 1 << cell }
    if winding == -1 { clockwise += 1 << cell }
  }

  (min(counterclockwise, clockwise), max(counterclockwise, clockwise))
}

fn picked_sides(picks: [u8]) -> List<Point> {
  // A checkerboard's outline has all of the inner sides, and the whole grid's has the outer ones.
  sides = outline(0b010_101_010) + outline(511)
  picks.map(pick => sides[Int(pick) % sides.size])
}

fn grid_without(blocked: [Point]) -> Network {
  Network(grid(3, 3), blocked.map(spot => area(spot.x, spot.y, spot.x, spot.y)))
}

fn rings_without(blocked: [Point]) -> List<Int> {
  List
    .filled_by(512, region => region)
    .filter(region => is_ring(region) and not outline(region).any(side => blocked.has(side)))
}

fn expect_every_layout_once(blocked: [Point]) {
  rings = rings_without(blocked)
  var expected = rings.map(region => (0, region))
  for a in rings {
    for b in rings {
      if a < b and (a & b) == 0 and meet_once(a, b) { expected.push((a, b)) }
    }
  }

  found = find_layouts(grid_without(blocked), plenty)
  expect found.is_complete
  expect found.layouts.map(layout => lobes(layout.circuit)).sorted() == expected.sorted()
  for layout in found.layouts {
    expect (layout.shape == :perimeter) == (lobes(layout.circuit).0 == 0)
  }
}

test "every layout of an open grid is found once" { expect_every_layout_once([]) }

test "every layout that avoids the forbidden spots is found once" (picks: List<u8>) {
  expect_every_layout_once(picked_sides(picks))
}

fn meet_in_a_line(a: Int, b: Int) -> Bool {
  sides = outline(a).filter(side => outline(b).has(side))
  sides.all(side => side.x == sides[0].x) or sides.all(side => side.y == sides[0].y)
}

fn expect_outermost_layouts(blocked: [Point], max_steps: Size) {
  network = grid_without(blocked)
  found = find_layouts(network, max_steps).layouts.map(layout => lobes(layout.circuit))
  rings = rings_without(blocked)
  for outer in rings {
    if rings.any(other => other != outer and (other & outer) == outer) { continue }
    expect found.has((0, outer))
    for a in rings {
      b = outer & ~a
      if a < b and (a | b) == outer and rings.has(b) and meet_in_a_line(a, b) {
        expect found.has((a, b))
      }
    }
  }

  // It finds nothing twice, and nothing that a whole search wouldn't.
  all = find_layouts(network, plenty).layouts.map(layout => lobes(layout.circuit))
  expect Set.of(found).size == found.size and Set.of(all).has_all(Set.of(found))
}

test "a search of any length has each outermost ring, alone and with each straight crossing" (
  picks: List<u8>,
  max_steps: u8,
) {
  expect_outermost_layouts(picked_sides(picks), 10 * Int(max_steps))
}

test "rings that only a bent route joins are each outermost" {
  middle = outline(0b000_010_000)
  expect_outermost_layouts(
    middle + [point(1000, 500), point(500, 1000), point(3000, 1500), point(1500, 3000)],
    0,
  )
}

// Stretches of route along seven lines each way, which may touch, overlap or stop short.
fn random_routes(edit rng: random.Rng) -> List<Segment> {
  List.filled_by(rng.below(40), _ => {
    (line, from) = (1000 * rng.below(7), 1000 * min(rng.below(6), rng.below(6)))
    to = min(from + 1000 * (1 + rng.below(9)), 6000) - (if rng.below(8) == 0 { 1 } else { 0 })
    if rng.below(2) == 0 { segment(line, from, line, to) } else { segment(to, line, from, line) }
  })
}

fn random_areas(edit rng: random.Rng) -> List<Area> {
  List.filled_by(rng.below(4), _ => {
    (x, y) = (500 * rng.below(13), 500 * rng.below(13))
    area(x, y, x + 500 * rng.below(2), y + 500 * rng.below(2))
  })
}

// Tries every rectangle on those lines.
fn permitted_rectangles(routes: [Segment], forbidden: [Area]) -> List<List<Point>> {
  var permitted = List<List<Point>>()
  for west in 0..6000 by 1000 {
    for east in west + 1000..=6000 by 1000 {
      for south in 0..6000 by 1000 {
        for north in south + 1000..=6000 by 1000 {
          ring = Circuit {
            corners: [
              point(west, south),
              point(east, south),
              point(east, north),
              point(west, north),
            ],
          }

          if ring.segments().all(side => side.follows(routes) and side.avoids(forbidden)) {
            permitted.push(ring.corners)
          }
        }
      }
    }
  }

  permitted
}

test "a search of any length has each rectangle that's permitted once, and no other" (
  seed: u64,
  max_steps: u8,
) {
  var rng = random.new(seed)
  (routes, forbidden) = (random_routes(edit rng), random_areas(edit rng))
  layouts = find_layouts(Network(routes, forbidden), 20 * Int(max_steps)).layouts
  found = layouts.filter(layout => layout.circuit.corners.size == 4)
  expected = permitted_rectangles(routes, forbidden)
  expect found.size == expected.size
  expect Set.of(found.map(layout => layout.circuit.corners)) == Set.of(expected)
  expect found.all(layout => layout.shape == :perimeter)
}
