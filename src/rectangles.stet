// Lists the plain rectangles that a network of routes allows. That needs no search, so it works on
// a grid that's too fine for one.
import ./circuit { Circuit }
import ./geometry { Millimeters, Point }
import ./network { Heading, Network, NodeId }

const most_rectangles = 100_000

// This many lines each way make at most 90,000 rectangles.
const picked_lines = 25

// The lines that a rectangle's sides may lie on: `xs` run north, and `ys` run east.
data Lines { xs: Set<Millimeters>, ys: Set<Millimeters> }

fn lines_of(network: Network) -> Lines {
  var lines = Lines { xs: Set(), ys: Set() }
  for node in network.nodes {
    if node.neighbor(:north) is not none { lines.xs.add(node.point.x) }
    if node.neighbor(:east) is not none { lines.ys.add(node.point.y) }
  }

  lines
}

// Picks the first line, the last, and others at even intervals in the order between them.
fn pick_evenly(lines: Set<Millimeters>) -> Set<Millimeters> {
  rising = lines.keys().sorted()
  Set.of(List.filled_by(picked_lines, at => rising[at * (rising.size - 1) / (picked_lines - 1)]))
}

fn Lines.cross_at(self, point: Point) -> Bool { @xs.has(point.x) and @ys.has(point.y) }

// For each node, the furthest that a wire can go straight on. `heading` is east or north, so that
// the next node is always a later one.
fn run_ends(network: Network, heading: Heading) -> List<Point> {
  var ends = network.nodes.map(node => node.point)
  for id, node in reverse network.nodes {
    if node.neighbor(heading) is some(next) { ends[id] = ends[next] }
  }

  ends
}

// The nodes straight on from `start` where two of the lines cross, and a wire can leave by `turn`.
fn corners_ahead(
  network: Network,
  lines: Lines,
  start: NodeId,
  heading: Heading,
  turn: Heading,
) -> List<NodeId> {
  var corners = List<NodeId>(), id = start
  while network.nodes[id].neighbor(heading) is some(next) {
    id = next
    node = network.nodes[id]
    if node.neighbor(turn) is not none and lines.cross_at(node.point) { corners.push(id) }
  }

  corners
}

// Returns none if there are too many.
fn rectangles_on(network: Network, lines: Lines) -> List<Circuit>? {
  (east_ends, north_ends) = (run_ends(network, :east), run_ends(network, :north))
  var rectangles = List<Circuit>()
  for start, south_west in network.nodes {
    if not lines.cross_at(south_west.point) { continue }

    up_the_west_side = corners_ahead(network, lines, start, :north, :east)
    for east in corners_ahead(network, lines, start, :east, :north) {
      for north in up_the_west_side {
        (south_east, north_west) = (network.nodes[east].point, network.nodes[north].point)
        north_east = Point { x: south_east.x, y: north_west.y }
        if north_ends[east].y < north_east.y or east_ends[north].x < north_east.x { continue }
        if rectangles.size == most_rectangles { return none }
        rectangles.push(Circuit { corners: [south_west.point, south_east, north_east, north_west] })
      }
    }
  }

  rectangles
}

// Returns them all, or if there are too many, those whose sides are all on picked lines. Each goes
// counterclockwise from its south-west corner, as the search's rings do.
pub fn find_rectangles(network: Network) -> List<Circuit> {
  lines = lines_of(network)
  rectangles_on(network, lines)
    else rectangles_on(network, Lines { xs: pick_evenly(lines.xs), ys: pick_evenly(lines.ys) })
    else panic("the picked lines make few enough")
}
