// The permitted routes as a graph, without the parts that touch a forbidden area or lead nowhere.
import ./geometry { Area, Point, Segment }

// These go counterclockwise.
pub table Heading | left: Heading | back: Heading {
  east            | :north        | :west
  north           | :west         | :south
  west            | :south        | :east
  south           | :east         | :north
}

pub fn heading_from(from: Point, to: Point) -> Heading {
  if from.y == to.y {
    if from.x < to.x { :east } else { :west }
  } else {
    if from.y < to.y { :north } else { :south }
  }
}

// A position in a network's `nodes`.
pub type NodeId = Size

// A place where a route bends or ends, or meets another.
pub type Node { pub readonly point: Point, neighbors: [NodeId?; 4] = [none; 4] }

pub fn Node.neighbor(self, heading: Heading) -> NodeId? { @neighbors[Int(heading)] }

fn Node.link_count(self) -> Int { @neighbors.count(neighbor => neighbor is not none) }

// Whether a wire that arrives here has a choice of ways to go on.
pub fn Node.is_junction(self) -> Bool { @link_count() > 2 }

pub fn Node.is_crossroads(self) -> Bool { @link_count() == 4 }

// The nodes are in order from south to north, and then from west to east.
pub type Network { pub readonly nodes: List<Node> }

fn ends_and_crossings(routes: [Segment]) -> List<Point> {
  var points = Set<Point>()
  for at, route in routes {
    points.add(route.from)
    points.add(route.to)
    for other in routes[..at] {
      if route.first_point_in(other.bounds()) is some(crossing) { points.add(crossing) }
    }
  }

  points.keys().sorted_by(point => (point.y, point.x))
}

pub fn Network.new(routes: [Segment], forbidden: [Area]) -> Network {
  var network = Network { nodes: ends_and_crossings(routes).map(point => Node { point }) }
  for route in routes { network.add_route(route, forbidden) }
  for id in 0..network.nodes.size { network.remove_dead_end(id) }
  network
}

// Links each node on the route to the next, unless a forbidden area is in the way.
fn Network.add_route(edit self, route: Segment, forbidden: [Area]) {
  bounds = route.bounds()
  var previous: NodeId? = none
  for id in 0..@nodes.size {
    to = @nodes[id].point
    if not bounds.has(to) { continue }
    if previous is some(from) and Segment { from: @nodes[from].point, to }.avoids(forbidden) {
      heading = heading_from(@nodes[from].point, to)
      @nodes[from].neighbors[Int(heading)] = id
      @nodes[id].neighbors[Int(heading.back)] = from
    }

    previous = id
  }
}

// No circuit can use a dead end, and leaving one would make a plain bend look like a junction.
fn Network.remove_dead_end(edit self, end: NodeId) {
  var id = end
  while @nodes[id].link_count() == 1 {
    heading = Heading.all.first_where(way => @nodes[id].neighbor(way) is not none)
      else panic("the node has a link")
    next = @nodes[id].neighbors[Int(heading)].take() else panic("the link goes that way")
    @nodes[next].neighbors[Int(heading.back)] = none
    id = next
  }
}

// Returns the rings around the outside of each group of joined routes. Each goes counterclockwise
// from its first node.
pub fn Network.outermost_rings(self) -> List<List<NodeId>> {
  var rings = List<List<NodeId>>()
  for start in 0..@nodes.size {
    if @walk_outside(start) is some(walk) { rings.append(rings_in(walk)) }
  }

  rings
}

// Goes from a group's first node back to it, keeping the outside on the right. Returns none if
// `start` isn't the first of a group.
fn Network.walk_outside(self, start: NodeId) -> List<NodeId>? {
  if @nodes[start].link_count() == 0 { return none }

  var walk: List<NodeId> = [start], id = start, heading = Heading.south
  loop {
    ways = [heading.left.back, heading, heading.left]
    heading = ways.first_where(way => @nodes[id].neighbor(way) is not none)
      else panic("there are no dead ends")
    id = @nodes[id].neighbor(heading) else panic("the link goes that way")
    if id < start { return none }
    walk.push(id)
    if id == start and heading == :south { return walk }
  }
}

// Splits a closed walk wherever it meets itself, and leaves out what only goes there and back.
fn rings_in(walk: [NodeId]) -> List<List<NodeId>> {
  var rings = List<List<NodeId>>(), path = List<NodeId>(), passed = Set<NodeId>()
  for id in walk {
    if passed.has(id) {
      at = path.find_last_where(earlier => earlier == id) else panic("a walk doesn't cross itself")
      ring = path.split_off(at)
      first = ring.find_min_by(node => node) else panic("the ring has this node")
      if ring.size > 2 { rings.push(ring[first..] + ring[..first]) }
    }

    passed.add(id)
    path.push(id)
  }

  rings
}
