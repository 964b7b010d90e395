// Finds the layouts that a network of routes allows.
//
// A handful of routes allow thousands, and a fine grid more than could ever be listed. So the
// search goes in rounds, each of which lets a layout bend at one more junction. It ends when that
// limit no longer holds anything back, or when a round takes too many steps. In that case it adds
// the layouts on the outermost rings, and the plain rectangles.
import ./circuit { Circuit }
import ./geometry { Point }
import ./network { Heading, Network, NodeId, heading_from }
import ./rectangles { find_rectangles }

pub table Shape | title: Str {
  perimeter     | "perimeter"
  figure_eight  | "figure-eight"
}

// There may be millions of these, so the lists that they pass through share each circuit.
pub data Layout { shape: Shape, circuit: Frozen<Circuit> }

// If it isn't complete, the routes may allow layouts that bend at more junctions than these.
pub data Found { layouts: List<Layout>, is_complete: Bool }

// A ring is laid plain, as a perimeter, or made into a figure-eight in one of two ways.
type Kind = plain | with_crossing | with_lobe

type OutOfSteps {}

// A path that doesn't cross itself, with both of its ends.
type Trail { nodes: List<NodeId>, bends_left: Int }

// A node on the trail that's being followed. `heading` is the way that the trail came in.
type Visit { node: NodeId, heading: Heading, bends_left: Int, exits_tried: Size = 0 }

type Round {
  network: read Network,
  steps_left: Int,
  is_on_trail: List<Bool>,
  layouts: List<Layout> = [],
  reached_bend_limit: Bool = false,
}

fn Round.new(network: Network, max_steps: Int) -> Round {
  Round { network, steps_left: max_steps, is_on_trail: List.filled(network.nodes.size, false) }
}

fn Round.spend(edit self, steps: Size) {
  if steps > @steps_left { fail OutOfSteps {} }
  @steps_left -= steps
}

// Returns every trail that leaves `start` by that heading and ends at a goal. A trail never goes
// on past a boundary node, and each goal has to be one.
fn Round.trails(
  edit self,
  start: NodeId,
  heading: Heading,
  bends: Int,
  is_boundary: fn(NodeId) -> Bool,
  is_goal: fn(NodeId) -> Bool,
) -> List<Trail> {
  var trails = List<Trail>(), visits = List<Visit>()
  var next: Visit? =
    @network.nodes[start].neighbor(heading).map(node => Visit { node, heading, bends_left: bends })

  loop {
    @spend(1)
    if next is some(visit) and not @is_on_trail[visit.node] {
      if visit.bends_left < 0 {
        @reached_bend_limit = true
      } else if not is_boundary(visit.node) {
        @is_on_trail[visit.node] = true
        visits.push(visit)
      } else if is_goal(visit.node) {
        @spend(visits.size)
        nodes = [start] + visits.map(passed => passed.node) + [visit.node]
        trails.push(Trail { nodes, bends_left: visit.bends_left })
      }
    }

    while visits.last() is some(last) and last.exits_tried == 3 {
      @is_on_trail[last.node] = false
      _ = visits.pop()
    }

    if visits.is_empty() { return trails }
    next = visits[visits.size - 1].try_next_exit(@network)
  }
}

// Tries straight on, then left and then right. Returns none if there's no link that way.
fn Visit.try_next_exit(edit self, network: Network) -> Visit? {
  heading = [@heading, @heading.left, @heading.left.back][@exits_tried]
  @exits_tried += 1
  here = network.nodes[@node]
  bends = if heading != @heading and here.is_junction() { 1 } else { 0 }
  Visit { node: try here.neighbor(heading), heading, bends_left: @bends_left - bends }
}

// Makes a circuit from a ring of nodes, leaving out those where the wire goes straight on.
fn circuit_through(network: Network, ring: [NodeId]) -> Circuit {
  var corners = List<Point>()
  for at, id in ring {
    before = network.nodes[ring[(at + ring.size - 1) % ring.size]].point
    here = network.nodes[id].point
    after = network.nodes[ring[(at + 1) % ring.size]].point
    if heading_from(before, here) != heading_from(here, after) { corners.push(here) }
  }

  Circuit { corners }
}

fn Round.add(edit self, shape: Shape, ring: [NodeId]) {
  @spend(ring.size)
  @layouts.push(Layout { shape, circuit: Frozen.of(circuit_through(@network, ring)) })
}

// Adds a figure-eight for each trail across the inside of a counterclockwise ring.
fn Round.add_crossings(edit self, ring: [NodeId], bends: Int) {
  var positions = Map<NodeId, Size>()
  for at, id in ring { positions[id] = at }

  for from, id in ring {
    node = @network.nodes[id]
    if not node.is_junction() { continue }

    // The inside is on the left, between the way ahead and the way back.
    ahead = @network.nodes[ring[(from + 1) % ring.size]].point
    behind = @network.nodes[ring[(from + ring.size - 1) % ring.size]].point
    var heading = heading_from(node.point, ahead).left
    while heading != heading_from(node.point, behind) {
      crossings =
        @trails(id, heading, bends, end => positions.has(end), end => positions[end] > from)
      for crossing in crossings {
        to = positions[crossing.nodes[crossing.nodes.size - 1]]
        @add(:figure_eight, figure_eight_through(ring, from, to, crossing.nodes))
      }

      heading = heading.left
    }
  }
}

// `crossing` joins two positions in the ring. The wire goes forward around one side of the ring and
// backward around the other, and comes home along the crossing both times.
fn figure_eight_through(ring: [NodeId], from: Size, to: Size, crossing: [NodeId]) -> List<NodeId> {
  home = crossing[1..].reversed()
  ring[from..to] + home + ring[..from + 1].reversed() + ring[to + 1..].reversed() + home
}

// Adds a figure-eight for each lobe that meets a counterclockwise ring at just one of its corners.
// The wire goes straight on there, around the lobe, and across itself to rejoin the ring. A lobe
// passes no node before the ring's first, so it can't enclose the ring, and no pair comes twice.
fn Round.add_lobes(edit self, ring: [NodeId], bends: Int) {
  on_ring = Set.of(ring)
  for at in 1..ring.size {
    (id, node) = (ring[at], @network.nodes[ring[at]])
    heading = heading_from(@network.nodes[ring[at - 1]].point, node.point)
    turns_left = node.neighbor(heading.left) == ring[(at + 1) % ring.size]
    if not (turns_left and node.is_crossroads()) { continue }

    lobes = @trails(id, heading, bends, end => end < ring[0] or on_ring.has(end), end => end == id)
    for lobe in lobes {
      @add(:figure_eight, ring[..at] + lobe.nodes + ring[at + 1..])
    }
  }
}

fn Round.add_on_ring(edit self, kind: Kind, ring: [NodeId], bends: Int) {
  match kind {
    :plain => @add(:perimeter, ring)
    :with_crossing => @add_crossings(ring, bends)
    :with_lobe => @add_lobes(ring, bends)
  }
}

// A ring's first node, in the network's order, is a south-west corner. Leaving that node eastward
// and passing no earlier one finds each ring once, and counterclockwise.
fn Round.add_all(edit self, kind: Kind, max_bends: Int) {
  for start in 0..@network.nodes.size {
    corner = @network.nodes[start]
    if corner.neighbor(:north) is none { continue }

    bends = if corner.is_junction() { max_bends - 1 } else { max_bends }
    for trail in @trails(start, :east, bends, id => id <= start, id => id == start) {
      @add_on_ring(kind, trail.nodes[..trail.nodes.size - 1], trail.bends_left)
    }
  }
}

// Returns the layouts of the last round that took no more than `max_steps`.
fn find_kind(network: Network, kind: Kind, max_steps: Size) -> Found {
  var layouts = List<Layout>(), max_bends = 0
  loop {
    var round = Round(network, max_steps)
    round.add_all(kind, max_bends) catch OutOfSteps(_) {
      return Found { layouts, is_complete: false }
    }

    layouts = take round.layouts
    if not round.reached_bend_limit { return Found { layouts, is_complete: true } }
    max_bends += 1
  }
}

// The hall's own perimeter bends at every door and pillar, so the rounds may never get to it. Its
// crossings here don't bend at junctions, which leaves too few of them to need a limit.
fn outermost_layouts(network: Network, kind: Kind) -> List<Layout> {
  var round = Round(network, Int.max_value())
  for ring in network.outermost_rings() {
    round.add_on_ring(kind, ring, 0) catch OutOfSteps(_) { panic("this round has no limit") }
  }

  take round.layouts
}

// Even a rectangle has four bends, which on a fine grid is more than the rounds get to.
fn rectangles_besides(layouts: [Layout], network: Network) -> List<Layout> {
  paths = Set.of(layouts.filter_map(layout => {
    if layout.circuit.corners.size == 4 { layout.circuit.corners } else { none }
  }))

  find_rectangles(network)
    .filter(circuit => not paths.has(circuit.corners))
    .map(circuit => Layout { shape: :perimeter, circuit: Frozen.of(circuit) })
}

// Each kind has its own steps, or the most numerous would crowd out the others.
pub fn find_layouts(network: Network, max_steps: Size) -> Found {
  var all = Found { layouts: [], is_complete: true }
  for kind in Kind.all {
    var found = find_kind(network, kind, max_steps)
    if not found.is_complete {
      all.is_complete = false
      outermost = outermost_layouts(network, kind)
      paths = Set.of(outermost.map(layout => layout.circuit.corners))
      found.layouts.retain(layout => not paths.has(layout.circuit.corners))
      all.layouts.append(outermost)
    }

    all.layouts.append(take found.layouts)
  }

  if not all.is_complete { all.layouts.append(rectangles_besides(all.layouts, network)) }
  all
}
