import ./shapes { area, grid, point, rectangle, segment }

// Every link once, from its south or west end.
fn Network.links(self) -> List<Segment> {
  var links = List<Segment>()
  for id, node in @nodes {
    for heading in Heading.all {
      next = node.neighbor(heading) else continue
      expect @nodes[next].neighbor(heading.back) == id
      if id < next {
        links.push(Segment { from: node.point, to: @nodes[next].point })
      }
    }
  }

  links
}

test "routes join where they cross or touch" {
  network = Network(grid(2, 2), [])
  expect network.links().size == 12
  expect network.nodes.filter(node => node.is_junction()).map(node => node.point)
    == [point(1000, 0), point(0, 1000), point(1000, 1000), point(2000, 1000), point(1000, 2000)]
}

test "routes that overlap are one route" {
  routes = grid(1, 1) + [segment(700, 0, 300, 0), segment(0, 0, 1000, 0)]
  expect Network(routes, []).links().sum(link => link.length()) == 4000
}

test "a route that stops a millimeter short is a dead end" {
  network = Network(grid(1, 1) + [segment(500, 0, 500, 999)], [])
  expect network.links().sum(link => link.length()) == 4000
  expect not network.nodes.any(node => node.is_junction())
}

test "a forbidden area takes away its link, and all that only led there" {
  doorway = area(1400, 0, 1600, 100)
  expect Network(grid(2, 1), [doorway]).links() == Network(grid(1, 1), []).links()
  expect Network(rectangle(2000, 1000).segments(), [doorway]).links().is_empty()
}
