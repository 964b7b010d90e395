// Short ways to write shapes in tests. Every number is in millimeters.
import ./circuit { Circuit }
import ./geometry { Area, Millimeters, Point, Segment }

pub fn point(x: Millimeters, y: Millimeters) -> Point { Point { x, y } }

pub fn area(x0: Millimeters, y0: Millimeters, x1: Millimeters, y1: Millimeters) -> Area {
  Area.between(point(x0, y0), point(x1, y1))
}

pub fn segment(x0: Millimeters, y0: Millimeters, x1: Millimeters, y1: Millimeters) -> Segment {
  Segment { from: point(x0, y0), to: point(x1, y1) }
}

// Runs counterclockwise around a room of this size.
pub fn rectangle(width: Millimeters, length: Millimeters) -> Circuit {
  Circuit { corners: [point(0, 0), point(width, 0), point(width, length), point(0, length)] }
}

// Runs counterclockwise around the room's west half, and clockwise around its east half.
pub fn figure_eight(width: Millimeters, length: Millimeters) -> Circuit {
  south = point(width / 2, 0)
  north = point(width / 2, length)
  Circuit {
    corners: [
      point(0, 0),
      south,
      north,
      point(width, length),
      point(width, 0),
      south,
      north,
      point(0, length),
    ],
  }
}

// The routes around a grid of square cells, each of one meter.
pub fn grid(columns: Int, rows: Int) -> List<Segment> {
  var routes = List<Segment>()
  for x in 0..=columns { routes.push(segment(1000 * x, 0, 1000 * x, 1000 * rows)) }
  for y in 0..=rows { routes.push(segment(0, 1000 * y, 1000 * columns, 1000 * y)) }
  routes
}
