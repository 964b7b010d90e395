// Places on the floor. They're in whole millimeters, so that "touches" and "joins" are exact.

pub type Millimeters = Int where 0 <= it <= 1_000_000

// x runs east and y runs north, from the room's south-west corner.
pub data Point { x: Millimeters, y: Millimeters }

// A rectangle, including its edges.
pub data Area { low: Point, high: Point } where low.x <= high.x and low.y <= high.y

// A straight run that's parallel to a wall.
pub data Segment { from: Point, to: Point } where is_aligned(from, to)

pub fn meters(millimeters: Int) -> F64 { F64(millimeters) / 1000.0 }

// Whether the points differ, and lie on a line that's parallel to a wall.
pub fn is_aligned(a: Point, b: Point) -> Bool { (a.x == b.x) != (a.y == b.y) }

// Returns the area that has these opposite corners.
pub fn Area.between(a: Point, b: Point) -> Area {
  Area {
    low: Point { x: min(a.x, b.x), y: min(a.y, b.y) },
    high: Point { x: max(a.x, b.x), y: max(a.y, b.y) },
  }
}

pub fn Area.has(self, point: Point) -> Bool {
  @low.x <= point.x <= @high.x and @low.y <= point.y <= @high.y
}

pub fn Segment.length(self) -> Int { (@to.x - @from.x).abs() + (@to.y - @from.y).abs() }

pub fn Segment.runs_east_west(self) -> Bool { @from.y == @to.y }

pub fn Segment.bounds(self) -> Area { Area.between(@from, @to) }

// A point is on a segment if going by way of it is no detour.
pub spec fn is_on(point: Point, segment: Segment) -> Bool {
  (point.x - segment.from.x).abs()
      + (segment.to.x - point.x).abs()
      + (point.y - segment.from.y).abs()
      + (segment.to.y - point.y).abs()
    == (segment.to.x - segment.from.x).abs() + (segment.to.y - segment.from.y).abs()
}

// Returns the south-west end of the part that lies in the area, or none if no part does.
pub fn Segment.first_point_in(self, area: Area) -> Point? {
  claim if result is some(point) { is_on(point, self) and area.has(point) }
  claim if result is none {
    every point: Point { not (is_on(point, self) and area.has(point)) }
  }

  bounds = @bounds()
  point = Point { x: max(bounds.low.x, area.low.x), y: max(bounds.low.y, area.low.y) }
  if bounds.has(point) and area.has(point) { point } else { none }
}

pub fn Segment.avoids(self, areas: [Area]) -> Bool {
  claim result == every area in areas {
    every point: Point { not (is_on(point, self) and area.has(point)) }
  }

  areas.all(area => @first_point_in(area) is none)
}

// Whether each millimeter of the segment lies along a route. It isn't enough for each whole point
// to be on one, since two routes may stop a millimeter apart.
pub spec fn is_along(segment: Segment, routes: [Segment]) -> Bool {
  every step: Segment {
    if step.length() == 1 and is_part_of(step, segment) {
      any route in routes { is_part_of(step, route) }
    }
  }
}

pub spec fn is_part_of(part: Segment, whole: Segment) -> Bool {
  is_on(part.from, whole) and is_on(part.to, whole)
}

// It may pass from one route to another, where they touch or overlap.
pub fn Segment.follows(self, routes: [Segment]) -> Bool {
  claim result == is_along(self, routes)

  Area { low, high } = @bounds()
  var reached = low
  while reached != high {
    invariant @bounds().has(reached)
    invariant every step: Segment {
      if step.length() == 1
          and Area { low, high: reached }.has(step.from)
          and Area { low, high: reached }.has(step.to) {
        any route in routes { is_part_of(step, route) }
      }
    }

    next = if @runs_east_west() {
      Point { ..reached, x: reached.x + 1 }
    } else {
      Point { ..reached, y: reached.y + 1 }
    }

    // If no route has this step, it's the one that shows that the segment strays.
    spec step_ahead = Segment { from: reached, to: next }
    prove step_ahead.length() == 1 and is_part_of(step_ahead, self)

    onward = routes.first_where(route => route.bounds().has(reached) and route.bounds().has(next))
      else return false
    end = onward.bounds().high
    reached = Point { x: min(end.x, high.x), y: min(end.y, high.y) }
  }

  true
}
