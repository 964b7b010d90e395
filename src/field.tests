import ./shapes { figure_eight, point, rectangle }

test "the field above the middle of a square is the textbook's" {
  // For a half side a and a height z, it's 2a² / (π (a² + z²) √(2a² + z²)).
  expected = 2.0 * 25.0 / (pi * 26.44 * 51.44.sqrt())
  ear = Ear { over: point(5000, 5000), height: 1200 }
  expect vertical_field(rectangle(10_000, 10_000).segments(), ear).is_near(expected, 1e-12)
}

test "a figure-eight is silent over its crossing, and its halves are opposite" {
  wire = figure_eight(12_000, 8000).segments()
  west = vertical_field(wire, Ear { over: point(2000, 3000), height: 1200 })
  east = vertical_field(wire, Ear { over: point(10_000, 3000), height: 1200 })
  expect west > 0.1 and east.is_near(-west, 1e-12)
  expect vertical_field(wire, Ear { over: point(6000, 3000), height: 1200 }).abs() < 1e-12
}

test "the longest wire and the lowest ear keep their precision" {
  // Beside a long wire, the field is d / (2π (d² + z²)).
  wire = Segment { from: point(0, 0), to: point(1_000_000, 0) }
  field = vertical_field([wire], Ear { over: point(500_000, 100), height: 100 })
  expect field.is_near(0.1 / (2.0 * pi * 0.02), 1e-6)
}

// Adds up dl × r / 4πr³ over each millimeter of the wire.
fn field_by_small_steps(segments: [Segment], ear: Ear) -> F64 {
  var total = 0.0
  for segment in segments {
    east = segment.to.x - segment.from.x
    north = segment.to.y - segment.from.y
    dx = F64(east.sign())
    dy = F64(north.sign())
    for step in 0..east.abs() + north.abs() {
      rx = F64(ear.over.x - segment.from.x) - dx * (F64(step) + 0.5)
      ry = F64(ear.over.y - segment.from.y) - dy * (F64(step) + 0.5)
      distance = rx.hypot(ry).hypot(F64(ear.height))
      total += 1000.0 * (dx * ry - dy * rx) / (4.0 * pi * distance.powi(3))
    }
  }

  total
}

test "the field agrees with a sum of small steps" (
  width: u8,
  length: u8,
  x: u8,
  y: u8,
  height: u8,
  is_crossed: Bool,
) {
  (east, north) = (100 + 20 * Int(width), 100 + 20 * Int(length))
  circuit = if is_crossed { figure_eight(east, north) } else { rectangle(east, north) }
  ear = Ear { over: point(25 * Int(x), 25 * Int(y)), height: 100 + 10 * Int(height) }
  wire = circuit.segments()
  expect vertical_field(wire, ear).is_near(field_by_small_steps(wire, ear), 1e-5)
}
