import ./shapes { figure_eight, rectangle, segment }

const wire = Wire { cross_section: 1.5, max_turns: 10, lead: 0 }

// The handbook formula for a rectangle of round wire, at low frequencies (Grover).
fn rectangle_inductance(a: F64, b: F64) -> F64 {
  radius = (1.5e-6 / pi).sqrt()
  diagonal = a.hypot(b)
  4e-7 * (
    a * (2.0 * a * b / (radius * (a + diagonal))).ln()
      + b * (2.0 * a * b / (radius * (b + diagonal))).ln() + 2.0 * diagonal - 1.75 * (a + b)
  )
}

test "a rectangle has the handbook's inductance" (width: u8, length: u8) {
  (a, b) = (1000 + 200 * Int(width), 1000 + 200 * Int(length))
  ratio =
    wire.load(rectangle(a, b).segments()).inductance / rectangle_inductance(meters(a), meters(b))
  expect ratio.is_near(1.0, 0.001)
}

test "a figure-eight's halves add to each other's inductance" {
  // Its two crossing wires act as two turns, which alone would add twice this.
  crossing = 2e-7 * 8.0 * ((16.0 / (1.5e-6 / pi).sqrt()).ln() - 0.75)
  halves = 2.0 * rectangle_inductance(6.0, 8.0)
  whole = wire.load(figure_eight(12_000, 8000).segments()).inductance
  expect halves + 1.5 * crossing < whole < halves + 2.0 * crossing
}

test "100 m of 1.5 mm² copper has 1.15 ohms" {
  expect wire.load(rectangle(30_000, 20_000).segments()).resistance.is_near(1.149, 0.001)
}

test "resistance grows with the turns, and inductance with their square" {
  expect wire.impedance(Load { resistance: 1.0, inductance: 0.0 }, 3) == 3.0
  expect wire.impedance(Load { resistance: 0.0, inductance: 100e-6 }, 3).is_near(9.048, 0.001)
}

test "the lead goes out and back, once" {
  with_lead = Wire { ..wire, lead: 50_000 }
  expect with_lead.total_length(40_000, 3) == 220_000
  expect with_lead.impedance(Load { resistance: 0.0, inductance: 0.0 }, 3).is_near(1.202, 0.001)
}

// Adds up dl · dl' / r over each pair of centimeters, for two wires that run east or west.
fn inductance_by_small_steps(a: Segment, b: Segment) -> F64 {
  var total = 0.0
  for a_x in a.bounds().low.x..a.bounds().high.x by 10 {
    for b_x in b.bounds().low.x..b.bounds().high.x by 10 {
      total += 0.01 * 0.01 / meters(a_x - b_x).hypot(meters(a.from.y - b.from.y))
    }
  }

  1e-7 * total * F64((a.to.x - a.from.x).sign() * (b.to.x - b.from.x).sign())
}

test "two offset wires have the inductance of a sum of small steps" (from: u8, to: u8, apart: u8) {
  a = segment(500, 0, 1500, 0)
  b = segment(20 * Int(from), 200 + Int(apart), 20 * Int(to) + 10, 200 + Int(apart))
  expect (mutual_inductance(a, b, 0.0) / inductance_by_small_steps(a, b)).is_near(1.0, 0.001)
}
