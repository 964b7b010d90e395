// How hard a loop is to drive.
import math { pi, tau }
import ./geometry { Millimeters, Segment, meters }

// Speech is loud up to about here, so the amplifier has to supply its full current at this pitch.
pub const test_hertz = 1600.0

const copper_resistivity = 0.01724  // Ω mm²/m
const lead_inductance = 0.7e-6      // H/m, which is typical of a twisted pair

pub type SquareMillimeters = F64 where 0.01 <= it <= 100.0
pub type Turns = Int where 1 <= it <= 1000

// The lead is a twisted pair of the same wire, from the amplifier to the loop. It has no field.
pub data Wire { cross_section: SquareMillimeters, max_turns: Turns, lead: Millimeters }

// One turn of a circuit, in ohms and henries.
pub data Load { resistance: F64, inductance: F64 }

fn Wire.resistance(self, length: Int) -> F64 {
  copper_resistivity * meters(length) / @cross_section
}

// Neumann's formula for two straight wires, in henries. `thickness` is the geometric mean distance
// of a wire's cross-section from itself, with which it also gives a wire's own inductance.
fn mutual_inductance(a: Segment, b: Segment, thickness: F64) -> F64 {
  if a.runs_east_west() != b.runs_east_west() { return 0.0 }

  (a_from, a_to, b_from, b_to, apart) = if a.runs_east_west() {
    (a.from.x, a.to.x, b.from.x, b.to.x, a.from.y - b.from.y)
  } else {
    (a.from.y, a.to.y, b.from.y, b.to.y, a.from.x - b.from.x)
  }

  gap = meters(apart).hypot(thickness)
  1e-7 * (
    neumann_term(a_to - b_from, gap) + neumann_term(a_from - b_to, gap)
      - neumann_term(a_to - b_to, gap) - neumann_term(a_from - b_from, gap)
  )
}

// The second integral of 1 / distance, for wires that are `gap` meters apart.
fn neumann_term(offset: Int, gap: F64) -> F64 {
  along = meters(offset)
  along * (along / gap).asinh() - along.hypot(gap)
}

pub fn Wire.load(self, segments: [Segment]) -> Load {
  radius = (@cross_section / pi).sqrt() / 1000.0
  thickness = radius * (-0.25).exp()
  var inductance = 0.0
  for at, segment in segments {
    inductance += mutual_inductance(segment, segment, thickness)
    for earlier in segments[..at] {
      inductance += 2.0 * mutual_inductance(segment, earlier, thickness)
    }
  }

  Load { resistance: @resistance(segments.sum(segment => segment.length())), inductance }
}

// In ohms, with the lead. The turns are taken to lie in just the same place. Real ones lie side by
// side and have a little less inductance, so this errs on the safe side.
pub fn Wire.impedance(self, load: Load, turns: Turns) -> F64 {
  resistance = F64(turns) * load.resistance + @resistance(2 * @lead)
  inductance = F64(turns * turns) * load.inductance + lead_inductance * meters(@lead)
  resistance.hypot(tau * test_hertz * inductance)
}

// All the wire that's needed, in millimeters, given the length of one turn.
pub fn Wire.total_length(self, turn_length: Int, turns: Turns) -> Int {
  turns * turn_length + 2 * @lead
}
