// Which of several designs is best.
import ./amplifier { Amplifier }
import ./coverage { Coverage }
import ./design { Design }

// The smaller, the more even.
pub fn unevenness(design: Design) -> (Int, Int) { (-design.total.good, design.total.spread) }

// Of equally even designs, the one with less wire comes first.
pub fn rank(design: Design) -> ((Int, Int), Int) { (unevenness(design), design.wire_length) }

// Nobody can hear that one spread of over 60 dB is smaller than another.
pub spec fn is_as_even(a: Coverage, b: Coverage) -> Bool {
  a.good > b.good or (a.good == b.good and (a.spread <= b.spread or b.spread > 600))
}

// Whether `a` is more even, or else as even and with no more wire.
pub spec fn is_as_good(a: Design, b: Design) -> Bool {
  is_as_even(a.total, b.total)
    and (a.wire_length <= b.wire_length or not is_as_even(b.total, a.total))
}

// Returns the most even design that the amplifier can drive.
pub fn choose(designs: [Design], amplifier: Amplifier) -> Design? {
  claim (result is none) == every design in designs { not design.is_within(amplifier) }
  claim if result is some(chosen) {
    chosen.is_within(amplifier)
      and (any design in designs { identical(design, chosen) })
      and every design in designs {
        if design.is_within(amplifier) { is_as_good(chosen, design) }
      }
  }

  // A filter would copy every design, and there can be millions.
  best = try designs.min_by(design => (not design.suits(amplifier), rank(design)))
  if best.suits(amplifier) { best } else { none }
}
