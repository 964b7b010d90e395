// What a layout would do in the hall, and which of several is best.
import ./amplifier { Amplifier, Drive, drive_with }
import ./circuit { Circuit }
import ./coverage {
  Coverage, Level, cover, has_best_gain, is_count_of, is_spread_of, level_of, silence,
}
import ./field { vertical_field }
import ./figures { amps_text }
import ./hall { Hall, Seat }
import ./impedance { Turns }
import ./search { Layout }

// A layout with its current and turns. The amplifier may or may not be able to drive it.
pub data Design { layout: Layout, coverage: Coverage, drive: Drive, wire_length: Int }

// Each seat's level for one ampere in one turn.
pub fn seat_levels(hall: Hall, circuit: Circuit) -> List<Level> {
  claim result.size == hall.seats.size
  claim every at, seat in hall.seats {
    result[at] == level_of(vertical_field(circuit.segments(), seat.ear))
  }

  segments = circuit.segments()
  hall.seats.map(seat => level_of(vertical_field(segments, seat.ear)))
}

// What the design's own circuit and gain would ask of the amplifier, with this many turns.
pub spec fn Design.drive_at(self, hall: Hall, turns: Turns) -> Drive {
  drive_with(hall.wire, hall.wire.load(@layout.circuit.segments()), @coverage.ampere_turns(), turns)
}

// Whether all of its figures follow from its own circuit, gain and turns.
pub spec fn Design.is_consistent(self, hall: Hall) -> Bool {
  opaque

  levels = seat_levels(hall, @layout.circuit)
  is_count_of(@coverage, levels)
    and is_spread_of(@coverage.spread, levels)
    and @drive.turns <= hall.wire.max_turns
    and identical(@drive, @drive_at(hall, @drive.turns))
    and @wire_length == @drive.turns * @layout.circuit.length() + 2 * hall.wire.lead
}

// Returns none if the layout makes no field at any seat.
pub fn assess(hall: Hall, layout: Layout) -> Design? {
  claim if result is some(design) {
    design.coverage.weak + design.coverage.good + design.coverage.too_strong == hall.seats.size
      and 1 <= design.drive.turns <= hall.wire.max_turns
  }

  claim if result is some(design) { design.layout == layout and design.is_consistent(hall) }
  claim if result is some(design) {
    has_best_gain(design.coverage, seat_levels(hall, layout.circuit))
  }

  claim (result is none) == every level in seat_levels(hall, layout.circuit) { level <= silence }

  // It has the fewest turns that the amplifier can drive, if there are any.
  claim if result is some(design) {
    every turns in 1..=hall.wire.max_turns {
      if is_within(design.drive_at(hall, turns), hall.amplifier) {
        is_within(design.drive, hall.amplifier) and design.drive.turns <= turns
      }
    }
  }

  coverage = try cover(seat_levels(hall, layout.circuit))
  load = hall.wire.load(layout.circuit.segments())
  drive = hall.amplifier.best_drive(hall.wire, load, coverage.ampere_turns())
  wire_length = hall.wire.total_length(layout.circuit.length(), drive.turns)
  Design { layout, coverage, drive, wire_length }
}

// The smaller, the more even.
pub fn Design.unevenness(self) -> (Int, Int) { (-@coverage.good, @coverage.spread) }

// Of equally even designs, the one with less wire comes first.
pub fn Design.rank(self) -> ((Int, Int), Int) { (@unevenness(), @wire_length) }

pub spec fn is_within(drive: Drive, amplifier: Amplifier) -> Bool {
  drive.amps <= amplifier.amps and drive.volts <= amplifier.volts
}

// Nobody can hear that one spread of over 60 dB is smaller than another.
pub spec fn is_as_even(a: Coverage, b: Coverage) -> Bool {
  a.good > b.good or (a.good == b.good and (a.spread <= b.spread or b.spread > 600))
}

// Whether `a` is more even, or else as even and with no more wire.
pub spec fn is_as_good(a: Design, b: Design) -> Bool {
  is_as_even(a.coverage, b.coverage)
    and (a.wire_length <= b.wire_length or not is_as_even(b.coverage, a.coverage))
}

// Returns the most even design that the amplifier can drive.
pub fn choose(designs: [Design], amplifier: Amplifier) -> Design? {
  claim (result is none) == every design in designs { not is_within(design.drive, amplifier) }
  claim if result is some(chosen) {
    is_within(chosen.drive, amplifier)
      and (any design in designs { identical(design, chosen) })
      and every design in designs {
        if is_within(design.drive, amplifier) { is_as_good(chosen, design) }
      }
  }

  designs.filter(design => amplifier.can_supply(design.drive)).min_by(design => design.rank())
}

// What the design's wire and turns would make at a seat, with this current.
spec fn Design.level_at(self, seat: Seat, amps: F64) -> Int {
  level_of(vertical_field(@layout.circuit.segments(), seat.ear) * amps * F64(@drive.turns))
}

// A seat's level at the design's current.
pub data Reading { seat: Seat, level: Int }

pub fn Design.readings(self, hall: Hall) -> List<Reading> {
  claim result.size == hall.seats.size
  claim every at in 0..result.size { result[at].seat == hall.seats[at] }
  claim every reading in result {
    reading.level
      == level_of(vertical_field(@layout.circuit.segments(), reading.seat.ear)) + @coverage.gain
  }

  // Each level is what the wire, the turns and the current make, as they're printed.
  claim if is_within(@drive, hall.amplifier) {
    amps_text(@drive, hall.amplifier).to_float() is some(amps)
      and every reading in result { reading.level == @level_at(reading.seat, amps) }
  }

  // These are the levels that were counted.
  claim if @is_consistent(hall) {
    @coverage.weak == result.count(reading => reading.level < -30)
      and @coverage.good == result.count(reading => -30 <= reading.level <= 30)
      and @coverage.too_strong == result.count(reading => reading.level > 30)
  }

  levels = seat_levels(hall, @layout.circuit)
  List.filled_by(levels.size, at => Reading {
    seat: hall.seats[at],
    level: levels[at] + @coverage.gain,
  })
}
