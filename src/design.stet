// What a layout would do in the hall, and which of several is best.
import ./amplifier { Amplifier, Drive, Needs, drive_with }
import ./circuit { Circuit }
import ./coverage {
  Coverage, Level, ampere_turns, are_judged_alike, cover, cover_at, has_best_gain, is_count_of,
  is_spread_of, keeps_good_seats, level_of, margin, silence, verdict,
}
import ./field { vertical_field }
import ./figures { amps_text, read_back }
import ./hall { Hall, Seat }
import ./impedance { Turns }
import ./search { Layout }

// A layout with its current and turns. The amplifier may or may not be able to drive it.
pub data Design {
  layout: Layout,
  coverage: Coverage,
  drive: Drive,
  reduction: Size,  // how far this current is below the layout's full one, in tenths of a decibel
  wire_length: Int,
}

// Each seat's level for one ampere in one turn.
pub fn seat_levels(hall: Hall, circuit: Circuit) -> List<Level> {
  claim result.size == hall.seats.size
  claim every at, seat in hall.seats {
    result[at] == level_of(vertical_field(circuit.segments(), seat.ear))
  }

  segments = circuit.segments()
  hall.seats.map(seat => level_of(vertical_field(segments, seat.ear)))
}

// What the design's own circuit and gain would ask of the amplifier, with this many turns.
pub spec fn Design.drive_at(self, hall: Hall, turns: Turns) -> Drive {
  drive_with(
    hall.wire,
    hall.wire.load(@layout.circuit.segments()),
    ampere_turns(@coverage.gain),
    turns,
  )
}

// Whether some allowed number of turns fits both ratings, for these ampere-turns.
spec fn can_drive(hall: Hall, circuit: Circuit, need: F64) -> Bool {
  load = hall.wire.load(circuit.segments())
  any turns in 1..=hall.wire.max_turns {
    is_within(drive_with(hall.wire, load, need, turns), hall.amplifier)
  }
}

// Whether all of its figures follow from its own circuit, gain and turns.
pub spec fn Design.is_consistent(self, hall: Hall) -> Bool {
  opaque

  levels = seat_levels(hall, @layout.circuit)
  is_count_of(@coverage, levels)
    and is_spread_of(@coverage.spread, levels)
    and @drive.turns <= hall.wire.max_turns
    and identical(@drive, @drive_at(hall, @drive.turns))
    and @wire_length == @drive.turns * @layout.circuit.length() + 2 * hall.wire.lead
}

// Returns none if the layout makes no field at any seat.
pub fn assess(hall: Hall, layout: Layout) -> Design? {
  claim if result is some(design) {
    design.coverage.weak + design.coverage.good + design.coverage.too_strong == hall.seats.size
      and 1 <= design.drive.turns <= hall.wire.max_turns
  }

  claim if result is some(design) { design.layout == layout and design.is_consistent(hall) }
  claim if result is some(design) {
    has_best_gain(design.coverage, seat_levels(hall, layout.circuit))
  }

  claim (result is none) == every level in seat_levels(hall, layout.circuit) { level <= silence }

  // It has the fewest turns that the amplifier can drive, if there are any.
  claim if result is some(design) {
    every turns in 1..=hall.wire.max_turns {
      if is_within(design.drive_at(hall, turns), hall.amplifier) {
        is_within(design.drive, hall.amplifier) and design.drive.turns <= turns
      }
    }
  }

  // The reduction is from the full current, and costs no good seat.
  claim if result is some(design) {
    cover(seat_levels(hall, layout.circuit)) is some(at_full)
      and design.coverage.gain == at_full.gain - design.reduction
      and keeps_good_seats(seat_levels(hall, layout.circuit), at_full.gain, design.reduction)
  }

  // It's only rejected if no step will do, and it's turned down no further than it has to be.
  claim if result is some(design) and cover(seat_levels(hall, layout.circuit)) is some(at_full) {
    every gain: Int {
      if gain <= at_full.gain
          and keeps_good_seats(seat_levels(hall, layout.circuit), at_full.gain, at_full.gain - gain)
          and can_drive(hall, layout.circuit, ampere_turns(gain)) {
        is_within(design.drive, hall.amplifier) and design.coverage.gain >= gain
      }
    }
  }

  claim if result is some(design) {
    is_within(design.drive, hall.amplifier) or design.reduction == 0
  }

  levels = seat_levels(hall, layout.circuit)
  full = try cover(levels)
  load = hall.wire.load(layout.circuit.segments())
  needs: Needs =
    List.filled_by(margin(levels, full.gain) + 1, steps => ampere_turns(full.gain - steps))

  // A rejected layout keeps its full current, to show what a larger amplifier would need.
  turns = hall.amplifier.best_turns(hall.wire, load, [needs])
    else hall.amplifier.best_drive(hall.wire, load, needs[0]).turns
  reduction = hall.amplifier.fewest_steps(hall.wire, load, needs, turns) else 0
  coverage = if reduction == 0 { full } else { cover_at(levels, full.gain - reduction) }
  drive = drive_with(hall.wire, load, needs[reduction], turns)
  wire_length = hall.wire.total_length(layout.circuit.length(), drive.turns)
  Design { layout, coverage, drive, reduction, wire_length }
}

// The smaller, the more even.
pub fn Design.unevenness(self) -> (Int, Int) { (-@coverage.good, @coverage.spread) }

// Of equally even designs, the one with less wire comes first.
pub fn Design.rank(self) -> ((Int, Int), Int) { (@unevenness(), @wire_length) }

pub spec fn is_within(drive: Drive, amplifier: Amplifier) -> Bool {
  drive.amps <= amplifier.amps and drive.volts <= amplifier.volts
}

// Nobody can hear that one spread of over 60 dB is smaller than another.
pub spec fn is_as_even(a: Coverage, b: Coverage) -> Bool {
  a.good > b.good or (a.good == b.good and (a.spread <= b.spread or b.spread > 600))
}

// Whether `a` is more even, or else as even and with no more wire.
pub spec fn is_as_good(a: Design, b: Design) -> Bool {
  is_as_even(a.coverage, b.coverage)
    and (a.wire_length <= b.wire_length or not is_as_even(b.coverage, a.coverage))
}

// Returns the most even design that the amplifier can drive.
pub fn choose(designs: [Design], amplifier: Amplifier) -> Design? {
  claim (result is none) == every design in designs { not is_within(design.drive, amplifier) }
  claim if result is some(chosen) {
    is_within(chosen.drive, amplifier)
      and (any design in designs { identical(design, chosen) })
      and every design in designs {
        if is_within(design.drive, amplifier) { is_as_good(chosen, design) }
      }
  }

  designs.filter(design => amplifier.can_supply(design.drive)).min_by(design => design.rank())
}

// Whether this current gives each seat the verdict that it was counted under. `fields` has each
// seat's field for one ampere in one turn.
fn Design.keeps_verdicts(self, fields: [F64], amps: F64) -> Bool {
  fields.all(field => {
    verdict(level_of(field * amps * F64(@drive.turns))) == verdict(level_of(field) + @coverage.gain)
  })
}

// The current to set, with enough places that rounding it changes no seat's verdict.
pub fn Design.printed_amps(self, hall: Hall) -> Text {
  require hall.amplifier.can_supply(@drive)

  claim result.to_float() is some(amps) and every seat in hall.seats {
    field = vertical_field(@layout.circuit.segments(), seat.ear)
    are_judged_alike(level_of(field * amps * F64(@drive.turns)), level_of(field) + @coverage.gain)
  }

  segments = @layout.circuit.segments()
  fields = hall.seats.map(seat => vertical_field(segments, seat.ear))
  amps_text(@drive, hall.amplifier, amps => @keeps_verdicts(fields, amps))
}

// A seat's level at the printed current.
pub data Reading { seat: Seat, level: Int }

pub fn Design.readings(self, hall: Hall) -> List<Reading> {
  require hall.amplifier.can_supply(@drive)

  claim result.size == hall.seats.size
  claim every at in 0..result.size { result[at].seat == hall.seats[at] }

  // Each level is what the wire, the turns and the current make, as they're printed.
  claim @printed_amps(hall).to_float() is some(amps) and every reading in result {
    reading.level == level_of(
      vertical_field(@layout.circuit.segments(), reading.seat.ear) * amps * F64(@drive.turns)
    )
  }

  // They agree with the counts, which are for the current before it's rounded.
  claim if @is_consistent(hall) {
    @coverage.weak == result.count(reading => reading.level < -30)
      and @coverage.good == result.count(reading => -30 <= reading.level <= 30)
      and @coverage.too_strong == result.count(reading => reading.level > 30)
  } by {
    counts_agree(result, seat_levels(hall, @layout.circuit), @coverage.gain)
  }

  amps = read_back(@printed_amps(hall))
  segments = @layout.circuit.segments()
  hall.seats.map(seat => Reading {
    seat,
    level: level_of(vertical_field(segments, seat.ear) * amps * F64(@drive.turns)),
  })
}

// Levels that are judged alike, seat by seat, have the same counts.
proof fn counts_agree(readings: [Reading], levels: [Level], gain: Int) {
  require readings.size == levels.size
  require every at, reading in readings { are_judged_alike(reading.level, levels[at] + gain) }
  claim readings.count(reading => reading.level < -30) == levels.count(level => level + gain < -30)
  claim readings.count(reading => reading.level > 30) == levels.count(level => level + gain > 30)
  claim readings.count(reading => -30 <= reading.level <= 30)
    == levels.count(level => -30 <= level + gain <= 30)

  if readings.size > 0 {
    counts_agree(readings[..readings.size - 1], levels[..levels.size - 1], gain)
  }
}
