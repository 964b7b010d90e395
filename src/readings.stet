// The level at each seat, for one design and one current.
import ./coverage { Level, level_of, verdict }
import ./design { Design }
import ./field { vertical_field }
import ./hall { Seat }

pub data Reading { seat: Seat, level: Level }

// What the design's wire and turns make at these seats, if the amplifier is set to `amps`.
pub fn readings_at(design: Design, seats: [Seat], amps: F64) -> List<Reading> {
  claim result.size == seats.size
  claim every index, seat in seats {
    field = vertical_field(design.layout.circuit.segments(), seat.ear)
    result[index].seat == seat and result[index].level == level_of(field * amps * F64(design.turns))
  }

  segments = design.layout.circuit.segments()
  seats.map(seat => Reading {
    seat,
    level: level_of(vertical_field(segments, seat.ear) * amps * F64(design.turns)),
  })
}

// The seats that aren't good, with the weakest first.
pub fn troubled(readings: [Reading]) -> List<Reading> {
  claim every reading in readings {
    if reading.level.abs() > 30 { result.has(reading) }
  }

  claim result.size == readings.count(reading => reading.level < -30 or reading.level > 30)

  readings.filter(reading => verdict(reading.level) != :good).sorted_by(reading => reading.level)
}

// Each seat's level at this gain, before the current is rounded. It's for a design that's turned
// down, whose current isn't printed.
pub fn unrounded_levels(design: Design, seats: [Seat], gain: Int) -> List<Int> {
  segments = design.layout.circuit.segments()
  seats.map(seat => level_of(vertical_field(segments, seat.ear)) + gain)
}
