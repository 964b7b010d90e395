// The level at each seat, for one design and one current.
import ./coverage { Level, level_of }
import ./design { Design }
import ./field { vertical_field }
import ./hall { Seat }

pub data Reading { seat: Seat, level: Level }

// What the design's wire and turns make at these seats, if the amplifier is set to `amps`.
pub fn readings_at(design: Design, seats: [Seat], amps: F64) -> List<Reading> {
  claim result.size == seats.size
  claim every index, seat in seats {
    field = vertical_field(design.layout.circuit.segments(), seat.ear)
    result[index].seat == seat and result[index].level == level_of(field * amps * F64(design.turns))
  }

  segments = design.layout.circuit.segments()
  seats.map(seat => Reading {
    seat,
    level: level_of(vertical_field(segments, seat.ear) * amps * F64(design.turns)),
  })
}
