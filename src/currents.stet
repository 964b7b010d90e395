// The digits of each seating's current. Seats are judged by those, so rounding mustn't change any
// seat's verdict.
import ./coverage { are_judged_alike, level_of, verdict }
import ./design { Design }
import ./field { vertical_field }
import ./figures { amps_text }
import ./hall { Hall }
import ./tuning { Tuning }

// Whether this current gives each seat the verdict that it was counted under. `fields` has each
// seat's field for one ampere in one turn.
fn keeps_verdicts(tuning: Tuning, fields: [F64], amps: F64) -> Bool {
  claim if result {
    every field in fields {
      are_judged_alike(
        level_of(field * amps * F64(tuning.drive.turns)),
        level_of(field) + tuning.gain,
      )
    }
  }

  fields.all(field => {
    verdict(level_of(field * amps * F64(tuning.drive.turns)))
      == verdict(level_of(field) + tuning.gain)
  })
}

// Each seating's current, given its seats' fields. One current has to keep the verdicts of them
// all.
fn amps_texts(hall: Hall, tunings: [Tuning], fields: [List<F64>]) -> List<Text> {
  require fields.size == tunings.size

  claim result.size == tunings.size and every at, tuning in tunings {
    result[at].to_float() is some(amps) and keeps_verdicts(tuning, fields[at], amps)
  }

  claim if hall.has_one_current {
    every amps in result { amps == result[0] }
  }

  if hall.has_one_current {
    text = amps_text(tunings[0].drive, hall.amplifier, amps => {
      every at, tuning in tunings { keeps_verdicts(tuning, fields[at], amps) }
    })

    prove text.to_float() is some(amps)
      and every at, tuning in tunings { keeps_verdicts(tuning, fields[at], amps) }
    return List.filled(tunings.size, text)
  }

  var texts = List<Text>()
  for at, tuning in tunings {
    invariant texts.size == at and every done in 0..at {
      texts[done].to_float() is some(amps) and keeps_verdicts(tunings[done], fields[done], amps)
    }

    texts.push(
      amps_text(tuning.drive, hall.amplifier, amps => keeps_verdicts(tuning, fields[at], amps))
    )
  }

  texts
}

// The current to set for each seating, with enough places that rounding it changes no seat's
// verdict.
pub fn printed_amps(hall: Hall, design: Design) -> List<Text> {
  require design.suits(hall.amplifier), design.tunings.size == hall.seatings.size

  claim result.size == design.tunings.size and every at, tuning in design.tunings {
    result[at].to_float() is some(amps) and every seat in hall.seatings[at].seats {
      field = vertical_field(design.layout.circuit.segments(), seat.ear)
      are_judged_alike(
        level_of(field * amps * F64(tuning.drive.turns)),
        level_of(field) + tuning.gain,
      )
    }
  }

  claim if hall.has_one_current {
    every amps in result { amps == result[0] }
  }

  segments = design.layout.circuit.segments()
  fields = hall.seatings.map(seating => {
    seating.seats.map(seat => vertical_field(segments, seat.ear))
  })

  prove every at, seating in hall.seatings {
    fields[at].size == seating.seats.size and every index, seat in seating.seats {
      identical(fields[at][index], vertical_field(segments, seat.ear))
    }
  }

  amps_texts(hall, design.tunings, fields)
}
