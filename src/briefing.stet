// All that one seating is told about the chosen design, before it's put into words.
import ./amplifier { Clicks }
import ./coverage { Level, are_judged_alike, level_of }
import ./currents { printed_amps }
import ./design { Design, assess, seat_levels }
import ./field { vertical_field }
import ./figures { read_back }
import ./hall { Hall, Seat }
import ./knob { amps_at, nearest_click }
import ./readings { Reading, readings_at }
import ./search { Layout }
import ./tuning { Tuning }
import ./warning { Warning, warning_for }

// The click to use, of all the knob's `clicks`. It's none if even the lowest needs too much
// voltage.
pub data Knob { click: Clicks?, clicks: Clicks }

pub data Briefing {
  tuning: Tuning,
  amps: Text,               // the current, as it's printed
  readings: List<Reading>,  // at that current
  knob: Knob?,              // if the file gives `clicks`
  warning: Warning?,
}

// Whether the seat is among the weak ones, either at the printed current or in the warning.
pub spec fn Briefing.calls_weak(self, seat: Seat) -> Bool {
  (any reading in @readings { reading.seat == seat and reading.level < -30 })
    or (@warning is some(warning)
      and any reading in warning.changed { reading.seat == seat and reading.level < -30 })
}

// For the seating at position `at`, whose current is printed as `amps`.
pub fn brief(hall: Hall, design: Design, at: Size, amps: Str) -> Briefing {
  spec seats = hall.seatings[at].seats
  spec counted = design.tunings[at].coverage

  require design.suits(hall.amplifier), at < design.tunings.size == hall.seatings.size
  proved require amps == printed_amps(hall, design)[at]

  claim identical(result.tuning, design.tunings[at]) and result.amps == amps

  // Rule 4: each seat has one reading.
  claim result.readings.size == seats.size
  claim every index, seat in seats { result.readings[index].seat == seat }

  // Rule 6: each level is what the wire, the turns and the current make, as they're printed.
  claim amps.to_float() is some(current) and every reading in result.readings {
    field = vertical_field(design.layout.circuit.segments(), reading.seat.ear)
    reading.level == level_of(field * current * F64(design.turns))
  }

  // They agree with the counts, which are for the current before it's rounded.
  claim if design.is_consistent(hall) {
    counted.weak == result.readings.count(reading => reading.level < -30)
      and counted.good == result.readings.count(reading => -30 <= reading.level <= 30)
      and counted.too_strong == result.readings.count(reading => reading.level > 30)
  } by {
    levels = seat_levels(hall, design.layout.circuit)[at]
    counts_agree(result.readings, levels, design.tunings[at].gain)
  }

  // There's a knob just if we gave `clicks`, and its click is for our amplifier and this current.
  claim result.knob?.clicks == hall.amplifier.clicks
  claim if result.knob is some(knob) {
    knob.click == nearest_click(knob.clicks, hall.amplifier, design.tunings[at].drive, amps)
  }

  // A warning is for the click that we're given. Rule 13: each seat that's weak there is called
  // weak.
  claim if result.knob is some(Knob { click: some(click), clicks }) {
    at_click = readings_at(design, seats, amps_at(click, clicks, hall.amplifier))
    result.warning == warning_for(click, result.readings, at_click) and every reading in at_click {
      if reading.level < -30 { result.calls_weak(reading.seat) }
    }
  } else {
    result.warning is none
  }

  (amplifier, seating, tuning) = (hall.amplifier, hall.seatings[at], design.tunings[at])
  readings = readings_at(design, seating.seats, read_back(amps))
  knob = amplifier.clicks.map(clicks => Knob {
    click: nearest_click(clicks, amplifier, tuning.drive, amps),
    clicks,
  })

  var warning: Warning? = none
  if knob is some(Knob { click: some(click), clicks }) {
    at_click = readings_at(design, seating.seats, amps_at(click, clicks, amplifier))
    warning = warning_for(click, readings, at_click)
  }

  Briefing { tuning, amps, readings, knob, warning }
}

// Rule 11: with one current, every seating gets the same click as the first. That's because
// `assess` gives them all one drive, and `printed_amps` prints it alike. It's a lemma, and not a
// claim on `brief`, since it compares two seatings. Nothing has to call it for it to be proved.
pub proof fn one_current_has_one_click(hall: Hall, layout: Layout, at: Size, clicks: Clicks) {
  require hall.has_one_current, at < hall.seatings.size

  claim if assess(hall, layout) returns some(design)
      and design.suits(hall.amplifier)
      and printed_amps(hall, design) returns currents {
    nearest_click(clicks, hall.amplifier, design.tunings[at].drive, currents[at])
      == nearest_click(clicks, hall.amplifier, design.tunings[0].drive, currents[0])
  }
}

// Levels that are judged alike, seat by seat, have the same counts.
proof fn counts_agree(readings: [Reading], levels: [Level], gain: Int) {
  require readings.size == levels.size
  require every at, reading in readings { are_judged_alike(reading.level, levels[at] + gain) }
  claim readings.count(reading => reading.level < -30) == levels.count(level => level + gain < -30)
  claim readings.count(reading => reading.level > 30) == levels.count(level => level + gain > 30)
  claim readings.count(reading => -30 <= reading.level <= 30)
    == levels.count(level => -30 <= level + gain <= 30)

  if readings.size > 0 {
    counts_agree(readings[..readings.size - 1], levels[..levels.size - 1], gain)
  }
}
