// How the seats fare at the click that we're given, which is seldom just the printed current.
import ./amplifier { Clicks }
import ./coverage { Coverage, are_judged_alike, cover, is_count_of, verdict }
import ./design { Design, Reading }
import ./hall { Hall }
import ./knob { amps_at, nearest_click }

// A click that changes some seat's verdict. The levels are those at the click.
pub data Warning {
  click: Clicks,
  coverage: Coverage,  // of all the seating's seats
  changed: List<Reading>,
}

// Returns those of `at_click` whose verdict isn't what it is in `printed`.
fn changes(printed: [Reading], at_click: [Reading]) -> List<Reading> {
  require printed.size == at_click.size

  claim every index, reading in at_click {
    are_judged_alike(reading.level, printed[index].level) or result.has(reading)
  }

  claim every listed in result {
    any index, reading in at_click {
      reading == listed and not are_judged_alike(reading.level, printed[index].level)
    }
  }

  var changed = List<Reading>()
  for index, reading in at_click {
    if verdict(reading.level) != verdict(printed[index].level) { changed.push(reading) }
  }

  changed
}

// For the seating at position `at`, whose current is printed as `amps`. Returns none if it has no
// click, or the click changes no verdict.
pub fn warning_for(hall: Hall, design: Design, at: Size, amps: Str) -> Warning? {
  require design.suits(hall.amplifier), at < design.tunings.size == hall.seatings.size
  proved require amps == design.printed_amps(hall)[at]

  // A warning is for the click that we're given, and only comes if some seat changes there.
  claim if result is some(warning) {
    hall.amplifier.clicks is some(clicks) and {
      at_click = design.readings_at(hall, at, amps_at(warning.click, clicks, hall.amplifier))
      nearest_click(clicks, hall.amplifier, design.tunings[at].drive, amps) == warning.click
        and is_count_of(warning.coverage, at_click.map(reading => reading.level), 0)
        and warning.changed == changes(design.readings(hall, at, amps), at_click)
        and not warning.changed.is_empty()
    }
  }

  // No change is kept from us.
  claim if hall.amplifier.clicks is some(clicks)
      and nearest_click(clicks, hall.amplifier, design.tunings[at].drive, amps) is some(click) {
    every index, reading in design.readings_at(hall, at, amps_at(click, clicks, hall.amplifier)) {
      are_judged_alike(reading.level, design.readings(hall, at, amps)[index].level)
        or (result is some(warning) and warning.changed.has(reading))
    }
  }

  clicks = try hall.amplifier.clicks
  click = try nearest_click(clicks, hall.amplifier, design.tunings[at].drive, amps)
  readings = design.readings_at(hall, at, amps_at(click, clicks, hall.amplifier))
  changed = changes(design.readings(hall, at, amps), readings)
  if changed.is_empty() { return none }
  Warning { click, coverage: cover(readings.map(reading => reading.level), 0), changed }
}
