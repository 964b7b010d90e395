// How the seats fare at the click that we're given, which is seldom just the printed current.
import ./amplifier { Clicks }
import ./coverage { are_judged_alike, verdict }
import ./design { Design, Reading }
import ./hall { Hall }
import ./knob { amps_at, nearest_click }

// A click that changes some seat's verdict. The levels are those at the click.
pub data Warning {
  click: Clicks,
  readings: List<Reading>,  // for all the seating's seats
  changed: List<Reading>,
}

// Returns those of `at_click` whose verdict isn't what it is in `printed`.
fn changes(printed: [Reading], at_click: [Reading]) -> List<Reading> {
  require printed.size == at_click.size

  var changed = List<Reading>()
  for index, reading in at_click {
    if verdict(reading.level) != verdict(printed[index].level) { changed.push(reading) }
  }

  changed
}

// For the seating at position `at`, whose current is printed as `amps`. Returns none if it has no
// click, or the click changes no verdict.
pub fn warning_for(hall: Hall, design: Design, at: Size, amps: Str) -> Warning? {
  require design.suits(hall.amplifier), at < design.tunings.size == hall.seatings.size
  proved require amps == design.printed_amps(hall)[at]

  clicks = try hall.amplifier.clicks
  click = try nearest_click(clicks, hall.amplifier, design.tunings[at].drive, amps)
  readings = design.readings_at(hall, at, amps_at(click, clicks, hall.amplifier))
  changed = changes(design.readings(hall, at, amps), readings)
  if changed.is_empty() { none } else { Warning { click, readings, changed } }
}
