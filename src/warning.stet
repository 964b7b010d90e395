// How the seats fare at the click that we're given, which is seldom just the printed current.
import ./amplifier { Clicks }
import ./coverage { Coverage, are_judged_alike, cover, is_count_of, verdict }
import ./readings { Reading }

// A click that changes some seat's verdict. The levels are those at the click.
pub data Warning {
  click: Clicks,
  coverage: Coverage,  // of all the seating's seats
  changed: List<Reading>,
}

// Returns those of `at_click` whose verdict isn't what it is in `printed`.
fn changes(printed: [Reading], at_click: [Reading]) -> List<Reading> {
  require printed.size == at_click.size

  claim every index, reading in at_click {
    are_judged_alike(reading.level, printed[index].level) or result.has(reading)
  }

  claim every listed in result {
    any index, reading in at_click {
      reading == listed and not are_judged_alike(reading.level, printed[index].level)
    }
  }

  var changed = List<Reading>()
  for index, reading in at_click {
    if verdict(reading.level) != verdict(printed[index].level) { changed.push(reading) }
  }

  changed
}

// Compares a seating's readings at its printed current with those at its click. Returns none if the
// click changes no verdict.
pub fn warning_for(click: Clicks, printed: [Reading], at_click: [Reading]) -> Warning? {
  require printed.size == at_click.size

  // A warning has the counts at the click, and only comes if some seat changes there.
  claim if result is some(warning) {
    warning.click == click
      and is_count_of(warning.coverage, at_click.map(reading => reading.level), 0)
      and warning.changed == changes(printed, at_click)
      and not warning.changed.is_empty()
  }

  // No change is kept from us.
  claim every index, reading in at_click {
    are_judged_alike(reading.level, printed[index].level)
      or (result is some(warning) and warning.changed.has(reading))
  }

  changed = changes(printed, at_click)
  if changed.is_empty() { return none }
  Warning { click, coverage: cover(at_click.map(reading => reading.level), 0), changed }
}
