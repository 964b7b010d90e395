// The one number of turns that a circuit is laid with, and each seating's current.
import ./amplifier { Drive, Needs, drive_with, is_within }
import ./coverage {
  Coverage, Level, ampere_turns, cover, cover_at, has_best_gain, is_count_of, is_spread_of,
  keeps_good_seats, margin, silence,
}
import ./hall { Hall }
import ./impedance { Load, Turns }

// What one seating gets.
pub data Tuning {
  coverage: Coverage,
  drive: Drive,
  reduction: Size,  // how far this current is below the full one, in tenths of a decibel
}

// The gain of a full current, and how many steps it can go down before that costs a good seat.
data Span { full: Int, margin: Size }

fn span_of(levels: [Level]) -> Span {
  at_full = cover(levels) else panic("some seat has a field")
  Span { full: at_full.gain, margin: margin(levels, at_full.gain) }
}

// A seat is in it once for each seating that has it.
fn as_one_list(levels: [List<Level>]) -> List<Level> { levels.flat_map(seating => seating) }

fn spans_for(hall: Hall, levels: [List<Level>]) -> List<Span> {
  if hall.has_one_current {
    return List.filled(levels.size, span_of(as_one_list(levels)))
  }

  levels.map(seating => span_of(seating))
}

fn Span.needs(self) -> Needs {
  List.filled_by(@margin + 1, steps => ampere_turns(@full - steps))
}

// Returns the turns, and how many steps each current goes down.
fn fit(hall: Hall, load: Load, currents: [Needs]) -> (Turns, List<Size>) {
  (amplifier, wire) = (hall.amplifier, hall.wire)
  if amplifier.best_turns(wire, load, currents) is some(turns) {
    return (
      turns,
      currents.map(needs => {
        amplifier.fewest_steps(wire, load, needs, turns)
          else panic("these turns suit every current")
      }),
    )
  }

  // A rejected layout keeps its full currents, to show what a larger amplifier would need.
  largest = currents.map(needs => needs[0]).max() else panic("a hall has a seating")
  (amplifier.best_drive(wire, load, largest).turns, List.filled(currents.size, Size(0)))
}

// The levels that decide the current of the seating at position `at`.
spec fn deciding(hall: Hall, levels: [List<Level>], at: Int) -> [Level] {
  if hall.has_one_current { as_one_list(levels) } else { levels[at] }
}

spec fn fits(hall: Hall, load: Load, gain: Int, turns: Turns) -> Bool {
  is_within(drive_with(hall.wire, load, ampere_turns(gain), turns), hall.amplifier)
}

// Whether these seats' current fits both ratings, at most `most` steps below their full one, and
// with all the good seats still good.
spec fn will_do(hall: Hall, load: Load, levels: [Level], turns: Turns, most: Int) -> Bool {
  cover(levels) is some(at_full) and any gain: Int {
    at_full.gain - most <= gain <= at_full.gain
      and keeps_good_seats(levels, at_full.gain, at_full.gain - gain)
      and fits(hall, load, gain, turns)
  }
}

// `levels` has each seating's levels for one ampere in one turn. Returns none if some seating has
// no field at any seat.
pub fn tune(hall: Hall, load: Load, levels: [List<Level>]) -> List<Tuning>? {
  claim (result is none) == any seating in levels {
    every level in seating { level <= silence }
  }

  // Each seating's figures are for its own seats and gain, and all have the same turns.
  claim if result is some(tunings) {
    tunings.size == levels.size and every at, tuning in tunings {
      is_count_of(tuning.coverage, levels[at])
        and is_spread_of(tuning.coverage.spread, levels[at])
        and tuning.drive.turns <= hall.wire.max_turns
        and identical(
          tuning.drive,
          drive_with(hall.wire, load, ampere_turns(tuning.coverage.gain), tunings[0].drive.turns),
        )
    }
  }

  // No other current would give a seating more good seats.
  claim if result is some(tunings) and not hall.has_one_current {
    every at, tuning in tunings { has_best_gain(tuning.coverage.good, levels[at]) }
  }

  // With one current, no other would give more good seats in all.
  claim if result is some(tunings) and hall.has_one_current {
    (every tuning in tunings {
      identical(tuning.drive, tunings[0].drive) and tuning.reduction == tunings[0].reduction
    }) and has_best_gain(tunings.sum(tuning => tuning.coverage.good), as_one_list(levels))
  }

  // A reduction is from the full current, and costs no good seat.
  claim if result is some(tunings) {
    every at, tuning in tunings {
      cover(deciding(hall, levels, at)) is some(at_full)
        and tuning.coverage.gain == at_full.gain - tuning.reduction
        and keeps_good_seats(levels[at], at_full.gain, tuning.reduction)
    }
  }

  // No seating is turned down further than it has to be, with these turns.
  claim if result is some(tunings) {
    every tuning in tunings {
      every gain: Int {
        if tuning.coverage.gain < gain <= tuning.coverage.gain + tuning.reduction {
          not fits(hall, load, gain, tuning.drive.turns)
        }
      }
    }
  }

  // It's only rejected if no number of turns will do. No other number has a smaller largest
  // reduction, and no smaller number has the same.
  claim if result is some(tunings) {
    every turns in 1..=hall.wire.max_turns {
      every most: Size {
        if every at in 0..levels.size {
          will_do(hall, load, deciding(hall, levels, at), turns, most)
        } {
          every tuning in tunings {
            is_within(tuning.drive, hall.amplifier)
              and (tuning.reduction, tuning.drive.turns) <= (most, turns)
          }
        }
      }
    }
  }

  // So it has the fewest turns with which the amplifier can make these fields, if there are any.
  claim if result is some(tunings) {
    every turns in 1..=hall.wire.max_turns {
      if every tuning in tunings { fits(hall, load, tuning.coverage.gain, turns) } {
        every tuning in tunings {
          is_within(tuning.drive, hall.amplifier) and tuning.drive.turns <= turns
        }
      }
    }
  }

  claim if result is some(tunings) {
    (every tuning in tunings { is_within(tuning.drive, hall.amplifier) })
      or every tuning in tunings { tuning.reduction == 0 }
  }

  if levels.any(seating => seating.all(level => level <= silence)) { return none }

  spans = spans_for(hall, levels)
  currents = spans.map(span => span.needs())
  (turns, reductions) = fit(hall, load, currents)
  List.filled_by(levels.size, at => Tuning {
    coverage: cover_at(levels[at], spans[at].full - reductions[at]),
    drive: drive_with(hall.wire, load, currents[at][reductions[at]], turns),
    reduction: reductions[at],
  })
}
