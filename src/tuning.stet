// The one number of turns that a circuit is laid with, and each seating's current.
//
// A current goes below the full one in two ways:
// - `tune` *reduces* it to suit the amplifier, which never costs a good seat. If that's not enough,
//   the layout is rejected.
// - `turn_down` *turns down* a rejected layout as far as the ratings need, which may cost good
//   seats. That's only ever given as advice.
import ./amplifier { Drive, Needs, drive_with, is_within }
import ./coverage {
  Coverage, Level, ampere_turns, best_gain, best_is_unbeaten, cover, gain_above, gain_limit,
  good_seats, has_best_gain, is_count_of, is_spread_of, keeps_good_seats, margin, silence,
}
import ./hall { Hall }
import ./impedance { Load, Turns }

// What one seating gets.
pub data Tuning {
  gain: Int,
  coverage: Coverage,
  drive: Drive,
  reduction: Size,  // the steps of 0.1 dB below the full current, whether reduced or turned down
}

// The gain of a full current, and how many steps it can go down before that costs a good seat.
data Span { full: Int, margin: Size }

spec fn is_span_of(span: Span, levels: [Level]) -> Bool {
  best_gain(levels) == span.full
    and has_best_gain(good_seats(levels, span.full), levels)
    and every steps: Size {
      keeps_good_seats(levels, span.full, steps) == (steps <= span.margin)
    }
}

fn span_of(levels: [Level]) -> Span {
  claim is_span_of(result, levels)

  full = best_gain(levels) else panic("some seat has a field")
  Span { full, margin: margin(levels, full) }
}

// A seat is in it once for each seating that has it.
fn as_one_list(levels: [List<Level>]) -> List<Level> { levels.flat_map(seating => seating) }

fn spans_for(hall: Hall, levels: [List<Level>]) -> List<Span> {
  claim result.size == levels.size
  claim every at, span in result { is_span_of(span, deciding(hall, levels, at)) }
  claim if hall.has_one_current {
    every span in result { span == result[0] }
  }

  if hall.has_one_current {
    return List.filled(levels.size, span_of(as_one_list(levels)))
  }

  levels.map(seating => span_of(seating))
}

// Whether these are the ampere-turns of the span's gains, from the full one down.
spec fn Span.has_steps(self, needs: [F64]) -> Bool {
  needs.size == @margin + 1
    and Int.min_value() <= @full - @margin
    and every gain in @full - @margin..=@full { identical(needs[@full - gain], ampere_turns(gain)) }
}

fn Span.needs(self) -> Needs {
  claim @has_steps(result)

  List.filled_by(@margin + 1, steps => ampere_turns(@full - steps))
}

spec fn fits(hall: Hall, load: Load, gain: Int, turns: Turns) -> Bool {
  is_within(drive_with(hall.wire, load, ampere_turns(gain), turns), hall.amplifier)
}

// Whether some gain in the span, at most `most` steps down, fits both ratings.
spec fn Span.reaches(self, hall: Hall, load: Load, turns: Turns, most: Int) -> Bool {
  any gain: Int {
    @full - min(most, @margin) <= gain <= @full and fits(hall, load, gain, turns)
  }
}

// The turns, and how many steps each current goes down.
data Fit { turns: Turns, reductions: List<Size> }

fn fit(hall: Hall, load: Load, spans: [Span]) -> Fit {
  claim result.turns <= hall.wire.max_turns and result.reductions.size == spans.size
  claim every at, span in spans { result.reductions[at] <= span.margin }
  claim every at, span in spans {
    if span == spans[0] { result.reductions[at] == result.reductions[0] }
  }

  claim every at, span in spans {
    not span.reaches(hall, load, result.turns, result.reductions[at] - 1)
  }

  claim (every at, span in spans {
    fits(hall, load, span.full - result.reductions[at], result.turns)
  }) or every reduction in result.reductions { reduction == 0 }

  claim every turns in 1..=hall.wire.max_turns {
    every most: Size {
      if every span in spans { span.reaches(hall, load, turns, most) } {
        every at, span in spans {
          fits(hall, load, span.full - result.reductions[at], result.turns)
            and (result.reductions[at], result.turns) <= (most, turns)
        }
      }
    }
  }

  currents = spans.map(span => span.needs())
  prove every at, span in spans { span.has_needs(hall, load, currents[at]) } by {
    needs_are_steps(hall, load, span, currents[at])
  }

  prove every turns in 1..=hall.wire.max_turns {
    every most: Size {
      if every span in spans { span.reaches(hall, load, turns, most) } {
        hall.amplifier.can_meet(hall.wire, load, currents, turns, most)
      }
    }
  }

  (amplifier, wire) = (hall.amplifier, hall.wire)
  if amplifier.least_reduced_turns(wire, load, currents) is some(turns) {
    reductions = currents.map(needs => {
      amplifier.fewest_steps(wire, load, needs, turns) else panic("these turns suit every current")
    })

    return Fit { turns, reductions }
  }

  // A rejected layout keeps its full currents, to show what a larger amplifier would need.
  largest = currents.map(needs => needs[0]).max() else panic("a hall has a seating")
  turns = amplifier.closest_turns(wire, load, largest)
  Fit { turns, reductions: List.filled(currents.size, Size(0)) }
}

fn tuning_at(
  hall: Hall,
  load: Load,
  levels: [Level],
  full: Int,
  reduction: Size,
  turns: Turns,
) -> Tuning {
  claim result.reduction == reduction and result.gain == full - reduction
  claim is_count_of(result.coverage, levels, result.gain)
    and is_spread_of(result.coverage.spread, levels)
  claim identical(result.drive, drive_with(hall.wire, load, ampere_turns(full - reduction), turns))

  gain = full - reduction
  drive = drive_with(hall.wire, load, ampere_turns(gain), turns)
  Tuning { gain, coverage: cover(levels, gain), drive, reduction }
}

// The levels that decide the current of the seating at position `at`.
spec fn deciding(hall: Hall, levels: [List<Level>], at: Int) -> [Level] {
  if hall.has_one_current { as_one_list(levels) } else { levels[at] }
}

// Whether these seats' current fits both ratings, at most `most` steps below their full one, and
// with all the good seats still good.
spec fn will_do(hall: Hall, load: Load, levels: [Level], turns: Turns, most: Int) -> Bool {
  best_gain(levels) is some(full) and any gain: Int {
    full - most <= gain <= full
      and keeps_good_seats(levels, full, full - gain)
      and fits(hall, load, gain, turns)
  }
}

// `levels` has each seating's levels for one ampere in one turn. Returns none if some seating has
// no field at any seat.
pub fn tune(hall: Hall, load: Load, levels: [List<Level>]) -> List<Tuning>? {
  claim (result is none) == any seating in levels {
    every level in seating { level <= silence }
  }

  // Each seating's figures are for its own seats and gain, and all have the same turns.
  claim if result is some(tunings) {
    tunings.size == levels.size and every at, tuning in tunings {
      is_count_of(tuning.coverage, levels[at], tuning.gain)
        and is_spread_of(tuning.coverage.spread, levels[at])
        and tuning.drive.turns <= hall.wire.max_turns
        and identical(
          tuning.drive,
          drive_with(hall.wire, load, ampere_turns(tuning.gain), tunings[0].drive.turns),
        )
    }
  }

  // Rule 9: no other current would give a seating more good seats.
  claim if result is some(tunings) and not hall.has_one_current {
    every at, tuning in tunings { has_best_gain(tuning.coverage.good, levels[at]) }
  }

  // With one current, no other would give more good seats in all.
  claim if result is some(tunings) and hall.has_one_current {
    (every tuning in tunings {
      identical(tuning.drive, tunings[0].drive) and tuning.reduction == tunings[0].reduction
    }) and has_best_gain(tunings.sum(tuning => tuning.coverage.good), as_one_list(levels))
  }

  // Rule 7: a reduction is from the full current, and costs no good seat.
  claim if result is some(tunings) {
    every at, tuning in tunings {
      best_gain(deciding(hall, levels, at)) is some(full)
        and tuning.gain == full - tuning.reduction
        and keeps_good_seats(levels[at], full, tuning.reduction)
    }
  }

  // No seating is reduced further than it has to be, with these turns.
  claim if result is some(tunings) {
    every tuning in tunings {
      every gain: Int {
        if tuning.gain < gain <= tuning.gain + tuning.reduction {
          not fits(hall, load, gain, tuning.drive.turns)
        }
      }
    }
  }

  // Rule 8: it's only rejected if no number of turns will do. No other number has a smaller largest
  // reduction, and no smaller number has the same.
  claim if result is some(tunings) {
    every turns in 1..=hall.wire.max_turns {
      every most: Size {
        if every at in 0..levels.size {
          will_do(hall, load, deciding(hall, levels, at), turns, most)
        } {
          every tuning in tunings {
            is_within(tuning.drive, hall.amplifier)
              and (tuning.reduction, tuning.drive.turns) <= (most, turns)
          }
        }
      }
    }
  }

  // If it's rejected, every seating keeps its full current.
  claim if result is some(tunings) {
    (every tuning in tunings { is_within(tuning.drive, hall.amplifier) })
      or every tuning in tunings { tuning.reduction == 0 }
  }

  if levels.any(seating => seating.all(level => level <= silence)) { return none }

  spans = spans_for(hall, levels)
  Fit { turns, reductions } = fit(hall, load, spans)
  tunings = List.filled_by(levels.size, at => {
    tuning_at(hall, load, levels[at], spans[at].full, reductions[at], turns)
  })

  prove every at, tuning in tunings {
    tuning.reduction == reductions[at]
      and tuning.drive.turns == turns
      and tuning.gain == spans[at].full - reductions[at]
  }

  prove every at, span in spans { keeps_good_seats(levels[at], span.full, reductions[at]) } by {
    if hall.has_one_current { keeps_each(levels, at, span.full, reductions[at]) }
  }

  prove every at, span in spans {
    has_best_gain(
      good_seats(deciding(hall, levels, at), span.full - reductions[at]),
      deciding(hall, levels, at),
    )
  }

  prove if hall.has_one_current and levels.size > 0 {
    tunings.sum(tuning => tuning.coverage.good) == good_seats(as_one_list(levels), tunings[0].gain)
  } by {
    good_seats_add_up(tunings, levels, tunings[0].gain)
  }

  prove every other in 1..=hall.wire.max_turns {
    every most: Size {
      every at, span in spans {
        if will_do(hall, load, deciding(hall, levels, at), other, most) {
          span.reaches(hall, load, other, most)
        }
      }
    }
  }

  tunings
}

// It follows from `tune`'s claims that a layout has the fewest turns with which the amplifier can
// make its fields, if there are any. The one on rejection doesn't say so alone: it also takes the
// one that a reduction costs no good seat.
pub proof fn tune_takes_fewest_turns(hall: Hall, load: Load, levels: [List<Level>], turns: Turns) {
  require turns <= hall.wire.max_turns

  claim if tune(hall, load, levels) returns some(tunings)
      and every tuning in tunings { fits(hall, load, tuning.gain, turns) } {
    every tuning in tunings {
      is_within(tuning.drive, hall.amplifier) and tuning.drive.turns <= turns
    }
  }

  if tune(hall, load, levels) is some(tunings)
      and every tuning in tunings { fits(hall, load, tuning.gain, turns) } {
    largest: Size = tunings.map(tuning => tuning.reduction).max() else 0
    prove every tuning in tunings { tuning.reduction <= largest }
    prove every at in 0..levels.size {
      will_do(hall, load, deciding(hall, levels, at), turns, largest)
    }
  }
}

// Returns the highest gain, up to `full`, that fits both ratings with these turns.
fn highest_gain(hall: Hall, load: Load, full: Int, turns: Turns) -> Int {
  claim result <= full and result <= gain_limit and fits(hall, load, result, turns)

  // It may be thousands of steps down, so this starts just above where the ratings put it.
  var gain = min(full, gain_above(hall.amplifier.reach(hall.wire, load, turns)))
  while not hall.amplifier.can_supply(drive_with(hall.wire, load, ampere_turns(gain), turns)) {
    gain -= 1
  }

  gain
}

fn Tuning.full_gain(self) -> Int { @gain + @reduction }

// Chooses the turns and the steps again, by the rule that gave `tunings`, but goes as far down as
// the ratings need, whatever good seats that costs.
pub fn turn_down(hall: Hall, load: Load, levels: [List<Level>], tunings: [Tuning]) -> List<Tuning> {
  require tunings.size == levels.size

  claim result.size == levels.size and every at, tuning in result {
    is_count_of(tuning.coverage, levels[at], tuning.gain)
      and is_spread_of(tuning.coverage.spread, levels[at])
      and tuning.drive.turns <= hall.wire.max_turns
      and identical(
        tuning.drive,
        drive_with(hall.wire, load, ampere_turns(tuning.gain), result[0].drive.turns),
      )
  }

  claim every tuning in result { is_within(tuning.drive, hall.amplifier) }

  // It never makes more seats good than the full currents do.
  claim if tune(hall, load, levels) is some(tuned) and identical(tuned, tunings) {
    result.sum(tuning => tuning.coverage.good) <= tunings.sum(tuning => tuning.coverage.good)
  }

  // The largest current goes down furthest, so it decides the turns. It gets the highest gain that
  // any number of turns can supply, and then the fewest turns that supply that.
  (amplifier, wire) = (hall.amplifier, hall.wire)
  largest = tunings.map(tuning => tuning.full_gain()).max() else panic("a hall has a seating")
  highest = highest_gain(hall, load, largest, amplifier.strongest_turns(wire, load))
  turns = amplifier.closest_turns(wire, load, ampere_turns(highest))

  turned_down = List.filled_by(levels.size, at => {
    full = tunings[at].full_gain()
    tuning_at(hall, load, levels[at], full, full - highest_gain(hall, load, full, turns), turns)
  })

  prove every at, tuning in turned_down {
    tuning.gain == highest_gain(hall, load, tunings[at].full_gain(), turns)
      and tuning.gain <= gain_limit
      and tuning.coverage.good == good_seats(levels[at], tuning.gain)
  }

  proof no_more_good_seats(turned_down, tunings, levels)
  turned_down
}

// Whether these needs are within reach just where the span's gains are.
spec fn Span.has_needs(self, hall: Hall, load: Load, needs: Needs) -> Bool {
  every turns in 1..=hall.wire.max_turns {
    first = hall.amplifier.fewest_steps(hall.wire, load, needs, turns)
    (if first is some(steps) { steps <= @margin and fits(hall, load, @full - steps, turns) })
      and every gain: Int {
        if @full - @margin <= gain <= @full and fits(hall, load, gain, turns) {
          first is some(steps) and steps <= @full - gain
        }
      }
  }
}

proof fn needs_are_steps(hall: Hall, load: Load, span: Span, needs: Needs) {
  require span.has_steps(needs)
  claim span.has_needs(hall, load, needs)
}

// What keeps the good seats of the whole list keeps each seating's.
proof fn keeps_each(levels: [List<Level>], at: Int, full: Int, steps: Int) {
  require 0 <= at < levels.size, keeps_good_seats(levels.flat_map(seating => seating), full, steps)
  claim keeps_good_seats(levels[at], full, steps)
}

proof fn good_seats_add_up(tunings: [Tuning], levels: [List<Level>], gain: Int) {
  require tunings.size == levels.size
  require every at, tuning in tunings { tuning.coverage.good == good_seats(levels[at], gain) }
  claim tunings.sum(tuning => tuning.coverage.good)
    == good_seats(levels.flat_map(seating => seating), gain)

  if levels.size > 0 {
    good_seats_add_up(tunings[..levels.size - 1], levels[..levels.size - 1], gain)
  }
}

// No currents that an amplifier can supply beat the best ones, whether those are the best for each
// seating, or the best single one.
proof fn no_more_good_seats(turned_down: [Tuning], best: [Tuning], levels: [List<Level>]) {
  require turned_down.size == best.size == levels.size, levels.size > 0
  require every at, tuning in turned_down {
    tuning.gain <= gain_limit and tuning.coverage.good == good_seats(levels[at], tuning.gain)
  }

  claim if every at, tuning in best { has_best_gain(tuning.coverage.good, levels[at]) } {
    turned_down.sum(tuning => tuning.coverage.good) <= best.sum(tuning => tuning.coverage.good)
  }

  claim if has_best_gain(best.sum(tuning => tuning.coverage.good), as_one_list(levels))
      and every tuning in turned_down { tuning.gain == turned_down[0].gain } {
    turned_down.sum(tuning => tuning.coverage.good) <= best.sum(tuning => tuning.coverage.good)
  } by {
    good_seats_add_up(turned_down, levels, turned_down[0].gain)
    best_is_unbeaten(
      best.sum(tuning => tuning.coverage.good),
      as_one_list(levels),
      turned_down[0].gain,
    )
  }
}
