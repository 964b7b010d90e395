// How well the seats are served. Levels and gains are whole tenths of a decibel, so a seat is
// judged by just the number that's printed for it. A gain is counted from one ampere in one turn.

const standard_field = 0.4  // A/m
const tolerance = 30

// A field this small is only the rounding error of one that cancels out.
pub const silence = -2000

// A field's strength, where 0 is the standard field.
pub type Level = Int where -10_000 <= it <= 10_000

// Beyond 60 dB a field has all but canceled out, and the exact figure means nothing.
pub const largest_useful_level = 600

// From the weakest seat to the strongest. The largest stands for any that's over 60 dB.
pub type Spread = Int where 0 <= it <= largest_useful_level + 1

pub type Verdict = weak | good | too_strong

// How a group of seats fares at some current.
pub data Coverage { weak: Size, good: Size, too_strong: Size, spread: Spread }

// A hearing aid responds alike to an upward field and a downward one.
pub fn level_of(field: F64) -> Level {
  tenths = max(200.0 * (field.abs() / standard_field).log10(), F64(silence))
  tenths.round().to_int(silence, 10_000) else panic("the field at an ear is finite")
}

pub fn verdict(level: Int) -> Verdict {
  claim (result == :weak) == (level < -30)
  claim (result == :too_strong) == (level > 30)

  if level < -tolerance { :weak } else if level > tolerance { :too_strong } else { :good }
}

pub spec fn are_judged_alike(a: Int, b: Int) -> Bool {
  (a < -30) == (b < -30) and (a > 30) == (b > 30)
}

// How many seats have a field, with a level from `low` to `high`.
spec fn seats_between(levels: [Level], low: Int, high: Int) -> Int {
  levels.count(level => level > silence and low <= level <= high)
}

// Returns the gain of the full current, given each seat's level for one ampere in one turn. It
// makes the most seats good, and puts the standard field midway between the weakest and the
// strongest of them. Of several such groups of seats, it serves the one that needs the least
// current. Returns none if no seat has any field.
pub fn best_gain(levels: [Level]) -> Int? {
  claim (result is none) == every level in levels { level <= silence }
  claim if result is some(best) {
    every from: Int {
      seats_between(levels, from, from + 60) <= seats_between(levels, -30 - best, 30 - best)
    }
  }

  claim if result is some(best) { has_best_gain(good_seats(levels, best), levels) }

  var rising = levels.filter(level => level > silence)
  rising.sort_by_int(level => level)

  var gain: Int? = none, most = 0, low = 0
  for high, level in rising {
    invariant (gain is none) == (high == 0) and low <= high and most <= high
    invariant low == 0 or rising[high - 1] - rising[low - 1] > 60

    // No range of 6 dB has more than `most` of the levels so far, and `gain` serves that many.
    invariant every from: Int { seats_between(rising[..high], from, from + 60) <= most }
    invariant if gain is some(best) { most <= seats_between(rising, -30 - best, 30 - best) }

    while level - rising[low] > 2 * tolerance { low += 1 }

    prove every from: Int {
      seats_between(rising[..high + 1], from, from + 60) <= max(most, high - low + 1)
    } by {
      window_is_largest(rising[..high + 1], low, from)
    }

    if high - low + 1 >= most {
      most = high - low + 1
      gain = -(rising[low] + level).floor_div(2)
      spec middle = (rising[low] + level).floor_div(2)
      proof window_is_counted(rising, low, high, middle - 30, middle + 30)
    }
  }

  gain
}

// Each seat is counted once, and under the right heading.
pub spec fn is_count_of(coverage: Coverage, levels: [Level], gain: Int) -> Bool {
  coverage.weak + coverage.good + coverage.too_strong == levels.size
    and coverage.weak == levels.count(level => level + gain < -30)
    and coverage.good == levels.count(level => -30 <= level + gain <= 30)
    and coverage.too_strong == levels.count(level => level + gain > 30)
}

pub spec fn is_spread_of(spread: Int, levels: [Level]) -> Bool {
  levels.max() is some(strongest)
    and levels.min() is some(weakest)
    and spread == min(strongest - weakest, 601)
}

// Whether no other current would make more than `good` seats good.
pub spec fn has_best_gain(good: Int, levels: [Level]) -> Bool {
  every from: Int { seats_between(levels, from, from + 60) <= good }
}

// Counts the seats once `gain` is added to each level.
pub fn cover(levels: [Level], gain: Int) -> Coverage {
  claim is_count_of(result, levels, gain) and is_spread_of(result.spread, levels)

  var weak = 0, good = 0, too_strong = 0
  for level in levels {
    match verdict(level + gain) {
      :weak => weak += 1
      :good => good += 1
      :too_strong => too_strong += 1
    }
  }

  (some(weakest), some(strongest)) = (levels.min(), levels.max()) else panic("a hall has seats")
  spread = min(strongest - weakest, largest_useful_level + 1)
  Coverage { weak, good, too_strong, spread }
}

// Whether each seat that's good with this gain is still good with `steps` less.
pub spec fn keeps_good_seats(levels: [Level], gain: Int, steps: Int) -> Bool {
  every level in levels {
    if -30 <= level + gain <= 30 { -30 <= level + gain - steps <= 30 }
  }
}

pub spec fn good_seats(levels: [Level], gain: Int) -> Int {
  levels.count(level => -30 <= level + gain <= 30)
}

// How far the gain can fall before a good seat turns weak.
pub fn margin(levels: [Level], gain: Int) -> Size {
  claim every steps: Size { keeps_good_seats(levels, gain, steps) == (steps <= result) }

  weakest = levels.filter(level => verdict(level + gain) == :good).min()
    else panic("the gain makes some seat good")
  weakest + gain + tolerance
}

// The current times the number of turns.
pub fn ampere_turns(gain: Int) -> F64 { 10.0.pow(F64(gain) / 200.0) }

// No amplifier reaches this gain, which is the first step above 1,000 A in 1,000 turns.
pub const gain_limit = 1201

// Returns the first gain above some ampere-turns that an amplifier can supply.
pub fn gain_above(supplied: F64) -> Int {
  (200.0 * supplied.log10() + 1.0).floor().to_int(high: gain_limit)
    else panic("the ratings and the turns have limits")
}

// A range that has both ends of a sorted run has all of it.
proof fn window_is_counted(rising: [Level], first: Int, last: Int, low: Int, high: Int) {
  require rising.is_sorted(), 0 <= first <= last < rising.size
  require rising[first] > silence, low <= rising[first], rising[last] <= high
  claim seats_between(rising, low, high) >= last - first + 1
}

// A range of 6 dB either leaves out the last level, or leaves out those before `first`.
proof fn window_is_largest(rising: [Level], first: Int, from: Int) {
  require rising.is_sorted(), 0 <= first < rising.size
  require first == 0 or rising[rising.size - 1] - rising[first - 1] > 60
  claim seats_between(rising, from, from + 60)
    <= max(seats_between(rising[..rising.size - 1], from, from + 60), rising.size - first)

  prove if rising[rising.size - 1] <= from + 60 {
    seats_between(rising[..first], from, from + 60) == 0
  }
}

// A seat with no field isn't good at any gain that an amplifier can supply.
pub proof fn best_is_unbeaten(good: Int, levels: [Level], gain: Int) {
  require has_best_gain(good, levels), gain <= gain_limit
  claim good_seats(levels, gain) <= good

  prove good_seats(levels, gain) == seats_between(levels, -30 - gain, -30 - gain + 60)
}
