// Which click of the amplifier's knob to use.
import big { Integer }
import ./amplifier { Amplifier, Clicks, Drive }
import ./figures { read_exactly }

pub fn amps_at(click: Clicks, clicks: Clicks, amplifier: Amplifier) -> F64 {
  // Dividing first makes the last click exactly the rating, and not a rounding error over it.
  amplifier.amps * (F64(click) / F64(clicks))
}

// What the same wire and turns would draw at a click.
fn drive_at(click: Clicks, clicks: Clicks, amplifier: Amplifier, drive: Drive) -> Drive {
  amps = amps_at(click, clicks, amplifier)
  Drive { ..drive, amps, volts: drive.volts * (amps / drive.amps) }
}

// How far a click's current is from the wanted one, times `clicks`. With floats, rounding would
// decide a tie.
fn distance(click: Clicks, clicks: Clicks, rating: Integer, wanted: Integer) -> Integer {
  claim result.value() == gap(click, clicks, rating.value(), wanted.value())

  rating.mul_int(click).sub(wanted.mul_int(clicks)).abs()
}

// Whether a click's current, and the voltage that it needs, are within the ratings. The voltage
// goes up in step with the current.
spec fn fits(click: Int, clicks: Clicks, amplifier: Amplifier, drive: Drive) -> Bool {
  amps = amplifier.amps * (F64(click) / F64(clicks))
  amps <= amplifier.amps and drive.volts * (amps / drive.amps) <= amplifier.volts
}

spec fn gap(click: Int, clicks: Int, rating: Int, wanted: Int) -> Int {
  (rating * click - wanted * clicks).abs()
}

// Whether click `a` is nearer to the wanted current than `b`, or else as near and no higher.
spec fn is_as_near(a: Int, b: Int, clicks: Int, rating: Integer, wanted: Integer) -> Bool {
  (gap(a, clicks, rating.value(), wanted.value()), a)
    <= (gap(b, clicks, rating.value(), wanted.value()), b)
}

// Whether the knob has any click that the amplifier can supply.
pub fn has_click(clicks: Clicks, amplifier: Amplifier, drive: Drive) -> Bool {
  claim result == any click in 1..=clicks { fits(click, clicks, amplifier, drive) }

  any click in 1..=clicks {
    amplifier.can_supply(drive_at(click, clicks, amplifier, drive))
  }
}

// Returns the click that's nearest to the drive's current, which is printed as `amps`, or the lower
// of two. A click above that current needs more voltage too, so only those that the amplifier can
// supply count. Returns none if it can't supply any.
pub fn nearest_click(clicks: Clicks, amplifier: Amplifier, drive: Drive, amps: Str) -> Clicks? {
  // Rules 3 and 10: we're never given a click that our knob lacks, or that our amplifier can't
  // drive.
  claim if result is some(given) {
    1 <= given <= clicks and fits(given, clicks, amplifier, drive)
  }

  claim (result is not none) == has_click(clicks, amplifier, drive)

  // If any click fits, we're given the nearest that does.
  claim every click in 1..=clicks {
    if fits(click, clicks, amplifier, drive) {
      result is some(given)
        and is_as_near(given, click, clicks, read_exactly("{amplifier.amps}"), read_exactly(amps))
    }
  }

  (rating, wanted) = (read_exactly("{amplifier.amps}"), read_exactly(amps))
  var nearest: Clicks? = none
  for click in 1..=clicks {
    invariant if nearest is some(best) { best < click and fits(best, clicks, amplifier, drive) }
    invariant every earlier in 1..click {
      if fits(earlier, clicks, amplifier, drive) {
        nearest is some(best) and is_as_near(best, earlier, clicks, rating, wanted)
      }
    }

    if not amplifier.can_supply(drive_at(click, clicks, amplifier, drive)) { continue }
    if nearest is some(lower) {
      away = distance(click, clicks, rating, wanted)
      if distance(lower, clicks, rating, wanted).compare(away) <= 0 { continue }
    }

    nearest = click
  }

  nearest
}
