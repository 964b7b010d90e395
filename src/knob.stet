// Which click of the amplifier's knob to use.
import big { Integer }
import ./amplifier { Amplifier, Clicks, Drive }
import ./figures { read_exactly }

// What the same wire and turns would draw at a click.
fn drive_at(click: Clicks, clicks: Clicks, amplifier: Amplifier, drive: Drive) -> Drive {
  // Dividing first makes the last click exactly the rating, and not a rounding error over it.
  amps = amplifier.amps * (F64(click) / F64(clicks))
  Drive { ..drive, amps, volts: drive.volts * (amps / drive.amps) }
}

// How far a click's current is from the printed one, times `clicks`. With floats, rounding would
// decide a tie.
fn distance(click: Clicks, clicks: Clicks, amplifier: Amplifier, amps: Str) -> Integer {
  read_exactly("{amplifier.amps}").mul_int(click).sub(read_exactly(amps).mul_int(clicks)).abs()
}

// Returns the click that's nearest to the drive's current, which is printed as `amps`, or the lower
// of two. A click above that current needs more voltage too, so only those that the amplifier can
// supply count. Returns none if it can't supply any.
pub fn nearest_click(clicks: Clicks, amplifier: Amplifier, drive: Drive, amps: Str) -> Clicks? {
  var nearest: Clicks? = none
  for click in 1..=clicks {
    if not amplifier.can_supply(drive_at(click, clicks, amplifier, drive)) { continue }
    if nearest is some(lower) {
      gap = distance(click, clicks, amplifier, amps)
      if distance(lower, clicks, amplifier, amps).compare(gap) <= 0 { continue }
    }

    nearest = click
  }

  nearest
}
