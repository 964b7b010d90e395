// The current and the voltage as they're printed. An installer goes by these digits, so the claims
// are about the number that they read back as.
import big { Integer }
import ./amplifier { Amplifier, Drive }

const usual_places = 2

// With this many, any current or voltage reads back exactly.
const most_places = 40

// In a current, half a percent moves a seat's level by less than 0.05 dB.
pub spec fn is_close(shown: F64, exact: F64) -> Bool { (shown - exact).abs() <= 0.005 * exact }

// Returns the value with as few places as keep it close, between the limits and acceptable. It's
// rounded to the nearest, or up if that would be too low.
fn figure_between(value: F64, low: F64, high: F64, is_acceptable: fn(F64) -> Bool) -> Text {
  claim result.to_float() is some(shown)
    and low <= shown <= high
    and is_close(shown, value)
    and is_acceptable(shown)

  for places in usual_places..=most_places {
    var text = value.to_fixed(places)
    if read_back(text) < low { text = (value + 10.0.powi(-places)).to_fixed(places) }
    shown = read_back(text)
    if low <= shown <= high and (shown - value).abs() <= 0.005 * value and is_acceptable(shown) {
      return text
    }
  }

  panic("the value itself is between the limits, and acceptable")
}

pub fn read_back(figure: Str) -> F64 { figure.to_float() else panic("the value is finite") }

// A figure as a count of the smallest place that any has, for sums that mustn't be rounded.
pub fn read_exactly(figure: Str) -> Integer {
  (whole, places) = figure.cut('.')
  Integer.parse_decimal("{whole}{(places else "").pad_end(most_places, '0')}")
    else panic("a figure is only digits and a point")
}

// The current to set. Rounding it up raises the voltage too, so both ratings limit it.
pub fn amps_text(drive: Drive, amplifier: Amplifier, is_acceptable: fn(F64) -> Bool) -> Text {
  require amplifier.can_supply(drive)

  claim result.to_float() is some(amps)
    and is_close(amps, drive.amps)
    and amps <= amplifier.amps
    and amps <= drive.amps * (amplifier.volts / drive.volts)
    and is_acceptable(amps)

  at_full_voltage = drive.amps * (amplifier.volts / drive.volts)
  figure_between(drive.amps, 0.0, min(amplifier.amps, at_full_voltage), is_acceptable)
}

pub fn volts_text(drive: Drive, amplifier: Amplifier) -> Text {
  require amplifier.can_supply(drive)

  claim result.to_float() is some(volts)
    and is_close(volts, drive.volts)
    and volts <= amplifier.volts

  figure_between(drive.volts, 0.0, amplifier.volts, _ => true)
}

// A rating to shop for. It's rounded up, so that an amplifier with just this much will do.
pub fn need_text(need: F64) -> Text {
  claim result.to_float() is some(rating) and is_close(rating, need) and rating >= need

  figure_between(need, need, F64.infinity(), _ => true)
}
