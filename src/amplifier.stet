// Whether the amplifier can drive a layout, and with how many turns.
import ./impedance { Load, Turns, Wire }

pub type Rating = F64 where 0.001 <= it <= 1000.0

// The most that it can supply. Currents and voltages are RMS throughout.
pub data Amplifier { amps: Rating, volts: Rating }

// What the amplifier would have to supply.
pub data Drive { turns: Turns, amps: F64, volts: F64 }

pub fn Amplifier.can_supply(self, drive: Drive) -> Bool {
  drive.amps <= @amps and drive.volts <= @volts
}

// More turns make the same field from less current, but usually need more voltage.
pub fn drive_with(wire: Wire, load: Load, ampere_turns: F64, turns: Turns) -> Drive {
  amps = ampere_turns / F64(turns)
  Drive { turns, amps, volts: amps * wire.impedance(load, turns) }
}

// Returns the drive with the fewest turns that the amplifier can supply. If there's none, returns
// the one that comes closest, to show what a larger amplifier would need.
pub fn Amplifier.best_drive(self, wire: Wire, load: Load, ampere_turns: F64) -> Drive {
  claim result.turns <= wire.max_turns
  claim identical(result, drive_with(wire, load, ampere_turns, result.turns))

  // A layout is only rejected if no number of turns would do.
  claim every turns in 1..=wire.max_turns {
    if @can_supply(drive_with(wire, load, ampere_turns, turns)) {
      @can_supply(result) and result.turns <= turns
    }
  }

  var closest = drive_with(wire, load, ampere_turns, 1)
  for turns in 1..=wire.max_turns {
    drive = drive_with(wire, load, ampere_turns, turns)
    if @can_supply(drive) { return drive }
    if @overload(drive) < @overload(closest) { closest = drive }
  }

  closest
}

// How many times larger the ratings would have to be.
fn Amplifier.overload(self, drive: Drive) -> F64 { max(drive.amps / @amps, drive.volts / @volts) }
