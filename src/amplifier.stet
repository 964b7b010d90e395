// Whether the amplifier can drive a layout, and with how many turns.
//
// Three functions pick turns, since they start from different things:
// - `least_reduced_turns` has currents that may each go down a few steps. It gives a layout its
//   turns, or none, and that's what rejects a layout.
// - `closest_turns` has one current that stays as it is, and always has an answer. It gives the
//   turns for advice on a rejected layout, at its full current or once it's turned down.
// - `strongest_turns` has no current at all. It finds how far a layout has to be turned down,
//   without trying what may be thousands of steps with every number of turns.
import ./impedance { Load, Turns, Wire }

pub type Rating = F64 where 0.001 <= it <= 1000.0
pub type Clicks = Int where 1 <= it <= 1000

// The most that it can supply, and how many equal clicks its knob has, if we were told. Currents
// and voltages are RMS throughout.
pub data Amplifier { amps: Rating, volts: Rating, clicks: Clicks? = none }

// What the amplifier would have to supply.
pub data Drive { turns: Turns, amps: F64, volts: F64 }

// The ampere-turns of a full current, and of each step that it may go down. The last is the least,
// and isn't so small that dividing it among the turns would give 0.
pub type Needs = List<F64> where it.last() is some(least) and it.all(need => 1e-55 <= least <= need)

pub spec fn is_within(drive: Drive, amplifier: Amplifier) -> Bool {
  drive.amps <= amplifier.amps and drive.volts <= amplifier.volts
}

pub fn Amplifier.can_supply(self, drive: Drive) -> Bool {
  drive.amps <= @amps and drive.volts <= @volts
}

// More turns make the same field from less current, but usually need more voltage.
pub fn drive_with(wire: Wire, load: Load, ampere_turns: F64, turns: Turns) -> Drive {
  amps = ampere_turns / F64(turns)
  Drive { turns, amps, volts: amps * wire.impedance(load, turns) }
}

// Returns the fewest turns with which the amplifier can supply these ampere-turns. If there are
// none, returns those that overload it least, to show what a larger amplifier would need.
pub fn Amplifier.closest_turns(self, wire: Wire, load: Load, ampere_turns: F64) -> Turns {
  claim result <= wire.max_turns
  claim every turns in 1..=wire.max_turns {
    if @can_supply(drive_with(wire, load, ampere_turns, turns)) {
      @can_supply(drive_with(wire, load, ampere_turns, result)) and result <= turns
    }
  }

  var closest = drive_with(wire, load, ampere_turns, 1)
  for turns in 1..=wire.max_turns {
    drive = drive_with(wire, load, ampere_turns, turns)
    if @can_supply(drive) { return turns }
    if @overload(drive) < @overload(closest) { closest = drive }
  }

  closest.turns
}

// Returns the fewest steps down at which it can supply a current, with this many turns.
pub fn Amplifier.fewest_steps(self, wire: Wire, load: Load, needs: Needs, turns: Turns) -> Size? {
  claim if result is some(steps) {
    steps < needs.size and @can_supply(drive_with(wire, load, needs[steps], turns))
  }

  claim every steps, need in needs {
    if @can_supply(drive_with(wire, load, need, turns)) { result is some(first) and first <= steps }
  }

  // If the least is too much, so are the rest. This saves trying each with every number of turns.
  least = needs[needs.size - 1]
  if not @can_supply(drive_with(wire, load, least, turns)) {
    prove every need in needs { not @can_supply(drive_with(wire, load, need, turns)) } by {
      less_is_no_harder(self, least, need, turns, wire.impedance(load, turns))
    }

    return none
  }

  needs.find_where(need => @can_supply(drive_with(wire, load, need, turns)))
}

// Whether it can supply each of the currents with this many turns, at most `most` steps down.
pub spec fn Amplifier.can_meet(
  self,
  wire: Wire,
  load: Load,
  currents: [Needs],
  turns: Turns,
  most: Int,
) -> Bool {
  every needs in currents {
    @fewest_steps(wire, load, needs, turns) is some(steps) and steps <= most
  }
}

// Returns the most steps that any of the currents has to go down, or none if one can't go far
// enough.
pub fn Amplifier.largest_reduction(
  self,
  wire: Wire,
  load: Load,
  currents: [Needs],
  turns: Turns,
) -> Size? {
  claim if result is some(largest) { @can_meet(wire, load, currents, turns, largest) }
  claim every most: Size {
    if @can_meet(wire, load, currents, turns, most) { result is some(largest) and largest <= most }
  }

  var largest: Size = 0
  for needs in currents {
    largest = max(largest, try @fewest_steps(wire, load, needs, turns))
  }

  largest
}

// Returns the one number of turns for several currents: the one whose largest reduction is least,
// and then the fewest. Returns none if no number lets it supply them all.
pub fn Amplifier.least_reduced_turns(self, wire: Wire, load: Load, currents: [Needs]) -> Turns? {
  claim if result is some(best) { best <= wire.max_turns }
  claim every turns in 1..=wire.max_turns {
    if @largest_reduction(wire, load, currents, turns) is some(largest) {
      result is some(best)
        and @largest_reduction(wire, load, currents, best) is some(least)
        and (least, best) <= (largest, turns)
    }
  }

  var best: Turns? = none, least = 0
  for turns in 1..=wire.max_turns {
    invariant if best is some(so_far) {
      so_far < turns and least > 0 and @largest_reduction(wire, load, currents, so_far) == least
    }

    largest = @largest_reduction(wire, load, currents, turns) else continue
    if largest == 0 { return turns }
    if best is none or largest < least { (best, least) = (turns, largest) }
  }

  best
}

// The most ampere-turns that it can supply with this many turns, give or take a rounding error.
pub fn Amplifier.reach(self, wire: Wire, load: Load, turns: Turns) -> F64 {
  F64(turns) * min(@amps, @volts / wire.impedance(load, turns))
}

// Returns the number of turns with which it can make the strongest field.
pub fn Amplifier.strongest_turns(self, wire: Wire, load: Load) -> Turns {
  var strongest: Turns = 1, most = 0.0
  for turns in 1..=wire.max_turns {
    reach = @reach(wire, load, turns)
    if reach > most { (strongest, most) = (turns, reach) }
  }

  strongest
}

// How many times larger the ratings would have to be.
fn Amplifier.overload(self, drive: Drive) -> F64 { max(drive.amps / @amps, drive.volts / @volts) }

// Rounding never gives fewer ampere-turns a larger current or voltage.
proof fn less_is_no_harder(amplifier: Amplifier, less: F64, more: F64, turns: Turns, ohms: F64) {
  require 1e-55 <= less <= more
  claim if more / F64(turns) <= amplifier.amps and more / F64(turns) * ohms <= amplifier.volts {
    less / F64(turns) <= amplifier.amps and less / F64(turns) * ohms <= amplifier.volts
  }

  prove 0.001 <= amplifier.amps <= 1000.0 and 0.001 <= amplifier.volts <= 1000.0
  prove 0.0 < less / F64(turns) <= more / F64(turns)
}
