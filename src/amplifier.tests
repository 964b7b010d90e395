const wire = Wire { cross_section: 1.5, max_turns: 10, lead: 0 }
const one_ohm = Load { resistance: 1.0, inductance: 0.0 }

test "a layout may use all of both ratings, and no more" {
  amplifier = Amplifier { amps: 4.0, volts: 8.0 }
  expect amplifier.can_supply(Drive { turns: 1, amps: 4.0, volts: 8.0 })
  expect not amplifier.can_supply(Drive { turns: 1, amps: 4.001, volts: 8.0 })
  expect not amplifier.can_supply(Drive { turns: 1, amps: 4.0, volts: 8.001 })
  expect not amplifier.can_supply(Drive { turns: 1, amps: 4.0, volts: F64.nan() })
}

fn Amplifier.closest_drive(self, loop_wire: Wire, load: Load, ampere_turns: F64) -> Drive {
  drive_with(loop_wire, load, ampere_turns, @closest_turns(loop_wire, load, ampere_turns))
}

test "turns are added until the current is small enough" {
  expect Amplifier { amps: 4.0, volts: 20.0 }.closest_drive(wire, one_ohm, 9.0)
    == Drive { turns: 3, amps: 3.0, volts: 9.0 }
}

test "with a long lead, another turn can lower the voltage" {
  long_lead = Wire { ..wire, lead: 100_000 }
  expect Amplifier { amps: 10.0, volts: 12.0 }.closest_turns(long_lead, one_ohm, 5.0) == 2
}

test "when the turns that cure the current need too much voltage, the closest miss is given" {
  amplifier = Amplifier { amps: 4.0, volts: 20.0 }
  drive = amplifier.closest_drive(wire, Load { resistance: 1.0, inductance: 100e-6 }, 9.0)
  expect drive.turns == 2 and not amplifier.can_supply(drive)
}

test "no more turns are used than the wire allows" {
  amplifier = Amplifier { amps: 4.0, volts: 20.0 }
  drive = amplifier.closest_drive(Wire { ..wire, max_turns: 2 }, one_ohm, 9.0)
  expect drive.turns == 2 and not amplifier.can_supply(drive)
}

// The turns that several currents get, and how many steps each goes down.
fn fit(amplifier: Amplifier, load: Load, currents: [Needs]) -> (Int, List<Size>)? {
  turns = try amplifier.least_reduced_turns(wire, load, currents)
  (turns, currents.filter_map(needs => amplifier.fewest_steps(wire, load, needs, turns)))
}

test "the first need that's within reach is found, however many turns it takes" {
  amplifier = Amplifier { amps: 4.0, volts: 8.0 }
  expect fit(amplifier, one_ohm, [[8.0, 4.0]]) == (2, [0])
  expect fit(amplifier, one_ohm, [[10.0, 9.0, 8.0]]) == (2, [2])
  expect fit(amplifier, one_ohm, [[10.0, 9.0]]) is none
}

test "several currents get the turns whose largest reduction is least" {
  amplifier = Amplifier { amps: 4.0, volts: 8.0 }
  expect fit(amplifier, one_ohm, [[3.0, 2.0], [8.0, 4.0]]) == (2, [0, 0])
  expect fit(amplifier, one_ohm, [[9.0, 8.0, 4.0], [3.0, 2.0]]) == (2, [1, 0])
}

test "fewer turns come before a smaller reduction that isn't the largest" {
  expect fit(Amplifier { amps: 4.0, volts: 8.0 }, one_ohm, [[5.0, 4.0], [9.0, 4.0]]) == (1, [1, 1])
}

test "one current that's out of reach rules out every number of turns" {
  expect fit(Amplifier { amps: 4.0, volts: 8.0 }, one_ohm, [[3.0], [10.0, 9.0], [3.0]]) is none
}
