import random
import ./amplifier { Amplifier }
import ./halls { hall_with }
import ./impedance { Wire }

// With this lead, the second turn lowers the voltage, and later ones raise it.
const wire = Wire { cross_section: 1.5, max_turns: 4, lead: 50_000 }
const load = Load { resistance: 0.5, inductance: 50e-6 }

// Tries every step with every number of turns. Returns the turns and each current's steps.
fn slow_choice(
  amplifier: Amplifier,
  levels: [List<Level>],
  may_lose_seats: Bool = false,
) -> (Int, List<Int>)? {
  var choices = List<(Int, List<Int>)>()
  for turns in 1..=wire.max_turns {
    steps = levels.filter_map(seating => {
      full = best_gain(seating) else panic("these seats have a field")
      for down in 0..=2000 {
        loses_seat = seating.any(level => level + full >= -30 and level + full - down < -30)
        if loses_seat and not may_lose_seats { break }
        drive = drive_with(wire, load, ampere_turns(full - down), turns)
        if amplifier.can_supply(drive) { return down }
      }

      none
    })

    if steps.size == levels.size { choices.push((turns, steps)) }
  }

  choices.min_by(((turns, steps)) => (steps.max() else 0, turns))
}

// One to three seatings of one to three seats, which need 4 to 10 ampere-turns.
fn random_levels(edit rng: random.Rng) -> List<List<Level>> {
  List.filled_by(1 + rng.below(3), _ => {
    List.filled_by(1 + rng.below(3), _ => Level(-120 - rng.below(80)))
  })
}

test "the turns and the reductions are those that trying them all would give" (seed: u64) {
  var rng = random.new(seed)
  for _ in 0..20 {
    amplifier = Amplifier { amps: 2.0 + 6.0 * rng.float(), volts: 8.0 + 10.0 * rng.float() }
    levels = random_levels(edit rng)
    tunings = tune(Hall { ..hall_with([]), amplifier, wire }, load, levels) else panic("no field")
    steps: List<Int> = tunings.map(tuning => Int(tuning.reduction))
    if slow_choice(amplifier, levels) is some((turns, expected)) {
      expect steps == expected and tunings.all(tuning => tuning.drive.turns == turns)
    } else {
      expect steps.sum() == 0 and tunings.any(tuning => not amplifier.can_supply(tuning.drive))
    }
  }
}

fn expect_turned_down_like_model(amplifier: Amplifier, levels: [List<Level>]) {
  hall = Hall { ..hall_with([]), amplifier, wire }
  tunings = turn_down(hall, load, levels, tune(hall, load, levels) else panic("no field"))
  (turns, steps) = slow_choice(amplifier, levels, may_lose_seats: true) else panic("none fits")
  expect tunings.map(tuning => Int(tuning.reduction)) == steps
  expect tunings.all(tuning => tuning.drive.turns == turns and amplifier.can_supply(tuning.drive))
}

test "so are those of a layout that's turned down, with any ratings" (seed: u64) {
  var rng = random.new(seed)
  for _ in 0..20 {
    (amps, volts) = (10.0.pow(4.0 * rng.float() - 3.0), 10.0.pow(5.0 * rng.float() - 3.0))
    expect_turned_down_like_model(Amplifier { amps, volts }, random_levels(edit rng))
  }
}

test "a layout that's turned down may use all of both ratings, and no more" {
  drive = drive_with(wire, load, ampere_turns(10 * each(-30..30)), each(1, 2, 4))
  (of_amps, of_volts) = (each(1.0, 1.0 - 1e-15), each(1.0, 1.0 - 1e-15))
  amplifier = Amplifier { amps: drive.amps * of_amps, volts: drive.volts * of_volts }
  expect_turned_down_like_model(amplifier, [[-400], [0]])
}

test "each seating needs a field at some seat" {
  hall = Hall { ..hall_with([]), has_one_current: each(false, true) }
  expect tune(hall, load, [[-200], [silence, silence]]) is none
  expect tune(hall, load, [[-200], [silence, -200]]) is not none
}

test "one current is the one that all the seats would get as a single seating" (seed: u64) {
  var rng = random.new(seed)
  for _ in 0..20 {
    amplifier = Amplifier { amps: 2.0 + 6.0 * rng.float(), volts: 8.0 + 10.0 * rng.float() }
    hall = Hall { ..hall_with([]), amplifier, wire }
    levels = random_levels(edit rng)
    some([single]) = tune(hall, load, [levels.flat_map(seating => seating)]) else panic("no field")
    tunings = tune(Hall { ..hall, has_one_current: true }, load, levels) else panic("no field")
    for tuning in tunings {
      expect (tuning.drive, tuning.reduction) == (single.drive, single.reduction)
    }

    expect tunings.sum(tuning => tuning.coverage.good) == single.coverage.good
  }
}

test "one current counts a shared seat in each seating, and may leave a seating no good seat" {
  hall = Hall { ..hall_with([]), has_one_current: true }
  tunings = tune(hall, load, [[-200], [-200], [-200], [-100, -100]]) else panic("no field")
  expect tunings.map(tuning => tuning.coverage.good) == [1, 1, 1, 0]
}
