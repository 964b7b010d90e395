// What a layout would do in the hall.
import ./amplifier { Amplifier, Drive, drive_with, is_within }
import ./circuit { Circuit }
import ./coverage { Coverage, Level, ampere_turns, is_count_of, is_spread_of, level_of, silence }
import ./field { vertical_field }
import ./hall { Hall, Seating }
import ./impedance { Turns }
import ./search { Layout }
import ./tuning { Tuning, tune, turn_down }

// A layout with its turns and currents. The amplifier may or may not be able to drive it.
pub data Design {
  layout: Layout,
  turns: Turns,
  tunings: List<Tuning>,  // one for each seating
  total: Coverage,        // the sums of the seatings' counts, and the widest of their spreads
  wire_length: Int,
}

// In each seating, each seat's level for one ampere in one turn.
pub fn seat_levels(hall: Hall, circuit: Circuit) -> List<List<Level>> {
  claim result.size == hall.seatings.size
  claim every at, seating in hall.seatings {
    result[at].size == seating.seats.size and every index, seat in seating.seats {
      result[at][index] == level_of(vertical_field(circuit.segments(), seat.ear))
    }
  }

  segments = circuit.segments()
  hall.seatings.map(seating => {
    seating.seats.map(seat => level_of(vertical_field(segments, seat.ear)))
  })
}

spec fn is_total_of(total: Coverage, tunings: [Tuning]) -> Bool {
  total.weak == tunings.sum(tuning => tuning.coverage.weak)
    and total.good == tunings.sum(tuning => tuning.coverage.good)
    and total.too_strong == tunings.sum(tuning => tuning.coverage.too_strong)
    and (every tuning in tunings { tuning.coverage.spread <= total.spread })
    and any tuning in tunings { tuning.coverage.spread == total.spread }
}

fn total_of(tunings: [Tuning]) -> Coverage {
  claim is_total_of(result, tunings)

  Coverage {
    weak: tunings.sum(tuning => tuning.coverage.weak),
    good: tunings.sum(tuning => tuning.coverage.good),
    too_strong: tunings.sum(tuning => tuning.coverage.too_strong),
    spread: tunings.map(tuning => tuning.coverage.spread).max() else panic("a hall has a seating"),
  }
}

// Whether all of its figures follow from its one circuit and number of turns, and each seating's
// gain.
pub spec fn Design.is_consistent(self, hall: Hall) -> Bool {
  opaque

  levels = seat_levels(hall, @layout.circuit)
  load = hall.wire.load(@layout.circuit.segments())
  @tunings.size == hall.seatings.size == levels.size
    and (every at, tuning in @tunings {
      is_count_of(tuning.coverage, levels[at], tuning.gain)
        and is_spread_of(tuning.coverage.spread, levels[at])
        and identical(tuning.drive, drive_with(hall.wire, load, ampere_turns(tuning.gain), @turns))
    })
    and is_total_of(@total, @tunings)
    and @turns <= hall.wire.max_turns
    and @wire_length == @turns * @layout.circuit.length() + 2 * hall.wire.lead
}

fn design_with(hall: Hall, layout: Layout, take tunings: List<Tuning>) -> Design {
  turns = tunings[0].drive.turns
  total = total_of(tunings)
  wire_length = hall.wire.total_length(layout.circuit.length(), turns)
  Design { layout, turns, tunings, total, wire_length }
}

// Returns none if the layout makes no field at any seat of some seating.
pub fn assess(hall: Hall, layout: Layout) -> Design? {
  claim if result is some(design) {
    design.total.weak + design.total.good + design.total.too_strong
        == hall.seatings.sum(seating => seating.seats.size)
      and 1 <= design.turns <= hall.wire.max_turns
  }

  claim if result is some(design) { design.layout == layout and design.is_consistent(hall) }
  claim (result is none) == any levels in seat_levels(hall, layout.circuit) {
    every level in levels { level <= silence }
  }

  // So all that `tune` claims of the currents and the turns holds for this circuit.
  claim if result is some(design) {
    tune(hall, hall.wire.load(layout.circuit.segments()), seat_levels(hall, layout.circuit))
        is some(tunings)
      and identical(tunings, design.tunings)
  }

  claim if result is some(design) {
    design.is_within(hall.amplifier) or every tuning in design.tunings { tuning.reduction == 0 }
  }

  load = hall.wire.load(layout.circuit.segments())
  tunings = try tune(hall, load, seat_levels(hall, layout.circuit))
  proof seats_add_up(tunings, hall.seatings)
  design_with(hall, layout, tunings)
}

// Whether it's what `assess` gives for its layout. If so, it has the best currents that the
// amplifier allows, and the fewest turns for those.
pub spec fn Design.is_assessed(self, hall: Hall) -> Bool {
  assess(hall, @layout) returns _
    and assess(hall, @layout) is some(assessed)
    and identical(assessed, self)
}

// The same layout, with currents that the amplifier can supply, even if that costs good seats.
pub fn Design.turned_down(self, hall: Hall) -> Design {
  claim result.layout == @layout and result.is_consistent(hall) and result.is_within(hall.amplifier)
  claim if @is_assessed(hall) { result.total.good <= @total.good }

  load = hall.wire.load(@layout.circuit.segments())
  design_with(hall, @layout, turn_down(hall, load, seat_levels(hall, @layout.circuit), @tunings))
}

pub spec fn Design.is_within(self, amplifier: Amplifier) -> Bool {
  every tuning in @tunings { is_within(tuning.drive, amplifier) }
}

pub fn Design.suits(self, amplifier: Amplifier) -> Bool {
  claim result == @is_within(amplifier)

  @tunings.all(tuning => amplifier.can_supply(tuning.drive))
}

// The drive of the seating with the largest current.
pub fn Design.largest_drive(self) -> Drive {
  @tunings.max_by(tuning => tuning.gain)?.drive else panic("a hall has a seating")
}

// If each seating's seats are counted once, so are they all.
proof fn seats_add_up(tunings: [Tuning], seatings: [Seating]) {
  require tunings.size == seatings.size
  require every at, tuning in tunings {
    tuning.coverage.weak + tuning.coverage.good + tuning.coverage.too_strong
      == seatings[at].seats.size
  }

  claim tunings.sum(tuning => tuning.coverage.weak)
      + tunings.sum(tuning => tuning.coverage.good)
      + tunings.sum(tuning => tuning.coverage.too_strong)
    == seatings.sum(seating => seating.seats.size)

  if tunings.size > 0 {
    seats_add_up(tunings[..tunings.size - 1], seatings[..seatings.size - 1])
  }
}
