import ./amplifier { Amplifier }
import ./field { vertical_field }
import ./geometry { Millimeters, Point, Segment }
import ./halls { hall_with, hall_with_seatings, seat }
import ./shapes { area, point, rectangle, segment }

const plenty = 1_000_000

fn chosen_for(hall: Hall) -> Design { lay_out(hall, plenty).chosen else panic("a layout fits") }

// In the perimeter's field, the seats by the end walls are stronger than those further in.
fn two_sided_hall() -> Hall {
  hall_with([seat(2000, 5000), seat(8000, 5000), seat(12_000, 5000), seat(18_000, 5000)])
}

test "a figure-eight wins when its crossing is in an aisle" {
  expect chosen_for(two_sided_hall()).layout.shape == :figure_eight
}

test "a route that's drawn as an 8 is laid as a figure-eight" {
  var hall = hall_with([seat(5000, 2500), seat(15_000, 7500)])
  hall.routes = [
    segment(0, 0, 10_000, 0),
    segment(10_000, 0, 10_000, 10_000),
    segment(10_000, 10_000, 20_000, 10_000),
    segment(20_000, 10_000, 20_000, 5000),
    segment(20_000, 5000, 0, 5000),
    segment(0, 5000, 0, 0),
  ]
  chosen = chosen_for(hall)
  expect (chosen.layout.shape, chosen.total.good) == (:figure_eight, 2)
  expect chosen.layout.circuit.segments() == hall.routes
}

test "the perimeter wins when someone sits over the crossing" {
  var hall = two_sided_hall()
  hall.seatings[0].seats.push(seat(10_000, 5000))
  expect chosen_for(hall).layout.circuit.corners == rectangle(20_000, 10_000).corners
}

test "of equally even layouts, the one with less wire wins" {
  expect chosen_for(hall_with([seat(5000, 5000)])).layout.circuit.corners
    == rectangle(10_000, 10_000).corners
}

test "a more even layout that needs too much voltage is rejected, and reported" {
  hall = Hall { ..two_sided_hall(), amplifier: Amplifier { amps: 10.0, volts: 5.2 } }
  plan = lay_out(hall, plenty)
  expect plan.chosen?.layout.shape == :perimeter
  expect plan.out_of_reach is some(out_of_reach)
    and out_of_reach.layout.shape == :figure_eight
    and out_of_reach.largest_drive().volts > 6.75
    and out_of_reach.tunings[0].reduction == 0
}

test "a more even layout wins, even if it's reduced and the other isn't" {
  hall = Hall { ..two_sided_hall(), amplifier: Amplifier { amps: 10.0, volts: 6.75 } }
  plan = lay_out(hall, plenty)
  expect plan.chosen?.layout.shape == :figure_eight and plan.out_of_reach is none
  expect plan.summaries.filter_map(summary => summary.best?.tunings[0].reduction) == [0, 2]
  expect plan.summaries.all(summary => summary.rejected == 0)
}

test "nothing is chosen if the amplifier can drive nothing" {
  hall = Hall { ..two_sided_hall(), amplifier: Amplifier { amps: 0.1, volts: 20.0 } }
  plan = lay_out(hall, plenty)
  expect plan.chosen is none and plan.out_of_reach is not none
  expect plan.summaries.map(summary => (summary.compared, summary.rejected)) == [(3, 3), (1, 1)]
}

test "a layout that's silent at every seat is rejected" {
  plan = lay_out(hall_with([seat(10_000, 3000), seat(10_000, 5000)]), plenty)
  expect plan.summaries[1].rejected == 1 and plan.out_of_reach is none
}

test "a layout that's silent in one seating is rejected, however well it serves the others" {
  hall = hall_with_seatings([two_sided_hall().seatings[0].seats, [seat(10_000, 5000)]])
  plan = lay_out(hall, plenty)
  expect plan.summaries[1].rejected == 1 and plan.out_of_reach is none
}

test "a layout's counts are its seatings' sums, and its spread is the widest" {
  sides = two_sided_hall().seatings[0].seats
  chosen = chosen_for(hall_with_seatings([sides, [seat(2000, 5000), seat(10_000, 5000)], sides]))
  spreads = chosen.tunings.map(tuning => tuning.coverage.spread)
  expect chosen.layout.circuit.corners == rectangle(20_000, 10_000).corners
  expect chosen.total.good == 10
  expect spreads[0] < spreads[1] and chosen.total.spread == spreads[1]
}

fn ring_around(x: Int, y: Int, half_width: Int, half_length: Int) -> List<Segment> {
  (west, east, south, north) = (x - half_width, x + half_width, y - half_length, y + half_length)
  [
    segment(west, south, east, south),
    segment(east, south, east, north),
    segment(east, north, west, north),
    segment(west, north, west, south),
  ]
}

test "a hall with many pillars, and a way past either side of each, still gets a loop" {
  var hall = Hall { ..two_sided_hall(), routes: ring_around(10_000, 5000, 9000, 4000) }
  for x in 3000..=17_000 by 2000 {
    for y in [1000, 9000] {
      hall.forbidden.push(area(x - 200, y - 200, x + 200, y + 200))
      hall.routes += ring_around(x, y, 300, 300)
    }
  }

  expect lay_out(hall, plenty).chosen?.total.good == 4
}

// Two aisles cross in the middle, where someone sits. Each place has a seat in all four quarters,
// so a figure-eight along either aisle cancels out at the middle seat.
fn quartered_hall(width: Millimeters, length: Millimeters, places: [Point]) -> Hall {
  var hall = hall_with([seat(width / 2, length / 2)])
  hall.room = area(0, 0, width, length)
  hall.routes = rectangle(width, length).segments()
    + [segment(width / 2, 0, width / 2, length), segment(0, length / 2, width, length / 2)]
  for place in places {
    for x in [place.x, width - place.x] {
      for y in [place.y, length - place.y] { hall.seatings[0].seats.push(seat(x, y)) }
    }
  }

  hall
}

test "of two layouts that each leave a seat with no signal, the one with less wire wins" {
  var hall = quartered_hall(22_000, 16_000, [point(9000, 5000)])
  hall.amplifier = Amplifier { amps: 2.0, volts: 22.0 }
  chosen = chosen_for(hall)
  expect (chosen.total.good, chosen.wire_length) == (4, 216_000)
}

test "no larger amplifier is suggested just to leave the same seat with no signal" {
  var hall = quartered_hall(24_000, 22_000, [point(1000, 3000), point(7000, 8000)])
  hall.amplifier = Amplifier { amps: 3.0, volts: each(22.0, 30.0) }
  plan = lay_out(hall, plenty)
  expect plan.chosen?.total.good == 8
  expect plan.out_of_reach is none
}

test "the chosen current and turns give the seats the field that's counted" (
  first: (u8, u8),
  others: List<(u8, u8)>,
  amps: u8,
  spot: (u8, u8),
) {
  (spot_x, spot_y) = (Int(spot.0) % 5 * 5000, Int(spot.1) % 3 * 5000)
  hall = Hall {
    ..hall_with(([first] + others).map(((x, y)) => seat(78 * Int(x), 39 * Int(y)))),
    amplifier: Amplifier { amps: 1.0 + F64(amps) / 16.0, volts: 40.0 },
    forbidden: [area(spot_x, spot_y, spot_x, spot_y)],
  }

  chosen = lay_out(hall, plenty).chosen else return
  segments = chosen.layout.circuit.segments()
  amps_set = chosen.tunings[0].drive.amps
  fields = hall.seatings[0].seats.map(each_seat => {
    vertical_field(segments, each_seat.ear).abs() * amps_set * F64(chosen.turns)
  })

  // These are 400 mA/m, less and more 3.05 dB, which is where a level stops rounding to 3.0.
  expect fields.count(field => field < 0.4 * 10.0.pow(-3.05 / 20.0)) == chosen.total.weak
  expect fields.count(field => field > 0.4 * 10.0.pow(3.05 / 20.0)) == chosen.total.too_strong
  expect not segments.any(segment => segment.bounds().has(point(spot_x, spot_y)))
}
