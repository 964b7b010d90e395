// Halls for tests to start from.
import ./amplifier { Amplifier }
import ./field { Ear }
import ./geometry { Millimeters }
import ./hall { Hall, Seat, Seating }
import ./impedance { Wire }
import ./shapes { area, point, rectangle, segment }

pub fn seat(x: Millimeters, y: Millimeters) -> Seat {
  Seat { name: "Seat", ear: Ear { over: point(x, y), height: 1200 } }
}

// A room of 20 by 10 m, with routes around its walls and across its middle.
pub fn hall_with(seats: [Seat]) -> Hall {
  Hall {
    room: area(0, 0, 20_000, 10_000),
    seatings: [Seating { name: none, seats }],
    routes: rectangle(20_000, 10_000).segments() + [segment(10_000, 0, 10_000, 10_000)],
    forbidden: [],
    amplifier: Amplifier { amps: 10.0, volts: 20.0 },
    wire: Wire { cross_section: 1.5, max_turns: 10, lead: 0 },
  }
}

// The same room, with seatings that are named A, B and so on.
pub fn hall_with_seatings(seatings: [List<Seat>]) -> Hall {
  Hall {
    ..hall_with([]),
    seatings: List.filled_by(seatings.size, at => Seating {
      name: "{Char(u8(65 + at))}",
      seats: seatings[at],
    }),
  }
}
