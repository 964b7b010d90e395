// Halls for tests to start from.
import ./amplifier { Amplifier }
import ./field { Ear }
import ./geometry { Millimeters }
import ./hall { Hall, Seat }
import ./impedance { Wire }
import ./shapes { area, point, rectangle, segment }

pub fn seat(x: Millimeters, y: Millimeters) -> Seat {
  Seat { name: "Seat", ear: Ear { over: point(x, y), height: 1200 } }
}

// A room of 20 by 10 m, with routes around its walls and across its middle.
pub fn hall_with(seats: [Seat]) -> Hall {
  Hall {
    room: area(0, 0, 20_000, 10_000),
    seats,
    routes: rectangle(20_000, 10_000).segments() + [segment(10_000, 0, 10_000, 10_000)],
    forbidden: [],
    amplifier: Amplifier { amps: 10.0, volts: 20.0 },
    wire: Wire { cross_section: 1.5, max_turns: 10, lead: 0 },
  }
}
