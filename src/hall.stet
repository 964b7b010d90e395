// All that's known of a hall before its loop is laid out.
import ./amplifier { Amplifier }
import ./circuit { Circuit }
import ./field { Ear }
import ./geometry { Area, Segment }
import ./impedance { Wire }

pub data Seat { name: Text, ear: Ear }

// One way that the hall is used. A file without `seatings` has just one, with no name.
pub data Seating { name: Text?, seats: List<Seat> }

pub data Hall {
  room: Area,
  seatings: List<Seating>,
  routes: List<Segment>,  // where wire may go, unless it would touch a forbidden area
  forbidden: List<Area>,
  amplifier: Amplifier,
  wire: Wire,
  has_one_current: Bool = false,  // whether every seating has to get the same current
}

pub fn Hall.permits(self, circuit: Circuit) -> Bool {
  circuit.segments().all(segment => segment.follows(@routes) and segment.avoids(@forbidden))
}
