// Reads a hall from its JSON file, in which every length is in meters.
import json { Json }
import ./amplifier { Amplifier, Clicks, Rating }
import ./field { Ear }
import ./geometry { Area, Point, Segment, is_aligned }
import ./hall { Hall, Seat, Seating }
import ./impedance { SquareMillimeters, Turns, Wire }

// `path` says where in the file, as in seats[2].at. It's empty for the file as a whole.
pub data Mistake { path: Text, reason: Text }

pub fn Mistake.message(self) -> Text {
  if @path.is_empty() { @reason } else { "{@path}: {@reason}" }
}

type Meters = Decimal(3) where 0 <= it <= 1000
type Side = Decimal(3) where 0.001 <= it <= 1000
type EarHeight = Decimal(3) where 0.1 <= it <= 1000
type Pair = (Meters, Meters)
type Count = Int where 1 <= it <= 1000

type Name = Text
  where not it.is_blank(), "can't be blank",
    it.chars.all(char => not char.is_unsafe_to_print()), "can't have control characters"

data RoomEntry is Json { width: Side, length: Side }
data WireEntry is Json { mm2: SquareMillimeters = 1.5, max_turns: Turns = 10, lead: Meters = 0 }

data AmplifierEntry { amps: Rating, volts: Rating, clicks: Clicks? }
AmplifierEntry is Json { null_is_none = false }

// The name is only a reminder for whoever edits the file.
data AreaEntry is Json { name: Text = "", from: Pair, to: Pair }

// One seat, or a block of them whose south-west seat is `at`.
data SeatsEntry is Json {
  name: Name,
  at: Pair,
  columns: Count = 1,
  rows: Count = 1,
  spacing: Pair = (0.6, 1.0),
  height: EarHeight = 1.2,
}

data SeatingEntry is Json { name: Name, seats: List<SeatsEntry> }
type SeatingEntries = List<SeatingEntry> where 1 <= it.size <= 12, "must have 1 to 12 entries"

data HallEntry {
  room: RoomEntry,
  amplifier: AmplifierEntry,
  wire: WireEntry = WireEntry {},
  routes: List<List<Pair>>,
  forbidden: List<AreaEntry> = [],
  seats: List<SeatsEntry>?,
  seatings: SeatingEntries?,
}

HallEntry is Json { null_is_none = false }

fn point_in(room: Area, x: Int, y: Int) -> Point? {
  if 0 <= x <= room.high.x and 0 <= y <= room.high.y { Point { x, y } } else { none }
}

fn read_point(room: Area, pair: Pair, path: Str) -> Point {
  point_in(room, pair.0.units, pair.1.units)
    else fail Mistake { path, reason: "is outside the room" }
}

spec fn joins(segment: Segment, from: Pair, to: Pair) -> Bool {
  (segment.from.x == from.0.units and segment.from.y == from.1.units)
    and (segment.to.x == to.0.units and segment.to.y == to.1.units)
}

fn read_routes(room: Area, routes: [List<Pair>]) -> List<Segment> {
  // Wire is only permitted from one listed point to the next, and no such stretch is dropped.
  claim if succeeds {
    every segment in result {
      any route in routes {
        any at in 1..route.size { joins(segment, route[at - 1], route[at]) }
      }
    }
  }

  claim if succeeds {
    every route in routes {
      every at in 1..route.size {
        any segment in result { joins(segment, route[at - 1], route[at]) }
      }
    }
  }

  var segments = List<Segment>()
  for index, route in routes {
    if route.size < 2 {
      fail Mistake { path: "routes[{index}]", reason: "needs two points or more" }
    }

    var from = read_point(room, route[0], "routes[{index}][0]")
    for at in 1..route.size {
      path = "routes[{index}][{at}]"
      to = read_point(room, route[at], path)
      if not is_aligned(from, to) {
        fail Mistake { path, reason: "must be due north, south, east or west of the point before" }
      }

      segments.push(Segment { from, to })
      from = to
    }
  }

  segments
}

spec fn is_between(millimeters: Int, a: Meters, b: Meters) -> Bool {
  a.units <= millimeters <= b.units or b.units <= millimeters <= a.units
}

fn read_forbidden(room: Area, entries: [AreaEntry]) -> List<Area> {
  // No area is dropped or shrunk, whichever two corners it's given by.
  claim if succeeds {
    result.size == entries.size and every at, entry in entries {
      every point: Point {
        result[at].has(point)
          == (is_between(point.x, entry.from.0, entry.to.0)
            and is_between(point.y, entry.from.1, entry.to.1))
      }
    }
  }

  var areas = List<Area>()
  for index, entry in entries {
    from = read_point(room, entry.from, "forbidden[{index}].from")
    to = read_point(room, entry.to, "forbidden[{index}].to")
    areas.push(Area.between(from, to))
  }

  areas
}

// A block's seats are numbered from 1, west to east and then south to north.
fn read_block(room: Area, entry: SeatsEntry, path: Str) -> List<Seat> {
  claim if succeeds { result.size == entry.rows * entry.columns }

  var seats = List<Seat>()
  count = entry.rows * entry.columns
  for index in 0..count {
    name = if count == 1 { entry.name } else { "{entry.name} #{index + 1}" }
    x = entry.at.0.units + (index % entry.columns) * entry.spacing.0.units
    y = entry.at.1.units + (index / entry.columns) * entry.spacing.1.units
    over = point_in(room, x, y) else fail Mistake { path, reason: "{name} is outside the room" }
    seats.push(Seat { name, ear: Ear { over, height: entry.height.units } })
  }

  seats
}

spec fn seats_listed(entries: [SeatsEntry]) -> Int {
  entries.sum(entry => entry.rows * entry.columns)
}

// The shared seats come first.
fn read_seats(room: Area, shared: [SeatsEntry], own: [SeatsEntry], own_path: Str) -> List<Seat> {
  // The seating has as many seats as the file lists, and none of them twice.
  claim if succeeds { result.size == seats_listed(shared) + seats_listed(own) }

  claim if succeeds {
    every at, seat in result {
      every earlier in 0..at { result[earlier].ear != seat.ear }
    }
  }

  entries = shared + own
  if entries.is_empty() {
    fail Mistake { path: own_path, reason: "needs at least one seat" }
  }

  var seats = List<Seat>(), taken = Map<Ear, Size>()
  for index, entry in entries {
    invariant seats.size == seats_listed(entries[..index])
    invariant every at, listed in seats { taken.get(listed.ear) == at }

    path = if index < shared.size { "seats[{index}]" } else { "{own_path}[{index - shared.size}]" }
    for seat in take read_block(room, entry, path) {
      // A seat that was listed twice would be counted twice.
      if taken.get(seat.ear) is some(other) {
        fail Mistake { path, reason: "{seat.name} is in the same place as {seats[other].name}" }
      }

      taken[seat.ear] = seats.size
      seats.push(seat)
    }
  }

  seats
}

fn read_seatings(room: Area, shared: [SeatsEntry], entries: [SeatingEntry]) -> List<Seating> {
  // No seating is dropped or renamed, and each has the shared seats as well as its own.
  claim if succeeds {
    result.size == entries.size and every at, entry in entries {
      result[at].name == entry.name
        and result[at].seats.size == seats_listed(shared) + seats_listed(entry.seats)
    }
  }

  var seatings = List<Seating>()
  for index, entry in entries {
    path = "seatings[{index}]"
    if entries[..index].find_where(other => other.name == entry.name) is some(earlier) {
      fail Mistake { path: "{path}.name", reason: "is also the name of seatings[{earlier}]" }
    }

    seats = read_seats(room, shared, entry.seats, "{path}.seats")
    seatings.push(Seating { name: entry.name, seats })
  }

  seatings
}

// The file doesn't say whether the seatings have to share one current, so the caller does.
pub fn read(source: [u8], has_one_current: Bool = false) -> Hall {
  claim if succeeds { result.has_one_current == has_one_current }

  entry = json.decode_strict<HallEntry>(source, accepts_non_finite: false) catch e {
    fail Mistake { path: e.path, reason: "{e.reason}" }
  }

  far_corner = Point { x: entry.room.width.units, y: entry.room.length.units }
  room = Area { low: Point { x: 0, y: 0 }, high: far_corner }
  seatings: List<Seating> = if entry.seatings is some(named) {
    read_seatings(room, entry.seats else [], named)
  } else {
    listed = entry.seats else fail Mistake { path: "seats", reason: "is needed" }
    [Seating { name: none, seats: read_seats(room, [], listed, "seats") }]
  }

  Hall {
    room,
    seatings,
    routes: read_routes(room, entry.routes),
    forbidden: read_forbidden(room, entry.forbidden),
    amplifier: Amplifier {
      amps: entry.amplifier.amps,
      volts: entry.amplifier.volts,
      clicks: entry.amplifier.clicks,
    },
    wire: Wire {
      cross_section: entry.wire.mm2,
      max_turns: entry.wire.max_turns,
      lead: entry.wire.lead.units,
    },
    has_one_current,
  }
}
