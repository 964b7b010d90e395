import ./shapes { area, point, segment }

const sample = `
  {
    "room": {"width": 10, "length": 8.5},
    "amplifier": {"amps": 4, "volts": 12.5},
    "wire": {"mm2": 2.5, "lead": 7},
    "routes": [[[0, 0], [10, 0], [10, 8.5]]],
    "forbidden": [{"name": "Door", "from": [6, 1], "to": [4, 0]}],
    "seats": [
      {"name": "Table", "at": [2, 3], "columns": 2, "rows": 2, "spacing": [0.7, 1.5]},
      {"name": "Caller", "at": [9, 8], "height": 1.7}
    ]
  }
  `

// Returns the complaint about the sample once a part of it has been replaced.
fn mistake(part: Str, replacement: Str) -> Text {
  _ = read(sample.replace(part, replacement)) catch e { return e.message() }
  "accepted"
}

test "reads every part of a hall" {
  hall = read(sample)
  expect hall.room == area(0, 0, 10_000, 8500)
  expect hall.amplifier == Amplifier { amps: 4.0, volts: 12.5 }
  expect hall.wire == Wire { cross_section: 2.5, max_turns: 10, lead: 7000 }
  expect hall.routes == [segment(0, 0, 10_000, 0), segment(10_000, 0, 10_000, 8500)]
  expect hall.forbidden == [area(4000, 0, 6000, 1000)]
  expect hall.seatings[0].seats.map(seat => (seat.name, seat.ear.over, Int(seat.ear.height))) == [
    ("Table #1", point(2000, 3000), 1200),
    ("Table #2", point(2700, 3000), 1200),
    ("Table #3", point(2000, 4500), 1200),
    ("Table #4", point(2700, 4500), 1200),
    ("Caller", point(9000, 8000), 1700),
  ]
}

test "a seat can't be listed twice" {
  expect mistake(`[9, 8], "height": 1.7`, "[2.7, 3]")
    == "seats[1]: Caller is in the same place as Table #2"
  expect mistake("[0.7, 1.5]", "[0, 1.5]") == "seats[0]: Table #2 is in the same place as Table #1"
}

test "nothing may be outside the room" {
  expect mistake("[0.7, 1.5]", "[0.7, 6]") == "seats[0]: Table #3 is outside the room"
  expect mistake("[10, 8.5]", "[10, 8.501]") == "routes[0][2]: is outside the room"
  expect mistake("[6, 1]", "[11, 1]") == "forbidden[0].from: is outside the room"
}

test "a route is made of runs that are parallel to the walls" {
  slanted = "routes[0][1]: must be due north, south, east or west of the point before"
  expect mistake("[10, 0]", "[10, 1]") == slanted
  expect mistake("[10, 0]", "[0, 0]") == slanted
  expect mistake(", [10, 0], [10, 8.5]", "") == "routes[0]: needs two points or more"
}

test "a misspelled name is refused, so that no forbidden area is overlooked" {
  expect mistake("forbidden", "forbiden")
    == "forbiden: line 6: forbiden isn't allowed here. Did you mean forbidden?"
}

test "a second list of forbidden areas is refused, so that it can't replace the first" {
  expect mistake(`"seats"`, `"forbidden": [], "seats"`) == "forbidden: appears twice"
}

test "numbers and names are checked" {
  expect mistake(`"amps": 4`, `"amps": 0`) == "amplifier.amps: must be 0.001 to 1000.0"
  expect mistake("1.7", "0") == "seats[1].height: must be 0.1 to 1000"
  expect mistake("[9, 8]", "[-1, 8]") == "seats[1].at[0]: must be 0 to 1000"
  expect mistake("[9, 8]", "[9.0001, 8]")
    == "seats[1].at[0]: must have at most 3 digits after the point"
  expect mistake("Caller", `\u001b[2J`) == "seats[1].name: can't have control characters"
  expect mistake("Caller", " ") == "seats[1].name: can't be blank"
  expect mistake(`"lead": 7`, `"max_turns": 1.5`) == "wire.max_turns: must be a whole number"
  expect mistake(`8.5},`, `8.5}`) == "must be JSON, but has a syntax error at line 3, column 3"
}

test "a knob has 1 to 1,000 clicks, and any other value is refused" {
  clicks = each(1, 20, 1000)
  expect read(sample.replace("12.5", "12.5, \"clicks\": {clicks}")).amplifier.clicks == clicks

  other = each("0", "-1", "1001", "12.5", "1e30", "null", "true", `"20"`, "[20]")
  expect mistake("12.5", "12.5, \"clicks\": {other}").starts_with("amplifier.clicks: ")
}

// Reads a file with these members for its seats. Returns each seating's seats, or the complaint.
fn seated(members: Str) -> Text {
  room = `"room": {"width": 9, "length": 9}, "amplifier": {"amps": 4, "volts": 9}, "routes": []`
  hall = read("\{{room}{members}}") catch e { return e.message() }
  hall.seatings
    .map(seating => {
      "{seating.name else "-"}: {seating.seats.map(seat => seat.name).join(" ")}"
    })
    .join(", ")
}

const piano = `{"name": "Piano", "at": [1, 1]}`
const table = `{"name": "Table", "at": [4, 4]}`

// The member `seatings`, given each one's name and seats.
fn seatings(entries: [(Str, Str)]) -> Text {
  listed = entries.map(((name, seats)) => "\{\"name\": \"{name}\", \"seats\": [{seats}]}")
  ", \"seatings\": [{listed.join(", ")}]"
}

fn shared(seats: Str) -> Text { ", \"seats\": [{seats}]" }

test "shared seats come first in every seating, and seatings may use the same place" {
  expect seated(seatings([("A", table), ("B", ""), ("C", table)]) + shared(piano))
    == "A: Piano Table, B: Piano, C: Piano Table"
}

test "the top-level seats are only optional if there are seatings" {
  expect seated(each("", shared("")) + seatings([("A", table)])) == "A: Table"
  expect seated(shared(piano)) == "-: Piano"
  expect seated("") == "seats: is needed"
  expect seated(shared("")) == "seats: needs at least one seat"
  expect seated(`, "seats": null`) == "seats: is null"
}

test "the rules on seats apply within each seating, and a refusal says where" {
  expect seated(shared(piano) + seatings([("A", table), ("B", "{table}, {piano}")]))
    == "seatings[1].seats[1]: Piano is in the same place as Piano"
  expect seated(seatings([("A", "{table}, {table}")]))
    == "seatings[0].seats[1]: Table is in the same place as Table"
  expect seated(shared("{piano}, {piano}") + seatings([("A", table)]))
    == "seats[1]: Piano is in the same place as Piano"
  expect seated(shared(piano) + seatings([("A", ""), ("B", table.replace("4]", "10]"))]))
    == "seatings[1].seats[0]: Table is outside the room"
  expect seated(each("", shared("")) + seatings([("A", table), ("B", "")]))
    == "seatings[1].seats: needs at least one seat"
  expect seated(shared(piano) + `, "seatings": [{"name": "A"}]`) == "seatings[0].seats: is needed"
}

test "a seating's name is checked like a seat's, and may not repeat" {
  expect seated(seatings([("A", table), ("a", table), ("A", piano)]))
    == "seatings[2].name: is also the name of seatings[0]"
  expect seated(seatings([("A", table), (" ", table)])) == "seatings[1].name: can't be blank"
  expect seated(seatings([(`A\nB`, table)])) == "seatings[0].name: can't have control characters"
}

test "there are 1 to 12 seatings" {
  names = List.filled_by(13, at => "S{at}")
  entries = names.map(name => (name[..], table[..]))
  expect seated(seatings(entries[..12])).ends_with("S11: Table")
  expect seated(shared(piano) + seatings(entries[..each(0, 13)]))
    == "seatings: must have 1 to 12 entries"
  expect seated(shared(piano) + `, "seatings": null`) == "seatings: is null"
}

test "a damaged file is read or refused, without a panic" (position: u16, new_byte: u8?) {
  var source = copy sample.bytes
  at = Int(position) % source.size
  if new_byte is some(byte) { source[at] = byte } else { source.truncate(at) }
  _ = read(source) catch _ {}
}
