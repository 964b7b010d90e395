import random
import ./geometry { Millimeters }
import ./halls { hall_with, seat }
import ./shapes { area, figure_eight, rectangle }

fn map_rows(room: Area, readings: [Reading]) -> List<Text> {
  text = draw(Hall { ..hall_with([]), room }, rectangle(room.high.x, room.high.y), readings)
  lines = text.lines()
  lines[1..lines.size - 1].map(line => "{line}")
}

test "seats that share a cell show the worst of them, in any order" (levels: List<i8>) {
  readings = levels.map(level => Reading { seat: seat(5000, 5000), level })
  marks = map_rows(area(0, 0, 20_000, 10_000), readings).join("")
  is_weak = levels.any(level => level < -30)
  expect marks.contains("W") == is_weak
  expect marks.contains("S") == (not is_weak and levels.any(level => level > 30))
  expect marks.contains("o") == (not levels.is_empty() and levels.all(level => -30 <= level <= 30))
}

test "any room fits a terminal, with its north-east corner at the top right" (
  width: Millimeters,
  length: Millimeters,
) {
  room = area(0, 0, max(width, 1), max(length, 1))
  rows = map_rows(room, [Reading { seat: seat(room.high.x, room.high.y), level: -100 }])
  expect rows.size <= 37 and rows.all(row => row.size <= 75)
  expect rows[0].ends_with("W")
}

// The marks of a 20 by 10 m room with a figure-eight in it, and the lines under the map's key.
fn marks_and_notes(forbidden: [Area], readings: [Reading]) -> (Text, List<Text>) {
  text = draw(Hall { ..hall_with([]), forbidden }, figure_eight(20_000, 10_000), readings)
  lines = text.lines()
  key = lines.find_where(line => line.contains("# forbidden")) else panic("a map has a key")
  (lines[1..key].join(""), lines[key + 1..].map(line => "{line}"))
}

// Whether the map's cells have a point of this area, which is found by putting seats all over it.
fn cells_of(patch: Area) -> List<Bool> {
  var readings = List<Reading>()
  for x in patch.low.x..patch.high.x + 100 by 100 {
    for y in patch.low.y..patch.high.y + 100 by 100 {
      readings.push(Reading { seat: seat(min(x, patch.high.x), min(y, patch.high.y)), level: -100 })
    }
  }

  marks_and_notes([], readings).0.bytes.map(mark => mark == 'W')
}

test "only a seat hides a forbidden area, and we're told if the wire shares its cell" (seed: u64) {
  var rng = random.new(seed)
  forbidden = List.filled_by(rng.below(3), _ => {
    (x, y) = (rng.below(19_001), rng.below(9001))
    area(x, y, x + rng.below(1001), y + rng.below(1001))
  })

  readings = forbidden
    .filter(_ => rng.below(2) == 0)
    .map(patch => Reading { seat: seat(patch.low.x, patch.high.y), level: rng.below(200) - 100 })

  covered = forbidden.map(patch => cells_of(patch))
  (bare, seated) = (marks_and_notes([], []).0, marks_and_notes([], readings).0)
  (marks, notes) = marks_and_notes(forbidden, readings)
  var is_shared = false
  for at, mark in marks.bytes {
    is_forbidden = covered.any(cells => cells[at])
    expect mark == if is_forbidden and not "WoS".has(seated[at]) { '#' } else { seated[at] }
    if is_forbidden and "-|+".has(bare[at]) { is_shared = true }
  }

  note = "  The wire passes closer to # than the map can show. Follow the listed points."
  expect notes == if is_shared { [note] } else { [] }
}
