import ./geometry { Millimeters }
import ./halls { hall_with, seat }
import ./shapes { area, rectangle }

fn map_rows(room: Area, readings: [Reading]) -> List<Text> {
  text = draw(Hall { ..hall_with([]), room }, rectangle(room.high.x, room.high.y), readings)
  lines = text.lines()
  lines[1..lines.size - 1].map(line => "{line}")
}

test "seats that share a cell show the worst of them, in any order" (levels: List<i8>) {
  readings = levels.map(level => Reading { seat: seat(5000, 5000), level })
  marks = map_rows(area(0, 0, 20_000, 10_000), readings).join("")
  is_weak = levels.any(level => level < -30)
  expect marks.contains("W") == is_weak
  expect marks.contains("S") == (not is_weak and levels.any(level => level > 30))
  expect marks.contains("o") == (not levels.is_empty() and levels.all(level => -30 <= level <= 30))
}

test "any room fits a terminal, with its north-east corner at the top right" (
  width: Millimeters,
  length: Millimeters,
) {
  room = area(0, 0, max(width, 1), max(length, 1))
  rows = map_rows(room, [Reading { seat: seat(room.high.x, room.high.y), level: -100 }])
  expect rows.size <= 37 and rows.all(row => row.size <= 75)
  expect rows[0].ends_with("W")
}
