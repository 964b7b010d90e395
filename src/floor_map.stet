// Draws the hall from above, in text, with north at the top.
import ./circuit { Circuit }
import ./coverage { verdict }
import ./geometry { Area, Point, meters }
import ./hall { Hall }
import ./readings { Reading }

// The room's longer side spans this many columns. A row is as tall as two columns are wide.
const columns_across = 72

// Cells are in rows from south to north.
data Grid { cell_width: Int, columns: Size, rows: Size } where cell_width >= 1

fn Grid.new(room: Area) -> Grid {
  cell_width = max(room.high.x, room.high.y).ceil_div(columns_across)
  Grid {
    cell_width,
    columns: nearest(room.high.x, cell_width) + 1,
    rows: nearest(room.high.y, 2 * cell_width) + 1,
  }
}

fn nearest(millimeters: Int, cell_size: Int) -> Int { (millimeters + cell_size / 2) / cell_size }

fn Grid.column(self, point: Point) -> Int { nearest(point.x, @cell_width) }

fn Grid.row(self, point: Point) -> Int { nearest(point.y, 2 * @cell_width) }

fn Grid.cell(self, point: Point) -> Int { @row(point) * @columns + @column(point) }

fn Grid.share_a_cell(self, a: Area, b: Area) -> Bool {
  max(@column(a.low), @column(b.low)) <= min(@column(a.high), @column(b.high))
    and max(@row(a.low), @row(b.low)) <= min(@row(a.high), @row(b.high))
}

fn Grid.hides_wire(self, forbidden: [Area], circuit: Circuit) -> Bool {
  circuit.segments().any(segment => forbidden.any(area => @share_a_cell(segment.bounds(), area)))
}

fn Grid.fill(self, edit cells: [u8], area: Area, mark: u8) {
  claim cells.size == (old cells).size
  claim every point: Point {
    if area.has(point) { cells.get(@cell(point)) == mark }
  }

  claim every at, cell in cells { cell == mark or cell == (old cells)[at] }

  for row in @row(area.low)..=@row(area.high) {
    invariant every point: Point {
      if area.has(point) and @row(point) < row { cells.get(@cell(point)) == mark }
    }

    for column in @column(area.low)..=@column(area.high) {
      invariant every point: Point {
        if area.has(point) and (@row(point), @column(point)) < (row, column) {
          cells.get(@cell(point)) == mark
        }
      }

      cells[row * @columns + column] = mark
    }
  }
}

fn Grid.draw_floor(self, hall: Hall, circuit: Circuit) -> List<u8> {
  claim every area in hall.forbidden {
    every point: Point {
      if area.has(point) { result.get(@cell(point)) == '#' }
    }
  }

  var cells = List.filled(@rows * @columns, u8('.'))
  for row in 1..@rows - 1 {
    for column in 1..@columns - 1 { cells[row * @columns + column] = ' ' }
  }

  for segment in circuit.segments() {
    @fill(edit cells, segment.bounds(), if segment.runs_east_west() { '-' } else { '|' })
  }

  for corner in circuit.corners { cells[@cell(corner)] = '+' }

  // A small detour can fall in the same cells, and mustn't seem to go through the area.
  for area in hall.forbidden { @fill(edit cells, area, '#') }
  cells
}

// Where seats share a cell, it shows the worst of them.
fn Grid.draw_seats(self, edit cells: [u8], readings: [Reading]) {
  claim every reading in readings {
    if reading.level < -30 { cells[@cell(reading.seat.ear.over)] == 'W' }
  }

  claim every at, cell in cells {
    cell == (old cells)[at] or any reading in readings { @cell(reading.seat.ear.over) == at }
  }

  for reading in readings {
    edit cell = cells[@cell(reading.seat.ear.over)]
    match verdict(reading.level) {
      :weak => cell = 'W'
      :too_strong => if cell != 'W' { cell = 'S' }
      :good => if cell != 'W' and cell != 'S' { cell = 'o' }
    }
  }
}

fn Grid.draw_cells(self, hall: Hall, circuit: Circuit, readings: [Reading]) -> List<u8> {
  // Rule 15: only a seat's mark can hide any part of a forbidden area.
  claim every area in hall.forbidden {
    every point: Point {
      if area.has(point) {
        result.get(@cell(point)) == '#'
          or any reading in readings { @cell(reading.seat.ear.over) == @cell(point) }
      }
    }
  }

  var cells = @draw_floor(hall, circuit)
  @draw_seats(edit cells, readings)
  cells
}

pub fn draw(hall: Hall, circuit: Circuit, readings: [Reading]) -> Text {
  grid = Grid(hall.room)
  cells = grid.draw_cells(hall, circuit, readings)

  var text = "Map of the {meters(hall.room.high.x)} by {meters(hall.room.high.y)} m room, "
    + "with (0, 0) at the bottom left:\n"
  for row in reverse 0..grid.rows {
    text += "  {cells[row * grid.columns..(row + 1) * grid.columns].utf8_lossy()}\n"
  }

  text += "  W weak   o good   S too strong   -|+ wire   # forbidden   . wall\n"
  if grid.hides_wire(hall.forbidden, circuit) {
    text += "  The wire passes closer to # than the map can show. Follow the listed points.\n"
  }

  text
}
