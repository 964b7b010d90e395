// Puts a plan into words.
import unicode
import ./amplifier { Amplifier }
import ./briefing { Briefing, Knob, brief }
import ./coverage { Coverage, Spread, largest_useful_level, verdict }
import ./currents { printed_amps }
import ./design { Design }
import ./figures { need_text, volts_text }
import ./floor_map
import ./geometry { Point, meters }
import ./hall { Hall, Seat }
import ./impedance { test_hertz }
import ./plan { Plan, Summary }
import ./readings { Reading, troubled, unrounded_levels }
import ./warning { Warning }

const points_per_line = 5

fn place(point: Point) -> Text { "({meters(point.x)}, {meters(point.y)})" }

// Rounds up, so that the wire isn't cut short.
fn length_text(millimeters: Int) -> Text {
  "{(F64(millimeters.ceil_div(100)) / 10.0).to_fixed(1)} m"
}

fn decibels(tenths: Int) -> Text { "{(F64(tenths) / 10.0).to_fixed(1)} dB" }

fn spread_text(spread: Spread) -> Text {
  if spread > largest_useful_level { "over 60 dB" } else { decibels(spread) }
}

fn level_text(level: Int) -> Text {
  if level < -largest_useful_level { return "no signal" }
  if level > 0 { "+{decibels(level)}" } else { decibels(level) }
}

fn verdict_text(level: Int) -> Text { verdict(level).name.replace("_", " ") }

fn columns(rows: [List<Text>]) -> Text {
  unicode.format_table(rows, []).lines().map(line => "  {line}\n").join("")
}

fn counts_text(coverage: Coverage) -> Text {
  "{coverage.weak} weak, {coverage.good} good, {coverage.too_strong} too strong"
}

fn knob_text(knob: Knob) -> Text {
  click = knob.click else return "none: even the lowest click needs too much voltage"
  "click {click} of {knob.clicks}"
}

fn drive_rows(amplifier: Amplifier, briefing: Briefing) -> List<List<Text>> {
  // There's a Knob line just if the briefing has a knob, and it's for that one.
  claim if briefing.knob is none { knob_text never called } else { knob_text called }
  claim before knob_text(knob) { briefing.knob == knob }

  tuning = briefing.tuning
  current = "{briefing.amps} A (the amplifier has {amplifier.amps} A)"
  var rows: List<List<Text>> = [["Current", current]]
  if tuning.reduction > 0 {
    rows.push(["Reduced", "by {decibels(tuning.reduction)} to suit the amplifier"])
  }

  if briefing.knob is some(knob) { rows.push(["Knob", knob_text(knob)]) }
  if briefing.warning is some(warning) {
    rows.push(["Warning", "at that click: {counts_text(warning.coverage)}"])
  }

  volts = volts_text(tuning.drive, amplifier)
  rows + [["Voltage", "{volts} V at {test_hertz} Hz (it has {amplifier.volts} V)"]]
}

fn coverage_rows(coverage: Coverage) -> List<List<Text>> {
  [
    ["Seats", counts_text(coverage)],
    ["Spread", "{spread_text(coverage.spread)} from the weakest seat to the strongest"],
  ]
}

fn wire_row(hall: Hall, design: Design) -> List<Text> {
  var wire = "{length_text(design.wire_length)} of {hall.wire.cross_section} mm2 copper"
  if hall.wire.lead > 0 {
    wire += ", including both wires of the {meters(hall.wire.lead)} m lead"
  }

  ["Wire", wire]
}

// The shape and the turns, and then the other rows.
fn headline(design: Design, rows: [List<Text>]) -> Text {
  turns: List<List<Text>> = [["Turns", "{design.turns}"]]
  "Most even layout: {design.layout.shape.title}\n" + columns(turns + rows)
}

fn directions(design: Design) -> Text {
  corners = design.layout.circuit.corners
  stops = (corners + [corners[0]]).map(corner => place(corner))
  lines = stops.chunks(points_per_line).map(line => line.join(" -> ")).join(" ->\n  ")
  "Lay each turn through these points, in meters east and north:\n  {lines}\n"
}

fn seat_list(title: Str, readings: [Reading]) -> Text {
  "{title}, against the standard 400 mA/m:\n" + columns(readings.map(reading => [
    reading.seat.name,
    place(reading.seat.ear.over),
    level_text(reading.level),
    verdict_text(reading.level),
  ]))
}

fn summary_row(hall: Hall, summary: Summary) -> List<Text> {
  counts: List<Text> = [summary.shape.title, "{summary.compared}", "{summary.rejected}"]
  best = summary.best else return counts
  currents = printed_amps(hall, best)
  voltages = best.tunings.map(tuning => volts_text(tuning.drive, hall.amplifier))
  shown = if hall.has_one_current { 1 } else { currents.size }
  counts + [
    "{best.total.good}",
    spread_text(best.total.spread),
    "{best.turns}",
    "{currents[..shown].join(" / ")} A",
    "{voltages[..shown].join(" / ")} V",
    length_text(best.wire_length),
  ]
}

fn comparison(hall: Hall, plan: Plan) -> Text {
  var rows: List<List<Text>> = [
    ["Shape", "Compared", "Rejected", "Good", "Spread", "Turns", "Current", "Voltage", "Wire"],
  ]
  for summary in plan.summaries { rows.push(summary_row(hall, summary)) }
  "The best of each shape that the amplifier can drive:\n" + columns(rows)
}

// A row for each seat that isn't good once the design is turned down.
fn given_up_rows(hall: Hall, design: Design) -> List<List<Text>> {
  var rows = List<List<Text>>()
  for at, seating in hall.seatings {
    for index, level in unrounded_levels(design, seating.seats, design.tunings[at].gain) {
      if verdict(level) == :good { continue }

      seat = seating.seats[index]
      var row: List<Text> = [seat.name, place(seat.ear.over), verdict_text(level)]
      if seating.name is some(name) { row.insert(0, name) }
      rows.push(row)
    }
  }

  rows
}

fn turned_down_text(hall: Hall, design: Design) -> Text {
  "Turned down, this amplifier could drive a {design.layout.shape.title} with "
    + "{design.total.good.with_noun("good seat", "good seats")}, giving up:\n"
    + columns(given_up_rows(hall, design))
}

fn out_of_reach_text(design: Design) -> Text {
  (drive, total) = (design.largest_drive(), design.total)
  "A larger amplifier could drive a {design.layout.shape.title} with "
    + "{total.good.with_noun("good seat", "good seats")}\n"
    + "and a spread of {spread_text(total.spread)}. With {drive.turns.with_noun("turn", "turns")}, "
    + "it needs {need_text(drive.amps)} A and {need_text(drive.volts)} V.\n"
}

fn map_and_lists(
  hall: Hall,
  design: Design,
  briefing: Briefing,
  lists_all_seats: Bool,
) -> List<Text> {
  // Rule 4: a weak seat always brings a list, which is made from readings that include every weak
  // one.
  claim if any reading in briefing.readings { reading.level < -30 } {
    any seat_list(_, listed) returned _ {
      every reading in briefing.readings {
        if reading.level < -30 { listed.has(reading) }
      }
    }
  }

  // Rule 13: a seat that the briefing calls weak is listed as weak, in one list or the other.
  claim every seat: Seat {
    if briefing.calls_weak(seat) {
      any seat_list(_, listed) returned _ {
        any row in listed { row.seat == seat and row.level < -30 }
      }
    }
  }

  readings = briefing.readings
  var sections: List<Text> = [floor_map.draw(hall, design.layout.circuit, readings)]
  if lists_all_seats {
    sections.push(seat_list("All seats", readings))
  } else if readings.any(reading => verdict(reading.level) != :good) {
    sections.push(seat_list("Seats that aren't good", troubled(readings)))
  }

  if briefing.warning is some(Warning { click, changed, .. }) {
    weakest_first = changed.sorted_by(reading => reading.level)
    sections.push(seat_list("Seats that change at click {click}", weakest_first))
  }

  sections
}

// For a file without `seatings`. The figures of its one seating go in the headline.
fn plain_opening(hall: Hall, design: Design, briefing: Briefing) -> List<Text> {
  rows = drive_rows(hall.amplifier, briefing)
    + [wire_row(hall, design)]
    + coverage_rows(briefing.tuning.coverage)
  [headline(design, rows), directions(design)]
}

// For a file with `seatings`, each of which then has a block for its figures.
fn shared_opening(hall: Hall, design: Design) -> List<Text> {
  rows: List<List<Text>> = [wire_row(hall, design), ["Seats", "{counts_text(design.total)} in all"]]
  [headline(design, rows), directions(design)]
}

fn seating_block(name: Str, amplifier: Amplifier, briefing: Briefing) -> Text {
  rows = drive_rows(amplifier, briefing) + coverage_rows(briefing.tuning.coverage)
  "Seating: {name}\n" + columns(rows)
}

fn design_sections(hall: Hall, design: Design, lists_all_seats: Bool) -> List<Text> {
  // No seating is left out, and each is described for this hall and design.
  claim every position in 0..hall.seatings.size {
    any brief(_, _, given, _) returned made {
      given == position
        and any map_and_lists(_, _, listed, _) returned _ { identical(listed, made) }
    }
  }

  claim before brief(briefed_hall, briefed, _, _) {
    identical(briefed_hall, hall) and identical(briefed, design)
  }

  claim before map_and_lists(drawn_hall, drawn, listed, _) {
    identical(drawn_hall, hall)
      and identical(drawn, design)
      and last brief returned made
      and identical(made, listed)
  }

  // The figures above a seating's map are from the same briefing.
  claim before drive_rows(amplifier, described) {
    identical(amplifier, hall.amplifier) and last brief returned made and identical(made, described)
  }

  currents = printed_amps(hall, design)
  var sections = List<Text>()
  for at, seating in hall.seatings {
    // There can be millions of readings, so only one seating's are held at a time.
    briefing = brief(hall, design, at, currents[at])
    if seating.name is some(name) {
      if at == 0 { sections += shared_opening(hall, design) }
      sections.push(seating_block(name, hall.amplifier, briefing))
    } else {
      sections += plain_opening(hall, design, briefing)
    }

    sections += map_and_lists(hall, design, briefing, lists_all_seats)
  }

  sections
}

pub fn write(hall: Hall, plan: Plan, lists_all_seats: Bool) -> Text {
  // The directions, the map and the seats are given for the chosen design, and no other.
  claim before design_sections(_, described, _) {
    plan.chosen is some(chosen) and identical(described, chosen)
  }

  claim if plan.chosen is not none { design_sections called }

  // Likewise for what our amplifier could drive, turned down.
  claim before turned_down_text(_, described) {
    plan.turned_down is some(turned_down) and identical(described, turned_down)
  }

  claim if plan.turned_down is not none { turned_down_text called }

  has_layouts = plan.summaries.any(summary => summary.compared > 0)
  var sections: List<Text> = if plan.chosen is some(design) {
    design_sections(hall, design, lists_all_seats)
  } else if has_layouts {
    ["No layout: the amplifier can't drive any of those that were compared.\n"]
  } else {
    ["No layout: the routes make no closed circuit that avoids the forbidden areas.\n"]
  }

  if has_layouts { sections.push(comparison(hall, plan)) }
  if plan.turned_down is some(design) { sections.push(turned_down_text(hall, design)) }
  if plan.out_of_reach is some(design) { sections.push(out_of_reach_text(design)) }
  if not plan.is_complete {
    sections.push(
      "With so many routes, only the outermost layouts and those with the fewest bends\n"
        + "were compared. To look further, list fewer routes or raise --effort.\n"
    )
  }

  sections.join("\n")
}
