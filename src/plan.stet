// Compares a hall's layouts, and settles on one.
import parallel
import ./amplifier { Amplifier }
import ./design { Design, assess, choose, is_as_even, is_as_good }
import ./geometry { Point, is_along, is_on }
import ./hall { Hall }
import ./knob { has_click }
import ./network { Network }
import ./search { Layout, Shape, find_layouts }

// How the layouts of one shape fared. Those that the amplifier can't drive are rejected.
pub data Summary { shape: Shape, compared: Size, rejected: Size, best: Design? }

pub data Plan {
  chosen: Design?,
  out_of_reach: Design?,  // the most even design, if it's rejected and beats the chosen one
  turned_down: Design?,   // the best rejected one, turned down, if it then has more good seats
  summaries: List<Summary>,
  is_complete: Bool,  // whether every layout that the routes allow was compared
}

// Whether there's a layout, and the amplifier can be set for each seating.
pub fn Plan.is_usable(self, amplifier: Amplifier) -> Bool {
  chosen = @chosen else return false
  clicks = amplifier.clicks else return true
  chosen.tunings.all(tuning => has_click(clicks, amplifier, tuning.drive))
}

fn assess_all(hall: Hall, layouts: [Layout]) -> List<Design> {
  claim every design in result { layouts.has(design.layout) and design.is_consistent(hall) }
  claim every design in result {
    assess(hall, design.layout) is some(assessed) and identical(assessed, design)
  }

  claim every layout in layouts {
    if assess(hall, layout) is some(design) {
      any kept in result { identical(kept, design) }
    }
  }

  parallel.map(layouts, layout => assess(hall, layout)).filter_map(design => design)
}

fn summarize(hall: Hall, shape: Shape, layouts: [Layout], designs: [Design]) -> Summary {
  claim result.shape == shape and result.compared == layouts.count(layout => layout.shape == shape)
  claim if result.best is some(best) {
    best.is_within(hall.amplifier) and any design in designs { identical(design, best) }
  }

  claim if result.best is some(best) { best.layout.shape == shape }
  claim every design in designs {
    if design.layout.shape == shape and design.is_within(hall.amplifier) {
      result.best is some(best) and is_as_good(best, design)
    }
  }

  compared = layouts.count(layout => layout.shape == shape)
  of_shape = designs.filter(design => design.layout.shape == shape)
  accepted = of_shape.count(design => design.suits(hall.amplifier))
  Summary { shape, compared, rejected: compared - accepted, best: choose(of_shape, hall.amplifier) }
}

fn best_out_of_reach(designs: [Design], chosen: Design?) -> Design? {
  claim if result is some(out_of_reach) {
    (any design in designs { identical(design, out_of_reach) })
      and not (chosen is some(ours) and is_as_even(ours.total, out_of_reach.total))
  }

  claim every design in designs {
    (result else chosen) is some(ideal) and is_as_even(ideal.total, design.total)
  }

  most_even = try designs.min_by(design => design.rank())
  if chosen is some(design) and design.unevenness() <= most_even.unevenness() { return none }
  most_even
}

// Returns the design turned down, if it then has more good seats than the chosen one.
fn turned_down_if_better(hall: Hall, design: Design, chosen_good: Size) -> Design? {
  claim if result is some(turned_down) {
    identical(turned_down, design.turned_down(hall))
      and turned_down.total.good > chosen_good
      and design.total.good > chosen_good
  }

  claim if assess(hall, design.layout) returns some(assessed)
      and identical(assessed, design)
      and design.turned_down(hall) returns turned_down
      and turned_down.total.good > chosen_good {
    result is not none
  }

  // Turning down never adds good seats, so most designs needn't be tried.
  if design.total.good <= chosen_good { return none }
  turned_down = design.turned_down(hall)
  if turned_down.total.good > chosen_good { turned_down } else { none }
}

// A design with more good seats than the chosen one was rejected, so only those are turned down.
fn best_turned_down(hall: Hall, designs: [Design], chosen_good: Size) -> Design? {
  claim if result is some(best) { best.is_within(hall.amplifier) and best.is_consistent(hall) }
  claim if result is some(best) {
    best.total.good > chosen_good and any design in designs {
      design.total.good > chosen_good and best.layout == design.layout
    }
  }

  claim every design in designs {
    if assess(hall, design.layout) returns some(assessed)
        and identical(assessed, design)
        and design.turned_down(hall) returns turned_down
        and turned_down.total.good > chosen_good {
      result is some(best) and is_as_good(best, turned_down)
    }
  }

  turned_down = parallel.map(designs, design => turned_down_if_better(hall, design, chosen_good))
  choose(turned_down.filter_map(design => design), hall.amplifier)
}

spec fn compared_layouts(hall: Hall, max_steps: Size) -> [Layout] {
  find_layouts(Network(hall.routes, hall.forbidden), max_steps).layouts
}

pub fn lay_out(hall: Hall, max_steps: Size) -> Plan {
  claim if result.chosen is some(chosen) {
    every tuning in chosen.tunings {
      tuning.drive.amps <= hall.amplifier.amps and tuning.drive.volts <= hall.amplifier.volts
    }
  }

  claim if result.chosen is some(chosen) {
    chosen.total.weak + chosen.total.good + chosen.total.too_strong
      == hall.seatings.sum(seating => seating.seats.size)
  }

  claim if result.chosen is some(chosen) { chosen.is_consistent(hall) }

  // So it has the best currents that the amplifier allows, and the fewest turns for those, too.
  claim if result.chosen is some(chosen) {
    assess(hall, chosen.layout) is some(assessed) and identical(assessed, chosen)
  }

  // If the amplifier can drive any layout that the search found, we get one that's at least as
  // even. If it's no more even, it takes no more wire.
  claim every layout in compared_layouts(hall, max_steps) {
    if assess(hall, layout) is some(design) and design.is_within(hall.amplifier) {
      result.chosen is some(chosen) and is_as_good(chosen, design)
    }
  }

  claim if result.chosen is some(chosen) { compared_layouts(hall, max_steps).has(chosen.layout) }

  // Those are the layouts that the report counts as compared.
  claim every shape in Shape.all {
    any summary in result.summaries { summary.shape == shape }
  }

  claim every summary in result.summaries {
    summary.compared
      == compared_layouts(hall, max_steps).count(layout => layout.shape == summary.shape)
  }

  // The report shows each shape's best too, and someone might lay that instead.
  claim every summary in result.summaries {
    if summary.best is some(best) { best.is_within(hall.amplifier) and best.is_consistent(hall) }
  }

  claim every summary in result.summaries {
    if summary.best is some(best) {
      assess(hall, best.layout) is some(assessed) and identical(assessed, best)
    }
  }

  // A shape's best has that shape, and no other of that shape that we could drive is better.
  claim every summary in result.summaries {
    if summary.best is some(best) { best.layout.shape == summary.shape }
  }

  claim every summary in result.summaries {
    every layout in compared_layouts(hall, max_steps) {
      if layout.shape == summary.shape
          and assess(hall, layout) is some(design)
          and design.is_within(hall.amplifier) {
        summary.best is some(best) and is_as_good(best, design)
      }
    }
  }

  // If a larger amplifier would give us a more even layout, we hear of it.
  claim every layout in compared_layouts(hall, max_steps) {
    if assess(hall, layout) is some(design) {
      (result.out_of_reach else result.chosen) is some(ideal)
        and is_as_even(ideal.total, design.total)
    }
  }

  // We're only sent for a larger amplifier if ours won't do, and the result would be more even.
  claim if result.out_of_reach is some(out_of_reach) {
    out_of_reach.is_consistent(hall)
      and not out_of_reach.is_within(hall.amplifier)
      and not (result.chosen is some(chosen) and is_as_even(chosen.total, out_of_reach.total))
  }

  // And then we're told what the full currents need.
  claim if result.out_of_reach is some(out_of_reach) {
    every tuning in out_of_reach.tunings { tuning.reduction == 0 }
  }

  // What we're told that our amplifier could drive, turned down, fits both ratings in every
  // seating.
  claim if result.turned_down is some(turned_down) {
    turned_down.is_consistent(hall) and every tuning in turned_down.tunings {
      tuning.drive.amps <= hall.amplifier.amps and tuning.drive.volts <= hall.amplifier.volts
    }
  }

  // It's a layout that was compared and rejected, and it serves more seats than we'd get otherwise.
  claim if result.turned_down is some(turned_down) {
    compared_layouts(hall, max_steps).has(turned_down.layout)
      and assess(hall, turned_down.layout) is some(at_full)
      and not at_full.is_within(hall.amplifier)
      and turned_down.total.good > (result.chosen?.total.good else 0)
  }

  // If turning a layout down would serve more seats, we hear of one that's at least as good.
  claim every layout in compared_layouts(hall, max_steps) {
    if assess(hall, layout) is some(design)
        and design.turned_down(hall) returns turned_down
        and turned_down.total.good > (result.chosen?.total.good else 0) {
      result.turned_down is some(best) and is_as_good(best, turned_down)
    }
  }

  // These two rest on the check below, and not on a proof of the search.
  claim if result.chosen is some(chosen) {
    every segment in chosen.layout.circuit.segments() { is_along(segment, hall.routes) }
  }

  claim if result.chosen is some(chosen) {
    every segment in chosen.layout.circuit.segments() {
      every area in hall.forbidden {
        every point: Point { not (is_on(point, segment) and area.has(point)) }
      }
    }
  }

  found = find_layouts(Network(hall.routes, hall.forbidden), max_steps)
  designs = assess_all(hall, found.layouts)
  chosen = choose(designs, hall.amplifier)
  if chosen is some(design) and not hall.permits(design.layout.circuit) {
    panic("the search keeps to the routes, and avoids the forbidden areas")
  }

  Plan {
    chosen,
    out_of_reach: best_out_of_reach(designs, chosen),
    turned_down: best_turned_down(hall, designs, chosen?.total.good else 0),
    summaries: Shape.all.map(shape => summarize(hall, shape, found.layouts, designs)),
    is_complete: found.is_complete,
  }
}
