// Compares a hall's layouts, and settles on one.
import parallel
import ./amplifier { Amplifier }
import ./design { Design, assess }
import ./hall { Hall }
import ./knob { has_click }
import ./network { Network }
import ./plan_rules as rules
import ./ranking { choose, is_as_even, is_as_good, rank, unevenness }
import ./search { Layout, Shape, find_layouts }

// How the layouts of one shape fared. Those that the amplifier can't drive are rejected.
pub data Summary { shape: Shape, compared: Size, rejected: Size, best: Design? }

pub data Plan {
  chosen: Design?,
  out_of_reach: Design?,  // the most even design, if it's rejected and beats the chosen one
  turned_down: Design?,   // the best rejected one, turned down, if it then has more good seats
  summaries: List<Summary>,
  is_complete: Bool,  // whether every layout that the routes allow was compared
}

// Whether there's a layout, and the amplifier can be set for each seating.
pub fn Plan.is_usable(self, amplifier: Amplifier) -> Bool {
  chosen = @chosen else return false
  clicks = amplifier.clicks else return true
  chosen.tunings.all(tuning => has_click(clicks, amplifier, tuning.drive))
}

fn assess_all(hall: Hall, layouts: [Layout]) -> List<Design> {
  claim every design in result { layouts.has(design.layout) and design.is_consistent(hall) }
  claim every design in result { design.is_assessed(hall) }
  claim every layout in layouts {
    if assess(hall, layout) is some(design) {
      any kept in result { identical(kept, design) }
    }
  }

  parallel.map(layouts, layout => assess(hall, layout)).filter_map(design => design)
}

fn summarize(hall: Hall, shape: Shape, layouts: [Layout], designs: [Design]) -> Summary {
  claim result.shape == shape and result.compared == layouts.count(layout => layout.shape == shape)
  claim if result.best is some(best) {
    best.is_within(hall.amplifier) and any design in designs { identical(design, best) }
  }

  claim if result.best is some(best) { best.layout.shape == shape }
  claim every design in designs {
    if design.layout.shape == shape and design.is_within(hall.amplifier) {
      result.best is some(best) and is_as_good(best, design)
    }
  }

  compared = layouts.count(layout => layout.shape == shape)
  of_shape = designs.filter(design => design.layout.shape == shape)
  accepted = of_shape.count(design => design.suits(hall.amplifier))
  Summary { shape, compared, rejected: compared - accepted, best: choose(of_shape, hall.amplifier) }
}

fn best_out_of_reach(designs: [Design], chosen: Design?) -> Design? {
  claim if result is some(out_of_reach) {
    (any design in designs { identical(design, out_of_reach) })
      and not (chosen is some(ours) and is_as_even(ours.total, out_of_reach.total))
  }

  claim every design in designs {
    (result else chosen) is some(ideal) and is_as_even(ideal.total, design.total)
  }

  most_even = try designs.min_by(design => rank(design))
  if chosen is some(design) and unevenness(design) <= unevenness(most_even) { return none }
  most_even
}

// Returns the design turned down, if it then has more good seats than the chosen one.
fn turned_down_if_better(hall: Hall, design: Design, chosen_good: Size) -> Design? {
  claim if result is some(turned_down) {
    identical(turned_down, design.turned_down(hall))
      and turned_down.total.good > chosen_good
      and design.total.good > chosen_good
  }

  claim if design.is_assessed(hall)
      and design.turned_down(hall) returns turned_down
      and turned_down.total.good > chosen_good {
    result is not none
  }

  // Turning down never adds good seats, so most designs needn't be tried.
  if design.total.good <= chosen_good { return none }
  turned_down = design.turned_down(hall)
  if turned_down.total.good > chosen_good { turned_down } else { none }
}

// A design with more good seats than the chosen one was rejected, so only those are turned down.
fn best_turned_down(hall: Hall, designs: [Design], chosen_good: Size) -> Design? {
  claim if result is some(best) { best.is_within(hall.amplifier) and best.is_consistent(hall) }
  claim if result is some(best) {
    best.total.good > chosen_good and any design in designs {
      design.total.good > chosen_good and best.layout == design.layout
    }
  }

  claim every design in designs {
    if design.is_assessed(hall)
        and design.turned_down(hall) returns turned_down
        and turned_down.total.good > chosen_good {
      result is some(best) and is_as_good(best, turned_down)
    }
  }

  turned_down = parallel.map(designs, design => turned_down_if_better(hall, design, chosen_good))
  choose(turned_down.filter_map(design => design), hall.amplifier)
}

spec fn compared_layouts(hall: Hall, max_steps: Size) -> [Layout] {
  find_layouts(Network(hall.routes, hall.forbidden), max_steps).layouts
}

pub fn lay_out(hall: Hall, max_steps: Size) -> Plan {
  spec compared = compared_layouts(hall, max_steps)

  // The chosen layout. plan_rules.stet says what each of these means.
  claim rules.chosen_is_sound(result, hall, compared)
  claim rules.chosen_is_permitted(result, hall)
  claim rules.chosen_is_best(result, hall, compared)

  // The table of shapes.
  claim rules.summaries_count_each_shape(result, compared)
  claim rules.summaries_are_sound(result, hall)
  claim rules.summaries_are_best(result, hall, compared)

  // Advice on a larger amplifier.
  claim rules.out_of_reach_is_sound(result, hall)
  claim rules.out_of_reach_is_best(result, hall, compared)

  // Advice on a layout that's turned down.
  claim rules.turned_down_is_sound(result, hall, compared)
  claim rules.turned_down_is_best(result, hall, compared)

  found = find_layouts(Network(hall.routes, hall.forbidden), max_steps)
  designs = assess_all(hall, found.layouts)
  chosen = choose(designs, hall.amplifier)
  if chosen is some(design) and not hall.permits(design.layout.circuit) {
    panic("the search keeps to the routes, and avoids the forbidden areas")
  }

  Plan {
    chosen,
    out_of_reach: best_out_of_reach(designs, chosen),
    turned_down: best_turned_down(hall, designs, chosen?.total.good else 0),
    summaries: Shape.all.map(shape => summarize(hall, shape, found.layouts, designs)),
    is_complete: found.is_complete,
  }
}
