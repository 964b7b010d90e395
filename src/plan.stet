// Compares a hall's layouts, and settles on one.
import parallel
import ./design { Design, assess, choose }
import ./geometry { Point, is_on }
import ./hall { Hall }
import ./network { Network }
import ./search { Layout, Shape, find_layouts }

// How the layouts of one shape fared. Those that the amplifier can't drive are rejected.
pub data Summary { shape: Shape, compared: Size, rejected: Size, best: Design? }

pub data Plan {
  chosen: Design?,
  out_of_reach: Design?,  // the most even design, if it's rejected and beats the chosen one
  summaries: List<Summary>,
  is_complete: Bool,  // whether every layout that the routes allow was compared
}

fn summarize(hall: Hall, shape: Shape, layouts: [Layout], designs: [Design]) -> Summary {
  compared = layouts.count(layout => layout.shape == shape)
  of_shape = designs.filter(design => design.layout.shape == shape)
  accepted = of_shape.count(design => hall.amplifier.can_supply(design.drive))
  Summary { shape, compared, rejected: compared - accepted, best: choose(of_shape, hall.amplifier) }
}

fn out_of_reach(designs: [Design], chosen: Design?) -> Design? {
  most_even = try designs.min_by(design => design.rank())
  if chosen is some(design) and design.unevenness() <= most_even.unevenness() { return none }
  most_even
}

pub fn lay_out(hall: Hall, max_steps: Size) -> Plan {
  claim if result.chosen is some(chosen) {
    chosen.drive.amps <= hall.amplifier.amps and chosen.drive.volts <= hall.amplifier.volts
  }

  claim if result.chosen is some(chosen) {
    chosen.coverage.weak + chosen.coverage.good + chosen.coverage.too_strong == hall.seats.size
  }

  claim if result.chosen is some(chosen) { chosen.is_consistent(hall) }

  // This one rests on the check below, and not on a proof of the search.
  claim if result.chosen is some(chosen) {
    every segment in chosen.layout.circuit.segments() {
      every area in hall.forbidden {
        every point: Point { not (is_on(point, segment) and area.has(point)) }
      }
    }
  }

  found = find_layouts(Network(hall.routes, hall.forbidden), max_steps)
  designs = parallel.map(found.layouts, layout => assess(hall, layout)).filter_map(design => design)
  chosen = choose(designs, hall.amplifier)
  if chosen is some(design)
      and not design.layout.circuit.segments().all(segment => segment.avoids(hall.forbidden)) {
    panic("the search only follows links that avoid the forbidden areas")
  }

  Plan {
    chosen,
    out_of_reach: out_of_reach(designs, chosen),
    summaries: Shape.all.map(shape => summarize(hall, shape, found.layouts, designs)),
    is_complete: found.is_complete,
  }
}
