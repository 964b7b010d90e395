// What `lay_out` claims of its plan. Each part of the plan is *sound* if what it says is true, and
// *best* if no layout that was compared would do better. The numbered rules are those in NOTES.md.
import ./design { assess }
import ./geometry { Point, is_along, is_on }
import ./hall { Hall }
import ./plan { Plan }
import ./ranking { is_as_even, is_as_good }
import ./search { Layout, Shape }

// Rules 1, 3 and 4: the chosen layout is one of those compared, has one number of turns, fits both
// ratings, and counts every seat. Since it's assessed, `tune`'s claims for rules 7 to 9 hold of it.
pub spec fn chosen_is_sound(plan: Plan, hall: Hall, compared: [Layout]) -> Bool {
  if plan.chosen is some(chosen) {
    compared.has(chosen.layout)
      and chosen.is_assessed(hall)
      and chosen.is_consistent(hall)
      and chosen.is_within(hall.amplifier)
      and chosen.total.weak + chosen.total.good + chosen.total.too_strong
        == hall.seatings.sum(seating => seating.seats.size)
  }
}

// Rule 2: its wire is on the routes, and touches no forbidden area. This rests on a check in
// `lay_out`, and not on a proof of the search.
pub spec fn chosen_is_permitted(plan: Plan, hall: Hall) -> Bool {
  if plan.chosen is some(chosen) {
    every segment in chosen.layout.circuit.segments() {
      is_along(segment, hall.routes) and every area in hall.forbidden {
        every point: Point { not (is_on(point, segment) and area.has(point)) }
      }
    }
  }
}

// Rule 5: if the amplifier can drive any layout that was compared, we get one that's at least as
// even. If it's no more even, it takes no more wire.
pub spec fn chosen_is_best(plan: Plan, hall: Hall, compared: [Layout]) -> Bool {
  every layout in compared {
    if assess(hall, layout) is some(design) and design.is_within(hall.amplifier) {
      plan.chosen is some(chosen) and is_as_good(chosen, design)
    }
  }
}

// Every shape has a summary, which counts the layouts of that shape that were compared.
pub spec fn summaries_count_each_shape(plan: Plan, compared: [Layout]) -> Bool {
  (every shape in Shape.all {
    any summary in plan.summaries { summary.shape == shape }
  })
    and every summary in plan.summaries {
      summary.compared == compared.count(layout => layout.shape == summary.shape)
    }
}

// Rule 3 holds for each shape's best too, since someone might lay that instead.
pub spec fn summaries_are_sound(plan: Plan, hall: Hall) -> Bool {
  every summary in plan.summaries {
    if summary.best is some(best) {
      best.layout.shape == summary.shape
        and best.is_assessed(hall)
        and best.is_consistent(hall)
        and best.is_within(hall.amplifier)
    }
  }
}

// No layout that we could drive is better than the best of its shape.
pub spec fn summaries_are_best(plan: Plan, hall: Hall, compared: [Layout]) -> Bool {
  every summary in plan.summaries {
    every layout in compared {
      if layout.shape == summary.shape
          and assess(hall, layout) is some(design)
          and design.is_within(hall.amplifier) {
        summary.best is some(best) and is_as_good(best, design)
      }
    }
  }
}

// We're only sent for a larger amplifier if ours won't do, and the result would be more even. And
// then we're told what the full currents need.
pub spec fn out_of_reach_is_sound(plan: Plan, hall: Hall) -> Bool {
  if plan.out_of_reach is some(out_of_reach) {
    out_of_reach.is_consistent(hall)
      and not out_of_reach.is_within(hall.amplifier)
      and not (plan.chosen is some(chosen) and is_as_even(chosen.total, out_of_reach.total))
      and every tuning in out_of_reach.tunings { tuning.reduction == 0 }
  }
}

// If a larger amplifier would give us a more even layout, we hear of it.
pub spec fn out_of_reach_is_best(plan: Plan, hall: Hall, compared: [Layout]) -> Bool {
  every layout in compared {
    if assess(hall, layout) is some(design) {
      (plan.out_of_reach else plan.chosen) is some(ideal) and is_as_even(ideal.total, design.total)
    }
  }
}

// Rule 14: a layout that's turned down fits both ratings in every seating. It was compared and
// rejected, and it serves more seats than we'd get otherwise.
pub spec fn turned_down_is_sound(plan: Plan, hall: Hall, compared: [Layout]) -> Bool {
  if plan.turned_down is some(turned_down) {
    turned_down.is_consistent(hall)
      and turned_down.is_within(hall.amplifier)
      and compared.has(turned_down.layout)
      and assess(hall, turned_down.layout) is some(at_full)
      and not at_full.is_within(hall.amplifier)
      and turned_down.total.good > (plan.chosen?.total.good else 0)
  }
}

// If turning a layout down would serve more seats, we hear of one that's at least as good.
pub spec fn turned_down_is_best(plan: Plan, hall: Hall, compared: [Layout]) -> Bool {
  every layout in compared {
    if assess(hall, layout) is some(design)
        and design.turned_down(hall) returns turned_down
        and turned_down.total.good > (plan.chosen?.total.good else 0) {
      plan.turned_down is some(best) and is_as_good(best, turned_down)
    }
  }
}
