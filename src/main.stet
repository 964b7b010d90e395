// hearing-loop [FILE]
import cli
import io
import system
import ./hall_file
import ./knob { has_click }
import ./plan
import ./report

// Enough to compare every layout of five routes each way.
const steps_per_effort = 10_000_000

type Effort = Int where 1 <= it <= 20

// Lays out a hearing loop for the hall that a JSON file, or standard input, describes.
data Options {
  file: cli.File?,
  all_seats: Bool,     // list the level at every seat
  one_current: Bool,   // give every seating the same current
  effort: Effort = 1,  // search N times as far, if there are too many layouts to compare
}

Options is cli.Cli { file as "FILE" }

fn report_error(exit_code: u8, message: Str) -> u8 {
  io.report(exit_code, "hearing-loop: {system.unquoted_line(message)}")
}

fn main() -> u8 {
  // A report is only written for the hall that was read, and the plan that was made for it.
  claim before report.write(reported_hall, reported_plan, _) {
    (any hall_file.read(_, _) returned read_hall { identical(read_hall, reported_hall) })
      and any plan.lay_out(planned_hall, _) returned made {
        identical(planned_hall, reported_hall) and identical(made, reported_plan)
      }
  }

  // Once there's a report, success means that it has a layout, and that no Knob line says "none".
  claim every plan.lay_out(planned_hall, _) returned made {
    result != 0
      or (made.chosen is some(chosen) and every tuning in chosen.tunings {
        if planned_hall.amplifier.clicks is some(clicks) {
          has_click(clicks, planned_hall.amplifier, tuning.drive)
        }
      })
  }

  options = cli.read<Options>("hearing-loop") catch e { return cli.report(e) }
  source = io.reader_or_stdin(options.file?.path()).read_all() catch e {
    return report_error(2, "{e}")
  }

  hall = hall_file.read(source, options.one_current) catch mistake {
    return report_error(2, mistake.message())
  }

  outcome = plan.lay_out(hall, options.effort * steps_per_effort)
  io.with_stdout(print => print(report.write(hall, outcome, options.all_seats))) catch e {
    return report_error(3, "the output is incomplete: {e.text()}")
  }

  if outcome.is_usable(hall.amplifier) { 0 } else { 1 }
}
