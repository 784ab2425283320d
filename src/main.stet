// anneal THICKNESS GLASS --segments N [--firing FILE] [--reads-high N | --reads-low N]
//
// Reads the command line, the glass file and any firing file, and prints a schedule or the reasons
// that there's none.
import cli
import io
import system
import ./controller { Controller, SegmentCount, TemperatureStep }
import ./corrections { Difference }
import ./firing { Firing }
import ./glass
import ./piece { Piece }
import ./reading { FileError }
import ./refusals
import ./report
import ./schedule
import ./units { Hold, Rate, Scale, Thickness }

const exit_refused: u8 = 1
const exit_bad_input: u8 = 2
const exit_output_lost: u8 = 3

// Prints a kiln schedule that anneals a piece of glass without ever cooling it too fast.
// The options describe the kiln's controller, in the same degrees as the glass file.
// If it shows 492 when the kiln is really at 482, give --reads-high 10.
// If it shows 472, give --reads-low 10. Keep the real temperatures in your files.
// Give the difference, not the reading. It can't be more than 50°C or 90°F.
data Options {
  thickness: Thickness,  // the piece's thickness, such as 19mm or 0.75in
  glass: cli.File,  // the file of the glass's properties
  firing: cli.File?,  // a file of heating stages, to plan the whole firing from a cold kiln
  segments: SegmentCount,  // how many segments are free, counting the hold and any heating
  temperature_step: TemperatureStep = 1,  // targets are multiples of this
  rate_step: Rate = 1,  // rates are multiples of this, in degrees an hour
  slowest_rate: Rate?,  // the slowest rate, if it's more than one step
  fastest_rate: Rate = 9999,  // the fastest rate that can be entered
  hold_step: Hold = Hold { minutes: 1 },  // holds are multiples of this
  longest_hold: Hold = Hold { minutes: 99 * 60 + 59 },  // the longest hold in one segment
  reads_high: Difference?,  // it shows this many degrees too many, so raise every target
  reads_low: Difference?,  // it shows this many degrees too few, so lower every target
}
  where (slowest_rate else rate_step).units % rate_step.units == 0,
    "--slowest-rate has to be a multiple of --rate-step",
    (slowest_rate else rate_step) <= fastest_rate, "--fastest-rate is below the slowest rate",
    reads_high is none or reads_low is none, "--reads-high and --reads-low can't be given together"

Options is cli.Cli {
  thickness as "THICKNESS",
  glass as "GLASS",
  firing as "--firing FILE",
  hold_step as "--hold-step TIME",
  longest_hold as "--longest-hold TIME"
}

spec fn Options.describes(self, kiln: Controller) -> Bool {
  kiln.segments == @segments
    and kiln.temperature_step == @temperature_step
    and kiln.rate_step == @rate_step
    and kiln.slowest_rate == (@slowest_rate else @rate_step)
    and kiln.fastest_rate == @fastest_rate
    and kiln.hold_step == @hold_step
    and kiln.longest_hold == @longest_hold
    and corrections.is_given_by(kiln.correction, @reads_high, @reads_low)
}

fn Options.kiln(self, scale: Scale) -> Controller {
  claim if succeeds { @describes(result) }

  Controller {
    segments: @segments,
    temperature_step: @temperature_step,
    rate_step: @rate_step,
    slowest_rate: @slowest_rate else @rate_step,
    fastest_rate: @fastest_rate,
    hold_step: @hold_step,
    longest_hold: @longest_hold,
    correction: corrections.from_options(@reads_high, @reads_low, scale),
  }
}

// A file that can't be read, or has a mistake.
type BadFile { message: LogLine }

fn read_file<T: Owned>(file: cli.File, parse: fn(Str) -> T fails FileError) -> T {
  text = io.read_text(file.path()) catch e { fail BadFile { message: "{e}" } }
  parse(text) catch mistake {
    line = if mistake.line_number is some(number) { ":{number}" } else { "" }
    fail BadFile { message: system.unquoted_line("{file.text()}{line}: {mistake.message}") }
  }
}

fn Options.read_piece(self) -> Piece {
  properties = read_file(@glass, text => glass.parse(text))
  var heating: Firing? = none
  if @firing is some(file) {
    heating = read_file(file, text => firing.parse(text, properties))
  }

  Piece { glass: properties, thickness: @thickness, firing: heating }
}

fn main() -> u8 {
  // All that's read, parsed and planned for is the user's own files, thickness and options.
  claim before io.read_text(path, _) {
    any cli.read<Options>(_, _, _, _, _) returned given {
      path == given.glass.path() or given.firing is some(file) and path == file.path()
    }
  }

  claim before glass.parse(parsed) {
    any cli.read<Options>(_, _, _, _, _) returned given {
      any io.read_text(path, _) returned file { path == given.glass.path() and parsed == file }
    }
  }

  claim before firing.parse(parsed, fired) {
    any cli.read<Options>(_, _, _, _, _) returned given {
      any io.read_text(path, _) returned file {
        given.firing is some(named) and path == named.path() and parsed == file
      }
    } and any glass.parse(_) returned properties { fired == properties }
  }

  claim before schedule.plan(planned_for, controller) {
    any cli.read<Options>(_, _, _, _, _) returned given {
      any io.read_text(path, _) returned file {
        path == given.glass.path()
          and glass.describes(file.lines(), planned_for.glass)
          and planned_for.thickness == given.thickness
          and given.describes(controller)
          and (planned_for.firing is none) == (given.firing is none)
      }
    }
  }

  claim before schedule.plan(planned_for, _) {
    if planned_for.firing is some(heated) {
      any cli.read<Options>(_, _, _, _, _) returned given {
        any io.read_text(path, _) returned file {
          given.firing is some(named)
            and path == named.path()
            and firing.describes(file.lines(), heated, planned_for.glass)
        }
      }
    }
  }

  // Neither a schedule nor a refusal is ever worked out for too large a correction.
  claim before schedule.plan(planned_for, controller) {
    corrections.is_small_enough(controller.correction, planned_for.glass.scale)
  }

  // Input is only turned away if reading it failed or its correction is too large, and a schedule
  // is never kept back.
  claim schedule.plan called
    or cli.read<Options> failed _
    or io.read_text failed _
    or glass.parse failed _
    or firing.parse failed _
    or any cli.read<Options>(_, _, _, _, _) returned given {
      any glass.parse(_) returned properties {
        corrections.is_too_much(given.reads_high, given.reads_low, properties.scale)
      }
    }

  claim after schedule.plan(_, _) returned _ { io.write_stdout called }

  // All that's printed, besides the help, is the best schedule as the controller reads it, with the
  // notes that it calls for.
  claim never uses Stdout except [io.write_stdout, cli.read, cli.report]
  claim io.write_stdout.calls.size <= 1
  claim before io.write_stdout(output) {
    any schedule.plan(planned_for, controller) returned best {
      best.is_best(planned_for, controller) and report.shows(output, best, planned_for, controller)
    }
  }

  // A refusal gives reasons and no schedule, and each exit code means what README.md says.
  claim (result == exit_refused) == (schedule.plan failed _)
  claim if result == exit_refused { io.print_error called and io.write_stdout never called }
  claim if result == 0 { io.write_stdout returned _ or cli.report called }
  claim if io.write_stdout returned _ { result == 0 }
  claim if io.read_text failed _ or glass.parse failed _ or firing.parse failed _ {
    result == exit_bad_input
  }

  claim if cli.read<Options> returned _ and schedule.plan never called { result == exit_bad_input }
  claim (result == exit_output_lost) == (io.write_stdout failed _)

  options = cli.read<Options>("anneal", reject_repeats: true) catch e { return cli.report(e) }
  work = options.read_piece() catch e { return io.report(exit_bad_input, "anneal: {e.message}") }
  kiln = options.kiln(work.glass.scale) catch e {
    return io.report(exit_bad_input, "anneal: {system.unquoted_line(e.message())}")
  }

  planned = schedule.plan(work, kiln) catch refusal {
    io.print_error("anneal: {refusals.refusal_text(refusal, work, kiln)}")
    return exit_refused
  }

  io.write_stdout(report.schedule_text(planned, work, kiln)) catch e {
    return io.report(exit_output_lost, "anneal: the schedule is incomplete: {e}")
  }

  0
}
