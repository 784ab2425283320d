// Words a schedule, or the reasons that there's none.
import unicode
import ./controller { Controller }
import ./piece { Piece }
import ./ramps { Ramp }
import ./schedule { Obstacle, Refusal, Schedule }
import ./units { degrees_text, minutes_text, rate_text }

pub fn schedule_text(planned: Schedule, work: Piece) -> Text {
  degrees = degree_symbol(work)
  var text = """
    Annealing schedule for a piece {work.thickness} thick

    {segment_table(planned, degrees)}
    Segment 1 is for glass that's already at {degrees_text(planned.hold_temperature)}{degrees} or hotter.
    Don't heat cold glass with it.

    """

  if planned.ramps.size < planned.unmerged.size {
    // Merging never saves time, but over many thousands of ramps, rounding could make it seem to.
    added = max(planned.ramps.sum(minutes_taken) - planned.unmerged.sum(minutes_taken), 0.0)
    text += "Stages were merged at the slower rate to fit {planned.ramps.size + 1} segments, "
    text += "which adds {estimate_text(added)}.\n"
  }

  text
}

fn segment_table(planned: Schedule, degrees: Str) -> Text {
  var rows: List<List<Text>> = [
    ["Segment", "Rate {degrees}/h", "Target {degrees}", "Hold", "Elapsed"],
    ["1", "full", degrees_text(planned.hold_temperature), "{planned.hold}", "{planned.hold}"],
  ]

  var elapsed = F64(planned.hold.minutes)
  for index, ramp in planned.ramps {
    elapsed += minutes_taken(ramp)
    target = degrees_text(ramp.bottom)
    rows.push(["{index + 2}", rate_text(ramp.rate), target, "-", estimate_text(elapsed)])
  }

  unicode.format_table(rows, [:right, :right, :right, :right, :right])
}

pub fn refusal_text(refusal: Refusal, work: Piece, kiln: Controller) -> Text {
  reasons = refusal.obstacles.map(obstacle => "\n- {explain(obstacle, work, kiln)}")
  "this controller can't safely anneal a piece {work.thickness} thick:{reasons.join("")}"
}

fn explain(obstacle: Obstacle, work: Piece, kiln: Controller) -> Text {
  degrees = degree_symbol(work)
  match obstacle {
    :too_few_segments => "It takes only 1 segment, but the piece needs one to hold and one to cool."
    :hold_too_long => {
      longest = minutes_text(kiln.longest_minutes())
      "Its longest hold is {longest}, but the piece needs {minutes_text(work.needed_minutes())}."
    }
    :stage_too_slow(index) => {
      stage = work.glass.stages[index]
      slowest = "{rate_text(kiln.slowest_rate)}{degrees}/h"
      span = "from {degrees_text(stage.top)} to {degrees_text(stage.bottom)}{degrees}"
      needed = rate_limit_text(work.safe_rate_units(stage), degrees)
      "Its slowest rate is {slowest}, but {span} the piece needs {needed}."
    }
  }
}

fn rate_limit_text(rate_units: i128, degrees: Str) -> Text {
  if rate_units == 0 { return "less than 0.0001{degrees}/h" }
  "{rate_text(units.DegreesPerHour.units(Int(rate_units)))}{degrees}/h or slower"
}

fn degree_symbol(work: Piece) -> Text { "°{work.glass.scale.symbol}" }

// A float will do, since these times are only shown, and nobody enters them.
fn minutes_taken(ramp: Ramp) -> F64 { 60.0 * F64(ramp.top - ramp.bottom) / F64(ramp.rate) }

fn estimate_text(minutes: F64) -> Text {
  minutes_text(minutes.round().to_int() else panic("the slowest schedule takes under 2^41 minutes"))
}
