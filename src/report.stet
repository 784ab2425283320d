// Words a schedule, or the reasons that there's none.
import ./controller { Controller }
import ./layout
import ./piece { Piece }
import ./ramps { Ramp }
import ./schedule { Obstacle, Refusal, Schedule }
import ./units { Degrees, degrees_text, minutes_text, rate_text }

pub fn schedule_text(planned: Schedule, work: Piece) -> Text {
  claim shows(result.bytes, planned)

  degrees = degree_symbol(work)
  title = "Annealing schedule for a piece {work.thickness} thick"
  rows = segment_rows(planned, degrees)
  table = layout.right_aligned(rows)
  notes = notes_text(planned, degrees) + warnings_text(planned, work)
  lines = [title, ""] + table + [""]
  layout.put_above(lines, notes)
}

fn notes_text(planned: Schedule, degrees: Str) -> Text {
  var text = """
    Segment 1 is for glass that's already at {degrees_text(planned.hold_temperature)}{degrees} or hotter.
    Don't heat cold glass with it.

    """

  if planned.ramps.size < planned.unmerged.size {
    // Merging never saves time, but over many thousands of ramps, rounding could make it seem to.
    added = max(planned.ramps.sum(minutes_taken) - planned.unmerged.sum(minutes_taken), 0.0)
    text += "Stages were merged at the slower rate to fit {planned.ramps.size + 1} segments, "
    text += "which adds {estimate_text(added)}.\n"
  }

  text
}

// A line for each thing to check before firing that the table doesn't show.
fn warnings_text(planned: Schedule, work: Piece) -> Text {
  require planned.ramps.size > 0

  degrees = degree_symbol(work)
  last_target = planned.ramps[planned.ramps.size - 1].bottom
  var text = ""
  annealing = work.glass.annealing_temperature()
  if planned.hold_temperature != annealing {
    text += moved_text("The hold is at", planned.hold_temperature, annealing, degrees)
  }

  final = work.glass.final_temperature()
  if last_target != final {
    text += moved_text("The last target is", last_target, final, degrees)
  }

  if last_target > work.glass.scale.hot_above {
    text += "The schedule ends at {degrees_text(last_target)}{degrees}. "
    text += "Nothing controls the cooling below that.\n"
  }

  if work.is_thinner_than_reference() {
    text += "This piece is thinner than the {work.glass.reference} reference. "
    text += "Check that the figures scale down.\n"
  }

  text
}

fn moved_text(opening: Str, target: Degrees, wanted: Degrees, degrees: Str) -> Text {
  "{opening} {degrees_text(target)}{degrees}, not {degrees_text(wanted)}{degrees}, "
    + "to fit the controller's steps.\n"
}

// The headings, and then the cells of each segment.
fn segment_rows(planned: Schedule, degrees: Str) -> List<List<Text>> {
  proved require layout.is_one_line(degrees)

  claim result.size == 2 + planned.ramps.size
  claim every cell in result[0] { layout.is_one_line(cell) }
  claim every row in result[1..] {
    every cell in row { units.is_word(cell) }
  }

  claim shows_hold(result[1], planned)
  claim every i, ramp in planned.ramps { shows_ramp(result[2 + i], 2 + i, ramp) }

  var rows: List<List<Text>> = [
    ["Segment", "Rate {degrees}/h", "Target {degrees}", "Hold", "Elapsed"],
    ["1", "full", degrees_text(planned.hold_temperature), "{planned.hold}", "{planned.hold}"],
  ]

  var elapsed = F64(planned.hold.minutes)
  for index, ramp in planned.ramps {
    elapsed += minutes_taken(ramp)
    target = degrees_text(ramp.bottom)
    rows.push(["{index + 2}", rate_text(ramp.rate), target, "-", estimate_text(elapsed)])
  }

  rows
}

pub fn refusal_text(refusal: Refusal, work: Piece, kiln: Controller) -> Text {
  reasons = refusal.obstacles.map(obstacle => "\n- {explain(obstacle, work, kiln)}")
  "this controller can't safely anneal a piece {work.thickness} thick:{reasons.join("")}"
}

fn explain(obstacle: Obstacle, work: Piece, kiln: Controller) -> Text {
  degrees = degree_symbol(work)
  match obstacle {
    :too_few_segments => "It takes only 1 segment, but the piece needs one to hold and one to cool."
    :hold_too_long => {
      longest = minutes_text(kiln.longest_minutes())
      "Its longest hold is {longest}, but the piece needs {minutes_text(work.needed_minutes())}."
    }
    :stage_too_slow(index) => {
      stage = work.glass.stages[index]
      slowest = "{rate_text(kiln.slowest_rate)}{degrees}/h"
      span = "from {degrees_text(stage.top)} to {degrees_text(stage.bottom)}{degrees}"
      needed = rate_limit_text(work.safe_rate_units(stage), degrees)
      "Its slowest rate is {slowest}, but {span} the piece needs {needed}."
    }
  }
}

fn rate_limit_text(rate_units: i128, degrees: Str) -> Text {
  if rate_units == 0 { return "less than 0.0001{degrees}/h" }
  "{rate_text(units.DegreesPerHour.units(Int(rate_units)))}{degrees}/h or slower"
}

fn degree_symbol(work: Piece) -> Text { "°{work.glass.scale.symbol}" }

// A float will do, since these times are only shown, and nobody enters them.
fn minutes_taken(ramp: Ramp) -> F64 { 60.0 * F64(ramp.top - ramp.bottom) / F64(ramp.rate) }

fn estimate_text(minutes: F64) -> Text {
  minutes_text(minutes.round().to_int() else panic("the slowest schedule takes under 2^41 minutes"))
}

// The rest of this file states what `schedule_text` claims.

// After the title, a blank line and the headings, each segment has a line, in order. A blank line
// ends the table.
pub spec fn shows(text: [u8], planned: Schedule) -> Bool {
  lines = text.line_list()
  lines.size > 4 + planned.ramps.size
    and shows_hold(lines[3].word_list(), planned)
    and (every i, ramp in planned.ramps { shows_ramp(lines[4 + i].word_list(), 2 + i, ramp) })
    and lines[4 + planned.ramps.size] == ""
}

spec fn shows_hold(cells: [List<u8>], planned: Schedule) -> Bool {
  cells.size == 5
    and cells[0] == "1"
    and cells[1] == "full"
    and units.number_shown(cells[2]) == planned.hold_temperature.units
    and units.minutes_shown(cells[3]) == planned.hold.minutes
}

spec fn shows_ramp(cells: [List<u8>], segment: Int, ramp: Ramp) -> Bool {
  cells.size == 5
    and cells[0] == signed_decimal(segment)
    and units.number_shown(cells[1]) == ramp.rate.units
    and units.number_shown(cells[2]) == ramp.bottom.units
    and cells[3] == "-"
}
