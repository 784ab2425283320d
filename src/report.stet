// Words a schedule, or the reasons that there's none.
import ./controller { Controller }
import ./firing { HeatingStage }
import ./layout
import ./piece { Piece }
import ./ramps { Ramp }
import ./schedule { Obstacle, Refusal, Schedule }
import ./units { Degrees, degrees_text, minutes_text, rate_text }

pub fn schedule_text(planned: Schedule, work: Piece) -> Text {
  claim shows(result.bytes, planned)
  claim warns(result.bytes, planned, work)

  degrees = degree_symbol(work)
  title = "Annealing schedule for a piece {work.thickness} thick"
  rows = segment_rows(planned, degrees)
  table = layout.right_aligned(rows)
  notes = segment_notes(planned, degrees) + warnings(planned, work)
  lines = [title, ""] + table + [""] + notes
  layout.as_lines(lines)
}

fn segment_notes(planned: Schedule, degrees: Str) -> List<Text> {
  proved require layout.is_one_line(degrees)

  claim result.size == usual_note_count(planned)
  claim every note in result { layout.is_one_line(note) }

  start = degrees_text(planned.hold_temperature)
  var notes: List<Text> = [
    "Segment 1 is for glass that's already at {start}{degrees} or hotter.",
    "Don't heat cold glass with it.",
  ]

  if planned.ramps.size < planned.unmerged.size {
    // Merging never saves time, but over many thousands of ramps, rounding could make it seem to.
    added = max(planned.ramps.sum(minutes_taken) - planned.unmerged.sum(minutes_taken), 0.0)
    merged = "Stages were merged at the slower rate to fit {planned.ramps.size + 1} segments"
    notes.push("{merged}, which adds {estimate_text(added)}.")
  }

  notes
}

// A line for each thing to check before firing that the table doesn't show.
fn warnings(planned: Schedule, work: Piece) -> List<Text> {
  require planned.ramps.size > 0

  claim are_due(result, planned, work)
  claim every note in result { layout.is_one_line(note) }

  degrees = degree_symbol(work)
  last_target = planned.ramps[planned.ramps.size - 1].bottom
  var notes = List<Text>()
  annealing = work.glass.annealing_temperature()
  if planned.hold_temperature != annealing {
    notes.push("The hold is at {moved_text(planned.hold_temperature, annealing, degrees)}")
  }

  final = work.glass.final_temperature()
  if last_target != final {
    notes.push("The last target is {moved_text(last_target, final, degrees)}")
  }

  if last_target > work.glass.scale.hot_above {
    end = "{degrees_text(last_target)}{degrees}"
    notes.push("The schedule ends at {end}. Nothing controls the cooling below that.")
  }

  if work.is_thinner_than_reference() {
    reference = "{work.glass.reference} reference"
    notes.push("This piece is thinner than the {reference}. Check that the figures scale down.")
  }

  notes
}

fn moved_text(target: Degrees, wanted: Degrees, degrees: Str) -> Text {
  "{degrees_text(target)}{degrees}, not {degrees_text(wanted)}{degrees}, "
    + "to fit the controller's steps."
}

// The headings, and then the cells of each segment.
fn segment_rows(planned: Schedule, degrees: Str) -> List<List<Text>> {
  proved require layout.is_one_line(degrees)

  claim result.size == 2 + planned.ramps.size
  claim every cell in result[0] { layout.is_one_line(cell) }
  claim every row in result[1..] {
    every cell in row { units.is_word(cell) }
  }

  claim shows_hold(result[1], planned)
  claim every i, ramp in planned.ramps { shows_ramp(result[2 + i], 2 + i, ramp) }

  var rows: List<List<Text>> = [
    ["Segment", "Rate {degrees}/h", "Target {degrees}", "Hold", "Elapsed"],
    ["1", "full", degrees_text(planned.hold_temperature), "{planned.hold}", "{planned.hold}"],
  ]

  var elapsed = F64(planned.hold.minutes)
  for index, ramp in planned.ramps {
    elapsed += minutes_taken(ramp)
    target = degrees_text(ramp.bottom)
    rows.push(["{index + 2}", rate_text(ramp.rate), target, "-", estimate_text(elapsed)])
  }

  rows
}

pub fn refusal_text(refusal: Refusal, work: Piece, kiln: Controller) -> Text {
  reasons = refusal.obstacles.map(obstacle => "\n- {explain(obstacle, work, kiln)}")
  verb = if work.firing is none { "anneal" } else { "fire" }
  "this controller can't safely {verb} a piece {work.thickness} thick:{reasons.join("")}"
}

fn explain(obstacle: Obstacle, work: Piece, kiln: Controller) -> Text {
  degrees = degree_symbol(work)
  match obstacle {
    :too_few_segments if work.firing is none =>
      "It takes only 1 segment, but the piece needs one to hold and one to cool."
    :too_few_segments => {
      needed = "{schedule.fewest_segments(work, kiln)} segments, even with every merge"
      "It takes only {kiln.segments.with_noun("segment", "segments")}, but the firing needs {needed}."
    }
    :heating_too_slow(index) => {
      stage = work.heating_stages()[index]
      span = "heating {span_text(stage.bottom, stage.top, degrees)}"
      too_slow_text(span, work.safe_heating_units(stage), kiln, degrees)
    }
    :heating_target_off_steps(index) => {
      step = "{degrees_text(kiln.temperature_step)}{degrees}"
      target = "{degrees_text(work.heating_stages()[index].top)}{degrees}"
      "Its targets are multiples of {step}, but the firing heats to {target}."
    }
    :heating_hold_off_steps(index) => {
      hold = heating_hold_text(work.heating_stages()[index], degrees)
      "Its holds are multiples of {kiln.hold_step}, but {hold}."
    }
    :heating_hold_too_long(index) => {
      hold = heating_hold_text(work.heating_stages()[index], degrees)
      "Its longest hold is {minutes_text(kiln.longest_minutes())}, but {hold}."
    }
    :hold_too_long => {
      longest = minutes_text(kiln.longest_minutes())
      "Its longest hold is {longest}, but the piece needs {minutes_text(work.needed_minutes())}."
    }
    :stage_too_slow(index) => {
      stage = work.glass.stages[index]
      span = span_text(stage.top, stage.bottom, degrees)
      too_slow_text(span, work.safe_rate_units(stage), kiln, degrees)
    }
  }
}

fn span_text(start: Degrees, end: Degrees, degrees: Str) -> Text {
  "from {degrees_text(start)} to {degrees_text(end)}{degrees}"
}

fn too_slow_text(span: Str, rate_units: i128, kiln: Controller, degrees: Str) -> Text {
  slowest = "{rate_text(kiln.slowest_rate)}{degrees}/h"
  "Its slowest rate is {slowest}, but {span} the piece needs {rate_limit_text(rate_units, degrees)}."
}

fn heating_hold_text(stage: HeatingStage, degrees: Str) -> Text {
  hold = stage.hold else panic("only a stage with a hold is refused for it")
  "the firing holds for {hold} at {degrees_text(stage.top)}{degrees}"
}

fn rate_limit_text(rate_units: i128, degrees: Str) -> Text {
  if rate_units == 0 { return "less than 0.0001{degrees}/h" }
  "{rate_text(units.DegreesPerHour.units(Int(rate_units)))}{degrees}/h or slower"
}

fn degree_symbol(work: Piece) -> Text { "°{work.glass.scale.symbol}" }

// A float will do, since these times are only shown, and nobody enters them.
fn minutes_taken(ramp: Ramp) -> F64 { 60.0 * F64(ramp.top - ramp.bottom) / F64(ramp.rate) }

fn estimate_text(minutes: F64) -> Text {
  minutes_text(minutes.round().to_int() else panic("the slowest schedule takes under 2^41 minutes"))
}

// The rest of this file states what `schedule_text` claims.

// After the title, a blank line and the headings, each segment has a line, in order. A blank line
// ends the table.
pub spec fn shows(text: [u8], planned: Schedule) -> Bool {
  lines = text.line_list()
  lines.size > 4 + planned.ramps.size
    and shows_hold(lines[3].word_list(), planned)
    and (every i, ramp in planned.ramps { shows_ramp(lines[4 + i].word_list(), 2 + i, ramp) })
    and lines[4 + planned.ramps.size] == ""
}

spec fn shows_hold(cells: [List<u8>], planned: Schedule) -> Bool {
  cells.size == 5
    and cells[0] == "1"
    and cells[1] == "full"
    and units.number_shown(cells[2]) == planned.hold_temperature.units
    and units.minutes_shown(cells[3]) == planned.hold.minutes
}

spec fn shows_ramp(cells: [List<u8>], segment: Int, ramp: Ramp) -> Bool {
  cells.size == 5
    and cells[0] == signed_decimal(segment)
    and units.number_shown(cells[1]) == ramp.rate.units
    and units.number_shown(cells[2]) == ramp.bottom.units
    and cells[3] == "-"
}

// The table's blank line is followed by two notes on segment 1 and one on any merging. The lines
// after those are the warnings that are due.
pub spec fn warns(text: [u8], planned: Schedule, work: Piece) -> Bool {
  lines = text.line_list()
  first = 5 + planned.ramps.size + usual_note_count(planned)
  lines.size >= first and are_due(lines[first..], planned, work)
}

spec fn usual_note_count(planned: Schedule) -> Int {
  2 + Int(planned.ramps.size < planned.unmerged.size)
}

// Each warning that applies has one line, in this order, and there's no other line.
spec fn are_due(lines: [List<u8>], planned: Schedule, work: Piece) -> Bool {
  last_ramp = planned.ramps.last() else return false
  stages = work.glass.stages
  starts_elsewhere = planned.hold_temperature != stages[0].top
  ends_elsewhere = last_ramp.bottom != stages[stages.size - 1].bottom
  ends_hot = last_ramp.bottom.units > if work.glass.scale is :celsius { 50_0000 } else { 122_0000 }
  is_thin = piece.exact_length(work.thickness) < piece.exact_length(work.glass.reference)

  second = Int(starts_elsewhere)
  third = second + Int(ends_elsewhere)
  fourth = third + Int(ends_hot)
  lines.size == fourth + Int(is_thin)
    and (if starts_elsewhere { lines[0].starts_with("The hold is at ") })
    and (if ends_elsewhere { lines[second].starts_with("The last target is ") })
    and (if ends_hot { lines[third].starts_with("The schedule ends at ") })
    and (if is_thin { lines[fourth].starts_with("This piece is thinner than ") })
}
