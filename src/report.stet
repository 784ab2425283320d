// Words a schedule.
import ./controller { Controller, Target }
import ./firing { HeatingStage }
import ./layout
import ./piece { Piece }
import ./ramps { Ramp }
import ./schedule { Schedule }
import ./shaping
import ./units { Degrees, Hold, Rate, Scale, Temperature, degrees_text, minutes_text, rate_text }
import ./wording

// Merging that keeps the glass hot for this much longer gets a note.
const shaping_minutes = 15

// The plan is in real temperatures, and each is printed as the controller reads it.
pub fn schedule_text(planned: Schedule, work: Piece, kiln: Controller) -> Text {
  claim shows(result.bytes, planned, kiln)
  claim tells_of_correction(result.bytes, planned, work, kiln)
  claim tells_of_hot_start(result.bytes, planned, work, kiln)
  claim tells_of_shaping(result.bytes, planned, work, kiln)
  claim warns(result.bytes, planned, work, kiln)

  scale = work.glass.scale
  kind = if planned.heating.is_empty() { "Annealing" } else { "Firing" }
  title = "{kind} schedule for a piece {work.thickness} thick"
  rows = segment_rows(planned, kiln, scale)
  table = layout.right_aligned(rows)
  notes = correction_notes(work, kiln)
    + start_notes(planned, work, kiln)
    + segment_notes(planned)
    + shaping_notes(planned, work, kiln)
    + warnings(planned, work, kiln)
  lines = [title, ""] + table + [""] + notes
  layout.as_lines(lines)
}

fn correction_notes(work: Piece, kiln: Controller) -> List<Text> {
  claim result.size == Int(kiln.correction != 0)
  claim every note in result {
    layout.is_one_line(note)
      and states_correction(note, work, kiln)
      and not is_about_cold_glass(note)
      and not is_about_shaping(note)
  }

  if kiln.correction == 0 { return [] }
  ["Temperatures are as the controller reads them, {wording.correction(kiln, work.glass.scale)}."]
}

// The table doesn't show where segment 1 starts, so these say if the glass has to be hot already.
fn start_notes(planned: Schedule, work: Piece, kiln: Controller) -> List<Text> {
  claim if hot_start(planned, work) is some(start) {
    result.size == 2
      and states_start(result[0], start.units + kiln.correction.units, work)
      and is_about_cold_glass(result[1])
  } else {
    result.size == 0
  }

  claim every note in result {
    layout.is_one_line(note) and not is_about_correction(note) and not is_about_shaping(note)
  }

  start: Target = planned.heating.first()?.bottom else planned.hold_temperature
  if not planned.heating.is_empty() and start <= work.glass.scale.hot_above { return [] }
  reading = wording.corrected(start, kiln, work.glass.scale)
  [
    "Segment 1 is for glass that's already at {reading} or hotter.",
    "Don't heat cold glass with it.",
  ]
}

fn segment_notes(planned: Schedule) -> List<Text> {
  claim result.size == segment_note_count(planned)
  claim every note in result { is_other_note(note) }

  var notes = List<Text>()
  if not planned.heating.is_empty() {
    notes.push("Segment {planned.hold_segment()} is the annealing hold.")
    if planned.has_full_segment() { notes.push("Elapsed leaves out the drop to it.") }
  }

  if planned.heating.size < planned.unmerged_heating.size
      or planned.cooling.size < planned.unmerged_cooling.size {
    to_heating =
      planned.heating.sum(heating_minutes) - planned.unmerged_heating.sum(heating_minutes)
    to_cooling =
      planned.cooling.sum(cooling_minutes) - planned.unmerged_cooling.sum(cooling_minutes)

    // Merging never saves time, but over many thousands of ramps, rounding could make it seem to.
    added = max(to_heating + to_cooling, 0.0)
    segments = planned.hold_segment() + planned.cooling.size
    merged = "Stages were merged at the slower rate to fit {segments} segments"
    notes.push("{merged}, which adds {estimate_text(added)}.")
  }

  notes
}

fn shaping_notes(planned: Schedule, work: Piece, kiln: Controller) -> List<Text> {
  claim if noted_minutes(planned, work) is some(minutes) {
    result.size == 1 and states_shaping(result[0], minutes, work, kiln)
  } else {
    result.size == 0
  }

  claim every note in result {
    layout.is_one_line(note) and not is_about_correction(note) and not is_about_cold_glass(note)
  }

  annealing = work.glass.annealing_temperature()
  added = shaping.added_minutes(planned.heating, planned.unmerged_heating, annealing)
  if added < shaping_minutes { return [] }
  reading = wording.corrected(annealing, kiln, work.glass.scale)
  time = minutes_text(added)
  ["Merging keeps the glass above {reading} for {time} longer, which may change its shape."]
}

// A line for each thing to check before firing that the table doesn't show. Whether one applies
// goes by the real temperatures.
fn warnings(planned: Schedule, work: Piece, kiln: Controller) -> List<Text> {
  require planned.cooling.size > 0

  claim are_due(result, planned, work)
  claim every note in result { is_other_note(note) }

  scale = work.glass.scale
  last_target = planned.cooling[planned.cooling.size - 1].bottom
  var notes = List<Text>()
  annealing = work.glass.annealing_temperature()
  if planned.hold_temperature != annealing {
    notes.push("The hold is at {moved_text(planned.hold_temperature, annealing, kiln, scale)}")
  }

  final = work.glass.final_temperature()
  if last_target != final {
    notes.push("The last target is {moved_text(last_target, final, kiln, scale)}")
  }

  if last_target > work.glass.scale.hot_above {
    end = wording.corrected(last_target, kiln, scale)
    notes.push("The schedule ends at {end}. Nothing controls the cooling below that.")
  }

  if work.is_thinner_than_reference() {
    reference = "{work.glass.reference} reference"
    notes.push("This piece is thinner than the {reference}. Check that the figures scale down.")
  }

  notes
}

fn moved_text(target: Target, wanted: Temperature, kiln: Controller, scale: Scale) -> Text {
  "{wording.corrected(target, kiln, scale)}, "
    + "not {wording.corrected(wanted, kiln, scale)}, to fit the controller's steps."
}

// The headings, and then the cells of each segment.
fn segment_rows(planned: Schedule, kiln: Controller, scale: Scale) -> List<List<Text>> {
  claim result.size == 1 + planned.segment_count()
  claim every cell in result[0] { layout.is_one_line(cell) }
  claim every row in result[1..] {
    every cell in row { units.is_word(cell) }
  }

  claim shows_segments(result[1..], planned, kiln)

  var rows: List<List<Text>> = [
    ["Segment", "Rate {scale.symbol}/h", "Target {scale.symbol}", "Hold", "Elapsed"],
  ]
  var elapsed = 0.0
  for index, stage in planned.heating {
    hold = if index + 1 == planned.hold_segment() { some(planned.hold) } else { stage.hold }
    elapsed += heating_minutes(stage) + F64(hold?.minutes else 0)
    rows.push(segment_row(rows.size, stage.rate, kiln.reading(stage.top), hold, elapsed))
  }

  if planned.has_full_segment() {
    elapsed += F64(planned.hold.minutes)
    target = kiln.reading(planned.hold_temperature)
    rows.push(segment_row(rows.size, none, target, planned.hold, elapsed))
  }

  for ramp in planned.cooling {
    elapsed += cooling_minutes(ramp)
    rows.push(segment_row(rows.size, ramp.rate, kiln.reading(ramp.bottom), none, elapsed))
  }

  rows
}

// With no rate, the segment goes as fast as the kiln can.
fn segment_row(
  number: Size,
  rate: Rate?,
  target: Degrees,
  hold: Hold?,
  elapsed: F64,
) -> List<Text> {
  claim shows_segment(result, number, rate, target.units, hold)
  claim every cell in result { units.is_word(cell) }

  rate_cell = if rate is some(per_hour) { rate_text(per_hour) } else { "full" }
  hold_cell = if hold is some(time) { minutes_text(time.minutes) } else { "-" }
  ["{number}", rate_cell, degrees_text(target), hold_cell, estimate_text(elapsed)]
}

// A float will do, since these times are only shown, and nobody enters them.
fn minutes_taken(span: Degrees, rate: Rate) -> F64 { 60.0 * F64(span) / F64(rate) }
fn cooling_minutes(ramp: Ramp) -> F64 { minutes_taken(ramp.top - ramp.bottom, ramp.rate) }

fn heating_minutes(stage: HeatingStage) -> F64 {
  minutes_taken(stage.top - stage.bottom, stage.rate)
}

fn estimate_text(minutes: F64) -> Text {
  minutes_text(minutes.round().to_int() else panic("the slowest schedule takes under 2^53 minutes"))
}

// The rest of this file states what `schedule_text` claims.

// After the title, a blank line and the headings, each segment has a line, in order. A blank line
// ends the table.
pub spec fn shows(text: [u8], planned: Schedule, kiln: Controller) -> Bool {
  lines = text.line_list()
  end = 3 + planned.segment_count()
  lines.size > end
    and shows_segments(lines[3..end].map(line => line.word_list()), planned, kiln)
    and lines[end] == ""
}

// The heating, then the annealing hold, and then the cooling. Each target has the correction added.
spec fn shows_segments(rows: [List<List<u8>>], planned: Schedule, kiln: Controller) -> Bool {
  added = kiln.correction.units
  heated = planned.heating.size
  held = heated + Int(not planned.anneals_on_arrival())
  rows.size == planned.segment_count()
    and (every i, stage in planned.heating {
      hold = if i + 1 == held { some(planned.hold) } else { stage.hold }
      shows_segment(rows[i], i + 1, stage.rate, stage.top.units + added, hold)
    })
    and (if held > heated {
      shows_segment(rows[heated], held, none, planned.hold_temperature.units + added, planned.hold)
    })
    and every i, ramp in planned.cooling {
      shows_segment(rows[held + i], held + i + 1, ramp.rate, ramp.bottom.units + added, none)
    }
}

spec fn shows_segment(
  cells: [List<u8>],
  number: Int,
  rate: Rate?,
  target_units: Int,
  hold: Hold?,
) -> Bool {
  cells.size == 5
    and cells[0] == signed_decimal(number)
    and (if rate is some(per_hour) {
      units.number_shown(cells[1]) == per_hour.units
    } else {
      cells[1] == "full"
    })
    and units.number_shown(cells[2]) == target_units
    and if hold is some(time) {
      units.minutes_shown(cells[3]) == time.minutes
    } else {
      cells[3] == "-"
    }
}

// With a correction, the first note says how much it is and which way. No other note is about one.
pub spec fn tells_of_correction(
  text: [u8],
  planned: Schedule,
  work: Piece,
  kiln: Controller,
) -> Bool {
  lines = text.line_list()
  first = 4 + planned.segment_count()
  lines.size > first
    and (if kiln.correction != 0 { states_correction(lines[first], work, kiln) })
    and every line in lines[first + Int(kiln.correction != 0)..] { not is_about_correction(line) }
}

spec fn is_about_correction(line: [u8]) -> Bool { line.starts_with("Temperatures ") }

spec fn states_correction(line: [u8], work: Piece, kiln: Controller) -> Bool {
  opaque
  rest = line.strip_prefix("Temperatures are as the controller reads them, ") else return false
  amount = rest.strip_suffix(if kiln.correction > 0 { " high." } else { " low." }) else return false
  degrees_shown(amount, work) == kiln.correction.units.abs()
}

// If the glass has to be hot already, the next two notes say how hot, and not to heat cold glass.
// Otherwise no note says that.
pub spec fn tells_of_hot_start(
  text: [u8],
  planned: Schedule,
  work: Piece,
  kiln: Controller,
) -> Bool {
  lines = text.line_list()
  first = 4 + planned.segment_count() + Int(kiln.correction != 0)
  if hot_start(planned, work) is some(start) {
    lines.size > first + 1
      and states_start(lines[first], start.units + kiln.correction.units, work)
      and is_about_cold_glass(lines[first + 1])
  } else {
    every line in lines[4 + planned.segment_count()..] { not is_about_cold_glass(line) }
  }
}

// Without heating, the glass is always hot already. `plan` claims that any heating begins at the
// firing's `start`.
spec fn hot_start(planned: Schedule, work: Piece) -> Target? {
  first = planned.heating.first() else return planned.hold_temperature
  if is_hot(first.bottom, work) { first.bottom } else { none }
}

spec fn is_hot(real: Degrees, work: Piece) -> Bool {
  real.units > if work.glass.scale is :celsius { 50_0000 } else { 122_0000 }
}

spec fn is_about_cold_glass(line: [u8]) -> Bool { line == "Don't heat cold glass with it." }

spec fn states_start(line: [u8], reading_units: Int, work: Piece) -> Bool {
  opaque
  rest = line.strip_prefix("Segment 1 is for glass that's already at ") else return false
  amount = rest.strip_suffix(" or hotter.") else return false
  degrees_shown(amount, work) == reading_units
}

// The ten-thousandths in a temperature such as 482°C, which has to be in the glass's scale.
spec fn degrees_shown(text: [u8], work: Piece) -> Int? {
  units.number_shown(try text.strip_suffix(if work.glass.scale is :celsius { "°C" } else { "°F" }))
}

// If merging keeps the glass above its annealing temperature for 15 minutes longer or more, the
// note after the one on merging says how much longer. Otherwise no note is about that.
pub spec fn tells_of_shaping(text: [u8], planned: Schedule, work: Piece, kiln: Controller) -> Bool {
  lines = text.line_list()
  at = usual_line_count(planned, work, kiln)
  if noted_minutes(planned, work) is some(minutes) {
    lines.size > at and states_shaping(lines[at], minutes, work, kiln)
  } else {
    every line in lines[4 + planned.segment_count()..] { not is_about_shaping(line) }
  }
}

spec fn noted_minutes(planned: Schedule, work: Piece) -> Int? {
  annealing = work.glass.stages[0].top
  minutes = shaping.exact_added_minutes(planned.heating, planned.unmerged_heating, annealing)
  if minutes >= 15 { minutes } else { none }
}

spec fn is_about_shaping(line: [u8]) -> Bool { line.starts_with("Merging ") }

spec fn states_shaping(line: [u8], minutes: Int, work: Piece, kiln: Controller) -> Bool {
  opaque
  rest = line.strip_prefix("Merging keeps the glass above ") else return false
  middle = rest.strip_suffix(" longer, which may change its shape.") else return false
  (amount, some(after_amount)) = middle.cut(' ') else return false
  time = after_amount.strip_prefix("for ") else return false
  degrees_shown(amount, work) == work.glass.stages[0].top.units + kiln.correction.units
    and units.minutes_shown(time) == minutes
}

spec fn is_other_note(note: [u8]) -> Bool {
  layout.is_one_line(note)
    and not is_about_correction(note)
    and not is_about_cold_glass(note)
    and not is_about_shaping(note)
}

// The lines after the usual ones, and any on shaping, are the warnings that are due.
pub spec fn warns(text: [u8], planned: Schedule, work: Piece, kiln: Controller) -> Bool {
  lines = text.line_list()
  first = usual_line_count(planned, work, kiln) + Int(noted_minutes(planned, work) is not none)
  lines.size >= first and are_due(lines[first..], planned, work)
}

// The table's blank line is followed by a note on any correction, two on a hot start, one or two on
// a firing's annealing hold, and one on any merging.
spec fn usual_line_count(planned: Schedule, work: Piece, kiln: Controller) -> Int {
  4
    + planned.segment_count()
    + Int(kiln.correction != 0)
    + 2 * Int(hot_start(planned, work) is not none)
    + segment_note_count(planned)
}

spec fn segment_note_count(planned: Schedule) -> Int {
  is_merged = planned.heating.size < planned.unmerged_heating.size
    or planned.cooling.size < planned.unmerged_cooling.size
  on_hold = if planned.heating.size == 0 { 0 } else { 1 + Int(not planned.anneals_on_arrival()) }
  on_hold + Int(is_merged)
}

// Each warning that applies has one line, in this order, and there's no other line.
spec fn are_due(lines: [List<u8>], planned: Schedule, work: Piece) -> Bool {
  last_ramp = planned.cooling.last() else return false
  stages = work.glass.stages
  starts_elsewhere = planned.hold_temperature != stages[0].top
  ends_elsewhere = last_ramp.bottom != stages[stages.size - 1].bottom
  ends_hot = is_hot(last_ramp.bottom, work)
  is_thin = piece.exact_length(work.thickness) < piece.exact_length(work.glass.reference)

  second = Int(starts_elsewhere)
  third = second + Int(ends_elsewhere)
  fourth = third + Int(ends_hot)
  lines.size == fourth + Int(is_thin)
    and (if starts_elsewhere { lines[0].starts_with("The hold is at ") })
    and (if ends_elsewhere { lines[second].starts_with("The last target is ") })
    and (if ends_hot { lines[third].starts_with("The schedule ends at ") })
    and (if is_thin { lines[fourth].starts_with("This piece is thinner than ") })
}
