// Words a schedule.
import ./controller { Controller, Target }
import ./estimates
import ./layout
import ./piece { Piece }
import ./schedule { Schedule }
import ./segment_table
import ./shaping
import ./units { Degrees, Scale, Temperature, minutes_text }
import ./wording

// Merging that keeps the glass hot for this much longer gets a note.
const shaping_minutes = 15

// The plan is in real temperatures, and each is printed as the controller reads it.
pub fn schedule_text(planned: Schedule, work: Piece, kiln: Controller) -> Text {
  claim shows(result.bytes, planned, kiln)
  claim tells_of_correction(result.bytes, planned, work, kiln)
  claim tells_of_hot_start(result.bytes, planned, work, kiln)
  claim tells_of_shaping(result.bytes, planned, work, kiln)
  claim warns(result.bytes, planned, work, kiln)

  scale = work.glass.scale
  kind = if planned.heating.is_empty() { "Annealing" } else { "Firing" }
  title = "{kind} schedule for a piece {work.thickness} thick"
  table = segment_table.lines_for(planned, kiln, scale)
  notes = correction_notes(work, kiln)
    + start_notes(planned, work, kiln)
    + segment_notes(planned)
    + shaping_notes(planned, work, kiln)
    + warnings(planned, work, kiln)
  lines = [title, ""] + table + [""] + notes
  layout.as_lines(lines)
}

fn correction_notes(work: Piece, kiln: Controller) -> List<Text> {
  claim result.size == Int(kiln.correction != 0)
  claim every note in result {
    layout.is_one_line(note)
      and states_correction(note, work, kiln)
      and not is_about_cold_glass(note)
      and not is_about_shaping(note)
  }

  if kiln.correction == 0 { return [] }
  ["Temperatures are as the controller reads them, {wording.correction(kiln, work.glass.scale)}."]
}

// The table doesn't show where segment 1 starts, so these say if the glass has to be hot already.
fn start_notes(planned: Schedule, work: Piece, kiln: Controller) -> List<Text> {
  claim if hot_start(planned, work) is some(start) {
    result.size == 2
      and states_start(result[0], start.units + kiln.correction.units, work)
      and is_about_cold_glass(result[1])
  } else {
    result.size == 0
  }

  claim every note in result {
    layout.is_one_line(note) and not is_about_correction(note) and not is_about_shaping(note)
  }

  start: Target = planned.heating.first()?.bottom else planned.hold_temperature
  if not planned.heating.is_empty() and start <= work.glass.scale.hot_above { return [] }
  reading = wording.corrected(start, kiln, work.glass.scale)
  [
    "Segment 1 is for glass that's already at {reading} or hotter.",
    "Don't heat cold glass with it.",
  ]
}

fn segment_notes(planned: Schedule) -> List<Text> {
  claim result.size == segment_note_count(planned)
  claim every note in result { is_other_note(note) }

  var notes = List<Text>()
  if not planned.heating.is_empty() {
    notes.push("Segment {planned.hold_segment()} is the annealing hold.")
    if planned.has_full_segment() { notes.push("Elapsed leaves out the drop to it.") }
  }

  if planned.heating.size < planned.unmerged_heating.size
      or planned.cooling.size < planned.unmerged_cooling.size {
    added = estimates.minutes_added_by_merging(planned)
    segments = planned.hold_segment() + planned.cooling.size
    merged = "Stages were merged at the slower rate to fit {segments} segments"
    notes.push("{merged}, which adds {estimates.text(added)}.")
  }

  notes
}

fn shaping_notes(planned: Schedule, work: Piece, kiln: Controller) -> List<Text> {
  claim if noted_minutes(planned, work) is some(minutes) {
    result.size == 1 and states_shaping(result[0], minutes, work, kiln)
  } else {
    result.size == 0
  }

  claim every note in result {
    layout.is_one_line(note) and not is_about_correction(note) and not is_about_cold_glass(note)
  }

  annealing = work.glass.annealing_temperature()
  added = shaping.added_minutes(planned.heating, planned.unmerged_heating, annealing)
  if added < shaping_minutes { return [] }
  reading = wording.corrected(annealing, kiln, work.glass.scale)
  time = minutes_text(added)
  ["Merging keeps the glass above {reading} for {time} longer, which may change its shape."]
}

// A line for each thing to check before firing that the table doesn't show. Whether one applies
// goes by the real temperatures.
fn warnings(planned: Schedule, work: Piece, kiln: Controller) -> List<Text> {
  require planned.cooling.size > 0

  claim are_due(result, planned, work)
  claim every note in result { is_other_note(note) }

  scale = work.glass.scale
  last_target = planned.cooling[planned.cooling.size - 1].bottom
  var notes = List<Text>()
  annealing = work.glass.annealing_temperature()
  if planned.hold_temperature != annealing {
    notes.push("The hold is at {moved_text(planned.hold_temperature, annealing, kiln, scale)}")
  }

  final = work.glass.final_temperature()
  if last_target != final {
    notes.push("The last target is {moved_text(last_target, final, kiln, scale)}")
  }

  if last_target > work.glass.scale.hot_above {
    end = wording.corrected(last_target, kiln, scale)
    notes.push("The schedule ends at {end}. Nothing controls the cooling below that.")
  }

  if work.is_thinner_than_reference() {
    reference = "{work.glass.reference} reference"
    notes.push("This piece is thinner than the {reference}. Check that the figures scale down.")
  }

  notes
}

fn moved_text(target: Target, wanted: Temperature, kiln: Controller, scale: Scale) -> Text {
  "{wording.corrected(target, kiln, scale)}, "
    + "not {wording.corrected(wanted, kiln, scale)}, to fit the controller's steps."
}

// The rest of this file states what `schedule_text` claims.

// After the title, a blank line and the headings, each segment has a line, in order. A blank line
// ends the table.
pub spec fn shows(text: [u8], planned: Schedule, kiln: Controller) -> Bool {
  lines = text.line_list()
  end = 3 + planned.segment_count()
  lines.size > end and segment_table.shows(lines[2..end], planned, kiln) and lines[end] == ""
}

// With a correction, the first note says how much it is and which way. No other note is about one.
pub spec fn tells_of_correction(
  text: [u8],
  planned: Schedule,
  work: Piece,
  kiln: Controller,
) -> Bool {
  lines = text.line_list()
  first = 4 + planned.segment_count()
  lines.size > first
    and (if kiln.correction != 0 { states_correction(lines[first], work, kiln) })
    and every line in lines[first + Int(kiln.correction != 0)..] { not is_about_correction(line) }
}

spec fn is_about_correction(line: [u8]) -> Bool { line.starts_with("Temperatures ") }

spec fn states_correction(line: [u8], work: Piece, kiln: Controller) -> Bool {
  opaque
  rest = line.strip_prefix("Temperatures are as the controller reads them, ") else return false
  amount = rest.strip_suffix(if kiln.correction > 0 { " high." } else { " low." }) else return false
  degrees_shown(amount, work) == kiln.correction.units.abs()
}

// If the glass has to be hot already, the next two notes say how hot, and not to heat cold glass.
// Otherwise no note says that.
pub spec fn tells_of_hot_start(
  text: [u8],
  planned: Schedule,
  work: Piece,
  kiln: Controller,
) -> Bool {
  lines = text.line_list()
  first = 4 + planned.segment_count() + Int(kiln.correction != 0)
  if hot_start(planned, work) is some(start) {
    lines.size > first + 1
      and states_start(lines[first], start.units + kiln.correction.units, work)
      and is_about_cold_glass(lines[first + 1])
  } else {
    every line in lines[4 + planned.segment_count()..] { not is_about_cold_glass(line) }
  }
}

// Without heating, the glass is always hot already. `plan` claims that any heating begins at the
// firing's `start`.
spec fn hot_start(planned: Schedule, work: Piece) -> Target? {
  first = planned.heating.first() else return planned.hold_temperature
  if is_hot(first.bottom, work) { first.bottom } else { none }
}

spec fn is_hot(real: Degrees, work: Piece) -> Bool {
  real.units > if work.glass.scale is :celsius { 50_0000 } else { 122_0000 }
}

spec fn is_about_cold_glass(line: [u8]) -> Bool { line == "Don't heat cold glass with it." }

spec fn states_start(line: [u8], reading_units: Int, work: Piece) -> Bool {
  opaque
  rest = line.strip_prefix("Segment 1 is for glass that's already at ") else return false
  amount = rest.strip_suffix(" or hotter.") else return false
  degrees_shown(amount, work) == reading_units
}

// The ten-thousandths in a temperature such as 482°C, which has to be in the glass's scale.
spec fn degrees_shown(text: [u8], work: Piece) -> Int? {
  units.number_shown(try text.strip_suffix(if work.glass.scale is :celsius { "°C" } else { "°F" }))
}

// If merging keeps the glass above its annealing temperature for 15 minutes longer or more, the
// note after the one on merging says how much longer. Otherwise no note is about that.
pub spec fn tells_of_shaping(text: [u8], planned: Schedule, work: Piece, kiln: Controller) -> Bool {
  lines = text.line_list()
  at = usual_line_count(planned, work, kiln)
  if noted_minutes(planned, work) is some(minutes) {
    lines.size > at and states_shaping(lines[at], minutes, work, kiln)
  } else {
    every line in lines[4 + planned.segment_count()..] { not is_about_shaping(line) }
  }
}

spec fn noted_minutes(planned: Schedule, work: Piece) -> Int? {
  annealing = work.glass.stages[0].top
  minutes = shaping.exact_added_minutes(planned.heating, planned.unmerged_heating, annealing)
  if minutes >= 15 { minutes } else { none }
}

spec fn is_about_shaping(line: [u8]) -> Bool { line.starts_with("Merging ") }

spec fn states_shaping(line: [u8], minutes: Int, work: Piece, kiln: Controller) -> Bool {
  opaque
  rest = line.strip_prefix("Merging keeps the glass above ") else return false
  middle = rest.strip_suffix(" longer, which may change its shape.") else return false
  (amount, some(after_amount)) = middle.cut(' ') else return false
  time = after_amount.strip_prefix("for ") else return false
  degrees_shown(amount, work) == work.glass.stages[0].top.units + kiln.correction.units
    and units.minutes_shown(time) == minutes
}

spec fn is_other_note(note: [u8]) -> Bool {
  layout.is_one_line(note)
    and not is_about_correction(note)
    and not is_about_cold_glass(note)
    and not is_about_shaping(note)
}

// The lines after the usual ones, and any on shaping, are the warnings that are due.
pub spec fn warns(text: [u8], planned: Schedule, work: Piece, kiln: Controller) -> Bool {
  lines = text.line_list()
  first = usual_line_count(planned, work, kiln) + Int(noted_minutes(planned, work) is not none)
  lines.size >= first and are_due(lines[first..], planned, work)
}

// The table's blank line is followed by a note on any correction, two on a hot start, one or two on
// a firing's annealing hold, and one on any merging.
spec fn usual_line_count(planned: Schedule, work: Piece, kiln: Controller) -> Int {
  4
    + planned.segment_count()
    + Int(kiln.correction != 0)
    + 2 * Int(hot_start(planned, work) is not none)
    + segment_note_count(planned)
}

spec fn segment_note_count(planned: Schedule) -> Int {
  is_merged = planned.heating.size < planned.unmerged_heating.size
    or planned.cooling.size < planned.unmerged_cooling.size
  on_hold = if planned.heating.size == 0 { 0 } else { 1 + Int(not planned.anneals_on_arrival()) }
  on_hold + Int(is_merged)
}

// Each warning that applies has one line, in this order, and there's no other line.
spec fn are_due(lines: [List<u8>], planned: Schedule, work: Piece) -> Bool {
  last_ramp = planned.cooling.last() else return false
  stages = work.glass.stages
  starts_elsewhere = planned.hold_temperature != stages[0].top
  ends_elsewhere = last_ramp.bottom != stages[stages.size - 1].bottom
  ends_hot = is_hot(last_ramp.bottom, work)
  is_thin = piece.exact_length(work.thickness) < piece.exact_length(work.glass.reference)

  second = Int(starts_elsewhere)
  third = second + Int(ends_elsewhere)
  fourth = third + Int(ends_hot)
  lines.size == fourth + Int(is_thin)
    and (if starts_elsewhere { lines[0].starts_with("The hold is at ") })
    and (if ends_elsewhere { lines[second].starts_with("The last target is ") })
    and (if ends_hot { lines[third].starts_with("The schedule ends at ") })
    and (if is_thin { lines[fourth].starts_with("This piece is thinner than ") })
}
