// The notes under the table. Whether one applies goes by the real temperatures, but those that it
// gives are corrected.
import ./controller { Controller, Target }
import ./estimates
import ./layout
import ./note_rules { is_right }
import ./piece { Piece }
import ./schedule { Schedule }
import ./shaping
import ./units { Scale, Temperature, minutes_text }
import ./wording

// Merging that keeps the glass hot for this much longer gets a note.
const shaping_minutes = 15

// Each is one line, and they're printed in this order.
pub type Note =
  | correction
  | hot_start
  | cold_glass
  | annealing_hold
  | drop
  | merging
  | shaping
  | moved_hold
  | moved_end
  | hot_end
  | thin_piece

pub fn lines_for(planned: Schedule, work: Piece, kiln: Controller) -> List<Text> {
  require planned.cooling.size > 0

  claim note_rules.are_complete(result, planned, work, kiln)
  claim every line in result { layout.is_one_line(line) }

  var lines = List<Text>()
  for at, note in Note.all {
    invariant note_rules.cover(lines, Note.all[..at], planned, work, kiln)

    if note.line(planned, work, kiln) is some(line) { lines.push(line) }
  }

  lines
}

// Returns none if the note doesn't apply.
fn Note.line(self, planned: Schedule, work: Piece, kiln: Controller) -> Text? {
  require planned.cooling.size > 0

  claim is_right(result, self, planned, work, kiln)

  match self {
    :correction => correction_note(work, kiln)
    :hot_start => hot_start_note(planned, work, kiln)
    :cold_glass => cold_glass_note(planned, work)
    :annealing_hold => annealing_hold_note(planned)
    :drop => drop_note(planned)
    :merging => merging_note(planned)
    :shaping => shaping_note(planned, work, kiln)
    :moved_hold => moved_hold_note(planned, work, kiln)
    :moved_end => moved_end_note(planned, work, kiln)
    :hot_end => hot_end_note(planned, work, kiln)
    :thin_piece => thin_piece_note(work)
  }
}

fn correction_note(work: Piece, kiln: Controller) -> Text? {
  if kiln.correction == 0 { return none }
  "Temperatures are as the controller reads them, {wording.correction(kiln, work.glass.scale)}."
}

// The table doesn't show where segment 1 starts. This is none if it's safe for cold glass.
fn needed_start(planned: Schedule, work: Piece) -> Target? {
  first = planned.heating.first() else return planned.hold_temperature
  if first.bottom > work.glass.scale.hot_above { first.bottom } else { none }
}

fn hot_start_note(planned: Schedule, work: Piece, kiln: Controller) -> Text? {
  start = wording.corrected(try needed_start(planned, work), kiln, work.glass.scale)
  "Segment 1 is for glass that's already at {start} or hotter."
}

fn cold_glass_note(planned: Schedule, work: Piece) -> Text? {
  if needed_start(planned, work) is none { return none }
  "Don't heat cold glass with it."
}

fn annealing_hold_note(planned: Schedule) -> Text? {
  if planned.heating.is_empty() { return none }
  "Segment {planned.hold_segment()} is the annealing hold."
}

fn drop_note(planned: Schedule) -> Text? {
  if planned.heating.is_empty() or not planned.has_full_segment() { return none }
  "Elapsed leaves out the drop to it."
}

fn merging_note(planned: Schedule) -> Text? {
  is_merged = planned.heating.size < planned.unmerged_heating.size
    or planned.cooling.size < planned.unmerged_cooling.size
  if not is_merged { return none }
  segments = planned.hold_segment() + planned.cooling.size
  added = estimates.text(estimates.minutes_added_by_merging(planned))
  "Stages were merged at the slower rate to fit {segments} segments, which adds {added}."
}

fn shaping_note(planned: Schedule, work: Piece, kiln: Controller) -> Text? {
  claim is_right(result, :shaping, planned, work, kiln)

  annealing = work.glass.annealing_temperature()
  added = shaping.added_minutes(planned.heating, planned.unmerged_heating, annealing)
  if added < shaping_minutes { return none }
  shaping_text(wording.corrected(annealing, kiln, work.glass.scale), minutes_text(added))
}

// The words have claims of their own, since proving them along with the exact time is too slow.
fn shaping_text(reading: Str, time: Str) -> Text {
  claim note_rules.read_as(result) == :shaping
  claim if not reading.has(' ') {
    note_rules.shaping_parts(result) is some((shown_reading, shown_time))
      and shown_reading == reading
      and shown_time == time
  }

  "Merging keeps the glass above {reading} for {time} longer, which may change its shape."
}

fn moved_hold_note(planned: Schedule, work: Piece, kiln: Controller) -> Text? {
  annealing = work.glass.annealing_temperature()
  if planned.hold_temperature == annealing { return none }
  "The hold is at {moved_text(planned.hold_temperature, annealing, kiln, work.glass.scale)}"
}

fn moved_end_note(planned: Schedule, work: Piece, kiln: Controller) -> Text? {
  final = work.glass.final_temperature()
  if last_target(planned) == final { return none }
  "The last target is {moved_text(last_target(planned), final, kiln, work.glass.scale)}"
}

fn hot_end_note(planned: Schedule, work: Piece, kiln: Controller) -> Text? {
  if last_target(planned) <= work.glass.scale.hot_above { return none }
  end = wording.corrected(last_target(planned), kiln, work.glass.scale)
  "The schedule ends at {end}. Nothing controls the cooling below that."
}

fn thin_piece_note(work: Piece) -> Text? {
  if not work.is_thinner_than_reference() { return none }
  reference = "{work.glass.reference} reference"
  "This piece is thinner than the {reference}. Check that the figures scale down."
}

fn last_target(planned: Schedule) -> Target { planned.cooling[planned.cooling.size - 1].bottom }

fn moved_text(target: Target, wanted: Temperature, kiln: Controller, scale: Scale) -> Text {
  "{wording.corrected(target, kiln, scale)}, "
    + "not {wording.corrected(wanted, kiln, scale)}, to fit the controller's steps."
}
