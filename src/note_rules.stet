// States, for the claims, when each note is due and what it has to say. It's kept apart from the
// code that writes the notes, so that one slip can't change both.
import ./controller { Controller, Target }
import ./layout
import ./notes { Note }
import ./piece { Piece }
import ./schedule { Schedule }
import ./shaping
import ./units { Degrees }

// Each note that's due has one line, in this order, and there's no other line.
pub spec fn are_complete(
  lines: [List<u8>],
  planned: Schedule,
  work: Piece,
  kiln: Controller,
) -> Bool {
  opaque
  order: List<Note> = [
    :correction,
    :hot_start,
    :cold_glass,
    :annealing_hold,
    :drop,
    :merging,
    :shaping,
    :moved_hold,
    :moved_end,
    :hot_end,
    :thin_piece,
  ]
  planned.cooling.size > 0 and cover(lines, order, planned, work, kiln)
}

// The same, for just the notes in `order`.
pub spec fn cover(
  lines: [List<u8>],
  order: [Note],
  planned: Schedule,
  work: Piece,
  kiln: Controller,
) -> Bool {
  due = order.filter(note => is_due(note, planned, work, kiln))
  lines.size == due.size and every i, note in due { states(lines[i], note, planned, work, kiln) }
}

// There's a line exactly when the note is due, and it states the note.
pub spec fn is_right(
  line: Text?,
  note: Note,
  planned: Schedule,
  work: Piece,
  kiln: Controller,
) -> Bool {
  (line is not none) == is_due(note, planned, work, kiln)
    and if line is some(text) {
      layout.is_one_line(text) and states(text, note, planned, work, kiln)
    }
}

spec fn is_due(note: Note, planned: Schedule, work: Piece, kiln: Controller) -> Bool {
  opaque
  stages = work.glass.stages
  match note {
    :correction => kiln.correction != 0
    :hot_start | :cold_glass => hot_start(planned, work) is not none
    :annealing_hold => planned.heating.size > 0
    :drop => planned.heating.size > 0 and not planned.anneals_on_arrival()
    :merging => planned.heating.size < planned.unmerged_heating.size
      or planned.cooling.size < planned.unmerged_cooling.size
    :shaping => noted_minutes(planned, work) is not none
    :moved_hold => planned.hold_temperature != stages[0].top
    :moved_end =>
      planned.cooling.last() is some(last) and last.bottom != stages[stages.size - 1].bottom
    :hot_end => planned.cooling.last() is some(last) and is_hot(last.bottom, work)
    :thin_piece => piece.exact_length(work.thickness) < piece.exact_length(work.glass.reference)
  }
}

// The line reads as this note and no other. Three of the notes have to have the right numbers too.
spec fn states(line: [u8], note: Note, planned: Schedule, work: Piece, kiln: Controller) -> Bool {
  opaque
  read_as(line) == note and match note {
    :correction => states_correction(line, work, kiln)
    :hot_start => hot_start(planned, work) is some(start)
      and states_start(line, start.units + kiln.correction.units, work)
    :shaping =>
      noted_minutes(planned, work) is some(minutes) and states_shaping(line, minutes, work, kiln)
    else => true
  }
}

// The note that a reader would take this line for.
pub spec fn read_as(line: [u8]) -> Note? {
  if line.starts_with("Temperatures ") { return :correction }
  if line.starts_with("Segment ") {
    return if line.ends_with(" or hotter.") { :hot_start } else { :annealing_hold }
  }

  if line == "Don't heat cold glass with it." { return :cold_glass }
  if line.starts_with("Elapsed ") { return :drop }
  if line.starts_with("Stages were merged ") { return :merging }
  if line.starts_with("Merging ") { return :shaping }
  if line.starts_with("The hold is at ") { return :moved_hold }
  if line.starts_with("The last target is ") { return :moved_end }
  if line.starts_with("The schedule ends at ") { return :hot_end }
  if line.starts_with("This piece is thinner than ") { return :thin_piece }
  none
}

// Without heating, the glass is always hot already. `plan` claims that any heating begins at the
// firing's `start`.
spec fn hot_start(planned: Schedule, work: Piece) -> Target? {
  first = planned.heating.first() else return planned.hold_temperature
  if is_hot(first.bottom, work) { first.bottom } else { none }
}

spec fn is_hot(real: Degrees, work: Piece) -> Bool {
  real.units > if work.glass.scale is :celsius { 50_0000 } else { 122_0000 }
}

spec fn noted_minutes(planned: Schedule, work: Piece) -> Int? {
  annealing = work.glass.stages[0].top
  minutes = shaping.exact_added_minutes(planned.heating, planned.unmerged_heating, annealing)
  if minutes >= 15 { minutes } else { none }
}

spec fn states_correction(line: [u8], work: Piece, kiln: Controller) -> Bool {
  opaque
  rest = line.strip_prefix("Temperatures are as the controller reads them, ") else return false
  amount = rest.strip_suffix(if kiln.correction > 0 { " high." } else { " low." }) else return false
  degrees_shown(amount, work) == kiln.correction.units.abs()
}

spec fn states_start(line: [u8], reading_units: Int, work: Piece) -> Bool {
  opaque
  rest = line.strip_prefix("Segment 1 is for glass that's already at ") else return false
  amount = rest.strip_suffix(" or hotter.") else return false
  degrees_shown(amount, work) == reading_units
}

spec fn states_shaping(line: [u8], minutes: Int, work: Piece, kiln: Controller) -> Bool {
  (amount, time) = shaping_parts(line) else return false
  degrees_shown(amount, work) == work.glass.stages[0].top.units + kiln.correction.units
    and units.minutes_shown(time) == minutes
}

// The temperature and the time that the note on shaping gives.
pub spec fn shaping_parts(line: [u8]) -> ([u8], [u8])? {
  opaque
  rest = try line.strip_prefix("Merging keeps the glass above ")
  middle = try rest.strip_suffix(" longer, which may change its shape.")
  (amount, some(after_amount)) = middle.cut(' ') else return none
  (amount, try after_amount.strip_prefix("for "))
}

// The ten-thousandths in a temperature such as 482°C, which has to be in the glass's scale.
spec fn degrees_shown(text: [u8], work: Piece) -> Int? {
  units.number_shown(try text.strip_suffix(if work.glass.scale is :celsius { "°C" } else { "°F" }))
}
