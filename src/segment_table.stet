// The table of the segments that the user keys in.
import ./controller { Controller }
import ./estimates
import ./layout
import ./schedule { Schedule }
import ./units { Degrees, Hold, Rate, Scale, degrees_text, minutes_text, rate_text }

pub fn lines_for(planned: Schedule, kiln: Controller, scale: Scale) -> List<Text> {
  claim shows(result, planned, kiln)
  claim every line in result { layout.is_one_line(line) }

  layout.right_aligned(segment_rows(planned, kiln, scale))
}

// The headings, and then the cells of each segment.
fn segment_rows(planned: Schedule, kiln: Controller, scale: Scale) -> List<List<Text>> {
  claim result.size == 1 + planned.segment_count()
  claim every cell in result[0] { layout.is_one_line(cell) }
  claim every row in result[1..] {
    every cell in row { units.is_word(cell) }
  }

  claim shows_segments(result[1..], planned, kiln)

  var rows: List<List<Text>> = [
    ["Segment", "Rate {scale.symbol}/h", "Target {scale.symbol}", "Hold", "Elapsed"],
  ]
  var elapsed = 0.0
  for index, stage in planned.heating {
    hold = if index + 1 == planned.hold_segment() { some(planned.hold) } else { stage.hold }
    elapsed += estimates.heating_minutes(stage) + F64(hold?.minutes else 0)
    rows.push(segment_row(rows.size, stage.rate, kiln.reading(stage.top), hold, elapsed))
  }

  if planned.has_full_segment() {
    elapsed += F64(planned.hold.minutes)
    target = kiln.reading(planned.hold_temperature)
    rows.push(segment_row(rows.size, none, target, planned.hold, elapsed))
  }

  for ramp in planned.cooling {
    elapsed += estimates.cooling_minutes(ramp)
    rows.push(segment_row(rows.size, ramp.rate, kiln.reading(ramp.bottom), none, elapsed))
  }

  rows
}

// With no rate, the segment goes as fast as the kiln can.
fn segment_row(
  number: Size,
  rate: Rate?,
  target: Degrees,
  hold: Hold?,
  elapsed: F64,
) -> List<Text> {
  claim shows_segment(result, number, rate, target.units, hold)
  claim every cell in result { units.is_word(cell) }

  rate_cell = if rate is some(per_hour) { rate_text(per_hour) } else { "full" }
  hold_cell = if hold is some(time) { minutes_text(time.minutes) } else { "-" }
  ["{number}", rate_cell, degrees_text(target), hold_cell, estimates.text(elapsed)]
}

// The rest of this file states what `lines_for` claims.

// After the headings, each segment has a line, in order.
pub spec fn shows(lines: [List<u8>], planned: Schedule, kiln: Controller) -> Bool {
  lines.size > 0 and shows_segments(lines[1..].map(line => line.word_list()), planned, kiln)
}

// The heating, then the annealing hold, and then the cooling. Each target has the correction added.
spec fn shows_segments(rows: [List<List<u8>>], planned: Schedule, kiln: Controller) -> Bool {
  added = kiln.correction.units
  heated = planned.heating.size
  held = heated + Int(not planned.anneals_on_arrival())
  rows.size == planned.segment_count()
    and (every i, stage in planned.heating {
      hold = if i + 1 == held { some(planned.hold) } else { stage.hold }
      shows_segment(rows[i], i + 1, stage.rate, stage.top.units + added, hold)
    })
    and (if held > heated {
      shows_segment(rows[heated], held, none, planned.hold_temperature.units + added, planned.hold)
    })
    and every i, ramp in planned.cooling {
      shows_segment(rows[held + i], held + i + 1, ramp.rate, ramp.bottom.units + added, none)
    }
}

spec fn shows_segment(
  cells: [List<u8>],
  number: Int,
  rate: Rate?,
  target_units: Int,
  hold: Hold?,
) -> Bool {
  cells.size == 5
    and cells[0] == signed_decimal(number)
    and (if rate is some(per_hour) {
      units.number_shown(cells[1]) == per_hour.units
    } else {
      cells[1] == "full"
    })
    and units.number_shown(cells[2]) == target_units
    and if hold is some(time) {
      units.minutes_shown(cells[3]) == time.minutes
    } else {
      cells[3] == "-"
    }
}
