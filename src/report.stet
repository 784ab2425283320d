// Puts together the text of a schedule: its title, its table and its notes.
import ./controller { Controller }
import ./layout
import ./note_rules
import ./notes
import ./piece { Piece }
import ./schedule { Schedule }
import ./segment_table

// The plan is in real temperatures, and each is printed as the controller reads it.
pub fn schedule_text(planned: Schedule, work: Piece, kiln: Controller) -> Text {
  claim shows(result.bytes, planned, work, kiln)

  kind = if planned.heating.is_empty() { "Annealing" } else { "Firing" }
  title = "{kind} schedule for a piece {work.thickness} thick"
  table = segment_table.lines_for(planned, kiln, work.glass.scale)
  layout.as_lines([title, ""] + table + [""] + notes.lines_for(planned, work, kiln))
}

// The table follows the title and a blank line. After another blank line, the rest is the notes.
pub spec fn shows(text: [u8], planned: Schedule, work: Piece, kiln: Controller) -> Bool {
  lines = text.line_list()
  headings = 2
  gap = headings + 1 + planned.segment_count()
  lines.size > gap
    and segment_table.shows(lines[headings..gap], planned, kiln)
    and lines[gap] == ""
    and note_rules.are_complete(lines[gap + 1..], planned, work, kiln)
}
