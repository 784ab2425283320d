// Lays out text, with proofs that a reader sees the same lines and cells. std's `format_table` has
// no claims.
import ./units { is_word }

pub spec fn is_one_line(text: [u8]) -> Bool {
  every byte in text { byte != '\n' and byte != '\r' }
}

// A line for each row, with two spaces between columns.
pub fn right_aligned(rows: [List<Text>]) -> List<Text> {
  require rows.size > 0, rows.all(row => row.size == rows[0].size)

  claim result.size == rows.size
  claim every i, row in rows {
    if every cell in row { is_one_line(cell) } { is_one_line(result[i]) }
  }

  claim every i, row in rows {
    if every cell in row { is_word(cell) } { result[i].word_list() == row }
  }

  var widths = List.filled(rows[0].size, 0)
  for row in rows {
    for column, cell in row { widths[column] = max(widths[column], cell.char_count()) }
  }

  rows.map(row => padded_line(row, widths))
}

fn padded_line(cells: [Text], widths: [Int]) -> Text {
  require cells.size == widths.size

  claim if every cell in cells { is_one_line(cell) } { is_one_line(result) }
  claim if every cell in cells { is_word(cell) } { result.word_list() == cells }

  var line = ""
  for column, cell in cells {
    invariant if column == 0 { line == "" }

    gap = if column == 0 { 0 } else { 2 }
    spaces = " ".repeat(gap + max(widths[column] - cell.char_count(), 0))
    proof one_more_word(line.bytes, spaces.bytes, cell.bytes)
    line += spaces
    line += cell
  }

  line
}

pub fn as_lines(lines: [Text]) -> Text {
  proved require lines.size > 0 and every line in lines { is_one_line(line) }

  claim result.line_list() == lines

  "{lines.join("\n")}\n"
}

proof fn one_more_word(line: [u8], spaces: [u8], word: [u8]) {
  require every byte in spaces { byte == ' ' }
  require line.size == 0 or spaces.size > 0
  decreases line.size

  claim if is_word(word) {
    (line + spaces + word).word_list() == line.word_list() + [word]
  }

  spec start = line.word_start(0)
  if is_word(word) and start < line.size {
    one_more_word(line[line.word_end(start + 1)..], spaces, word)
  }
}
