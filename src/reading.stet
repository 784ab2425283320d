// What the user's files have in common: their comments, their values and their mistakes.
import ./units { Hold, Rate, Scale, Temperature, Thickness }

// `line_number` is none if the mistake is that a line is missing.
pub data FileError { line_number: Int?, message: Text }
pub data LineError { message: Text }

pub fn missing(example: Str) -> FileError {
  FileError { line_number: none, message: "a line like `{example}` is missing" }
}

pub fn invalid(what: Str, form: Str) -> LineError { LineError { message: "{what} must be {form}" } }

// Editors may end a line at these too, and show the rest of a comment as a line of its own.
const other_line_breaks: List<Text> = ["\r", "\u{b}", "\u{c}", "\u{85}", "\u{2028}", "\u{2029}"]

pub fn without_comment(line: Str) -> Str {
  claim succeeds == not may_hide_a_line(line)
  claim if succeeds { result == line.cut('#').0 }

  (content, comment) = line.cut('#')
  if other_line_breaks.any(line_break => (comment else "").trim_end().contains(line_break)) {
    fail LineError { message: "this comment has a line break that isn't LF or CR LF" }
  }

  content
}

pub fn parse_scale(text: Str) -> Scale {
  Scale.all.first_where(known => known.letter == text) else fail invalid("the scale", "C or F")
}

pub fn parse_temperature(text: Str) -> Temperature {
  units.read_temperature(text) else fail invalid("the temperature", units.temperature_form)
}

pub fn parse_rate(text: Str) -> Rate {
  units.read_rate(text) else fail invalid("the rate", units.rate_form)
}

pub fn parse_hold(text: Str) -> Hold {
  Hold.read(text) else fail invalid("the hold", units.hold_form)
}

pub fn parse_reference(text: Str) -> Thickness {
  Thickness.read(text) else fail invalid("the reference", units.thickness_form)
}

pub fn set_once<T>(edit property: T?, keyword: Str, take value: T) {
  if property is not none { fail LineError { message: "`{keyword}` is given twice" } }
  property = value
}

pub spec fn may_hide_a_line(line: Str) -> Bool {
  line.cut('#').1 is some(comment)
    and other_line_breaks.any(line_break => comment.trim_end().contains(line_break))
}

// A proof's bytes have no limit on their size, and a real text's do.
pub spec fn as_text(bytes: [u8]) -> Str? {
  if bytes.size <= Size.max_items() { bytes.utf8() } else { none }
}
