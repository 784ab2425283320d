import ./edits { check_damaged, mistake_from }

const sample = """
  # A comment
  scale C
  reference 6mm
  anneal 482
  hold 1h  # at the reference thickness

  cool to 427 at 83
  cool to 371 at 150.5
  """

// The mistake in the sample after one edit.
fn mistake(original: Str, replacement: Str) -> (Int?, Text)? {
  mistake_from(() => parse(sample.replace(original, replacement)))
}

test "each stage starts where the one before it ends" {
  expect parse(sample) == Glass {
    scale: :celsius,
    reference: Thickness { amount: 6, unit: :millimeter },
    hold: Hold { minutes: 60 },
    stages: [
      Stage { top: 482, bottom: 427, rate: 83 },
      Stage { top: 427, bottom: 371, rate: 150.5 },
    ],
  }
}

test "a file from another editor reads the same" {
  expect parse("\u{feff}" + sample.replace("\n", "\r\n").replace(" ", " \t")) == parse(sample)
}

test "a missing line is named" {
  expect mistake("scale", "#") == (none, "a line like `scale C` is missing")
  expect mistake("reference", "#") == (none, "a line like `reference 6mm` is missing")
  expect mistake("hold", "#") == (none, "a line like `hold 1h` is missing")
  expect mistake("cool", "#") == (none, "a line like `cool to 427 at 83` is missing")
  expect parse("scale F\nreference 1in\nhold 1h") fails FileError {
    message: "a line like `anneal 482` is missing",
    ..,
  }

  expect parse("") fails FileError { line_number: none, .. }
}

test "a second value never replaces the first" {
  for line in ["scale F", "reference 1in", "anneal 500", "hold 2h"] {
    expect mistake("\n\n", "\n{line}\n") == (6, "`{line.cut(' ').0}` is given twice")
  }
}

test "a bad value is reported with its line" {
  expect mistake("scale C", "scale K") == (2, "the scale must be C or F")
  expect mistake("6mm", "6") == (3, "the reference must be {units.thickness_form}")
  expect mistake("482", each("48 2", "")) == (4, "the temperature must be {units.temperature_form}")
  expect mistake("1h", "60") == (5, "the hold must be {units.hold_form}")
  expect mistake("83", each("0", "-83")) == (7, "the rate must be {units.rate_form}")
}

test "a hold that's just over a whole minute is a mistake, and isn't cut short" {
  expect mistake("1h", each("1.0000000001h", "1h 0.0000001s", "1h 999ns"))
    == (5, "the hold must be {units.hold_form}")
}

test "a decimal point in a hold's comment isn't a mistake" {
  expect mistake("1h", "1h30m  # shown as 1.30") is none
}

test "a line that isn't understood is never skipped" {
  expect mistake("cool to 371", "col to 371")
    == (8, "expected scale, reference, anneal, hold or cool")
  expect mistake("at 83", each("", "at 83 hold 1h"))
    == (7, "expected `cool to TEMPERATURE at RATE`")
}

// An editor may show any of these as the end of a line. If the comment ran on past it, the slow
// stage would be lost, and the next one's rate would cover its temperatures.
test "a comment can't hide the line after it" {
  line_break = each("\r", "\u{b}", "\u{c}", "\u{85}", "\u{2028}", "\u{2029}")
  expect mistake("cool to 427", "# slowly{line_break}cool to 427")
    == (7, "this comment has a line break that isn't LF or CR LF")
}

test "a spare CR at the end of a comment hides nothing" {
  expect parse(sample.replace("\n", "\r\r\n")) == parse(sample)
}

test "stages have to go down from the annealing temperature" {
  expect mistake("427", "482") == (7, "this stage has to end below 482, where it starts")
  expect mistake("371", "430") == (8, "this stage has to end below 427, where it starts")
  expect mistake("anneal", "#") == (7, "the `anneal` line has to come before the stages")
}

test "a damaged file is read or refused, without a panic" (position: u16, new_byte: u8?) {
  check_damaged(sample, position, new_byte, parse)
}
