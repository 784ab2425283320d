import ./edits { check_damaged, mistake_from }
import ./samples { piece_of }

const sample = """
  # A comment
  scale C
  reference 6mm
  start 21.5

  heat to 150 at 167
  heat to 677 at 333.5 hold 30m  # to let the air out
  # The end
  """

// The glass is in Celsius, and anneals at 482.
fn parsed(text: Str) -> Firing { parse(text, piece_of("6mm").glass) }

// The mistake in the sample after one edit.
fn mistake(original: Str, replacement: Str) -> (Int?, Text)? {
  mistake_from(() => parsed(sample.replace(original, replacement)))
}

test "each stage starts where the one before it ends, and may hold" {
  expect parsed(sample) == Firing {
    reference: Thickness { amount: 6, unit: :millimeter },
    stages: [
      HeatingStage { bottom: 21.5, top: 150, rate: 167, hold: none },
      HeatingStage { bottom: 150, top: 677, rate: 333.5, hold: Hold { minutes: 30 } },
    ],
  }
}

test "a file from another editor reads the same" {
  expect parsed("\u{feff}" + sample.replace("\n", "\r\n").replace(" ", " \t")) == parsed(sample)
}

test "a hold is written as in a glass file" {
  expect parsed(sample.replace("30m", each("1h30m", "1h 30m", "90 min"))).stages[1].hold
    == Hold { minutes: 90 }
}

test "a hold that a glass file wouldn't take is a mistake" {
  expect mistake("30m", each("1.30h", "30.0m", "30", "0m", "", "30m hold 1h"))
    == (7, "the hold must be {units.hold_form}")
}

test "a missing line is named" {
  expect mistake("scale", "#") == (none, "a line like `scale C` is missing")
  expect mistake("reference", "#") == (none, "a line like `reference 6mm` is missing")
  expect mistake("heat", "#") == (none, "a line like `heat to 538 at 222` is missing")
  expect parsed("scale C\nreference 1in") fails FileError {
    line_number: none,
    message: "a line like `start 21` is missing",
  }
}

test "a second value never replaces the first" {
  for line in ["scale C", "reference 1in", "start 20"] {
    expect mistake("# The end", line) == (8, "`{line.cut(' ').0}` is given twice")
  }
}

test "a bad value is reported with its line" {
  expect mistake("scale C", "scale K") == (2, "the scale must be C or F")
  expect mistake("6mm", "6") == (3, "the reference must be {units.thickness_form}")
  expect mistake("21.5", "-1") == (4, "the temperature must be {units.temperature_form}")
  expect mistake("150", "150C") == (6, "the temperature must be {units.temperature_form}")
  expect mistake("167", each("0", "full")) == (6, "the rate must be {units.rate_form}")
}

test "the scale has to be the glass file's" {
  expect mistake("scale C", "scale F") == (2, "the scale must be C, as in the glass file")
}

test "a line that isn't understood is never skipped" {
  expect mistake("# The end", each("cool to 21 at 80", "hold 10m", "anneal 482"))
    == (8, "expected scale, reference, start or heat")
  expect mistake("at 167", each("", "at 167 10m", "at 167 soak 10m", "hold 10m at 167"))
    == (6, stage_form)
}

test "a comment can't hide the line after it" {
  expect mistake("heat to 150", "# slowly\rheat to 150")
    == (6, "this comment has a line break that isn't LF or CR LF")
}

test "stages have to go up from the start" {
  expect mistake("150", "21.5") == (6, "this stage has to end above 21.5, where it starts")
  expect mistake("150", "700") == (7, "this stage has to end above 700, where it starts")
  expect mistake("start", "#") == (6, "the `start` line has to come before the stages")
}

test "the last stage has to reach the annealing temperature" {
  expect mistake("677", "482") is none
  expect mistake("677", "481.9999")
    == (7, "the last stage has to end at or above 482, the annealing temperature")
}

test "a damaged file is read or refused, without a panic" (position: u16, new_byte: u8?) {
  check_damaged(sample, position, new_byte, parsed)
}
