import ./samples { answer_for, fired_piece, piece_of, typical }
import ./units { Degrees }

// The lines that follow the two about segment 1.
fn last_notes(work: Piece, kiln: Controller = typical) -> Text {
  answer_for(work, kiln).cut_text("Don't heat cold glass with it.\n").1 else panic("it was refused")
}

test "the largest correction can be printed" {
  work = fired_piece("6mm", "heat to 1000000 at 100", scale: "F")
  text = answer_for(work, Controller { ..typical, correction: 90 })
  expect text.lines()[3].words().get(2) == "1000090"
  expect text.contains("\n\nTemperatures are as the controller reads them, 90°F high.\n")
}

test "a firing starts hot only above a real 50°C or 122°F, and its start is corrected but not rounded" {
  (scale, limit) = each(("C", 50), ("F", 122))
  correction = each(0, 10, -10)
  kiln = Controller { ..typical, temperature_step: 5, correction: Degrees(correction) }
  at_limit = fired_piece("6mm", "heat to 600 at 200", start: "{limit}", scale: scale)
  expect not answer_for(at_limit, kiln).contains("glass")

  above = fired_piece("6mm", "heat to 600 at 200", start: "{limit}.0001", scale: scale)
  expect answer_for(above, kiln).contains("""
    Segment 1 is for glass that's already at {limit + correction}.0001°{scale} or hotter.
    Don't heat cold glass with it.
    Segment 2 is the annealing hold.
    """)
}

test "a schedule with no merges mentions none" {
  expect not answer_for(piece_of("12mm"), Controller { ..typical, segments: 4 }).contains("merged")
}

test "exactly 14.5 minutes longer rounds up to a note, though floats put it just under" {
  kiln = Controller { ..typical, segments: 5, temperature_step: 0.0001 }
  climb = "heat to 538 at 180\nheat to"
  expect answer_for(fired_piece("6mm", "{climb} 625 at 360"), kiln).contains(" for 0h15m longer")
  just_under = answer_for(fired_piece("6mm", "{climb} 624.9999 at 360"), kiln)
  expect just_under.ends_with("to fit 5 segments, which adds 0h14m.\n")
}

test "only the time above the file's own annealing temperature counts, and warnings follow it" {
  work = fired_piece("6mm", "heat to 400 at 60\nheat to 600 at 120")
  kiln = Controller { ..typical, segments: 3, temperature_step: 25, correction: each(0, 25) }
  annealing = units.degrees_text(482 + kiln.correction)
  expect answer_for(work, kiln).contains(
    "\nMerging keeps the glass above {annealing}°C for 0h59m longer, which may change its shape.\n"
      + "The hold is at "
  )
}

test "a long merge that's all below the annealing temperature gets no note on shaping" {
  work = fired_piece("6mm", "heat to 100 at 10\nheat to 482 at 400 hold 5m\nheat to 800 at 400")
  text = answer_for(work, Controller { ..typical, segments: 4 })
  expect text.lines()[3].words().get(2) == "482" and not text.contains("Merging")
}

test "the longest time that merging could add can be printed" {
  work = fired_piece("6mm", "heat to 482 at 0.0001\nheat to 1000000 at 1000000")
  kiln = Controller {
    ..typical,
    segments: 3,
    rate_step: 0.0001,
    slowest_rate: 0.0001,
    fastest_rate: 1_000_000,
  }

  expect answer_for(work, kiln).contains(" for 9995179999h00m longer")
}

test "a target that moves by the least amount gets a note" {
  expect last_notes(piece_of("6mm", "cool to 21 at 80", "481.9999"))
    == "The hold is at 482°C, not 481.9999°C, to fit the controller's steps.\n"
  expect last_notes(piece_of("6mm", "cool to 0.0001 at 80"))
    == "The last target is 0°C, not 0.0001°C, to fit the controller's steps.\n"
}

test "a boundary that moves between two stages gets no note" {
  expect last_notes(piece_of("6mm", "cool to 427.5 at 80\ncool to 21 at 150")) == ""
}

test "a schedule ends hot only above 50°C or 122°F" {
  kiln = Controller { ..typical, temperature_step: 0.0001 }
  (scale, limit) = each(("C", 50), ("F", 122))
  at_limit = piece_of("6mm", "cool to {limit} at 80", scale: scale)
  expect last_notes(at_limit, kiln) == ""

  above = piece_of("6mm", "cool to {limit}.0001 at 80", scale: scale)
  expect last_notes(above, kiln)
    == "The schedule ends at {limit}.0001°{scale}. Nothing controls the cooling below that.\n"
}

test "whether a corrected schedule ends hot goes by the real temperature" {
  expect last_notes(piece_of("6mm", "cool to 45 at 80"), Controller { ..typical, correction: 10 })
    == ""
  expect last_notes(piece_of("6mm", "cool to 55 at 80"), Controller { ..typical, correction: -10 })
    == "The schedule ends at 45°C. Nothing controls the cooling below that.\n"
}

test "a piece is compared exactly with the reference, in either unit" {
  expect last_notes(piece_of(each("6mm", "6.0001mm", "0.2363in"))) == ""
  expect last_notes(piece_of(each("5.9999mm", "0.2362in")))
    == "This piece is thinner than the 6mm reference. Check that the figures scale down.\n"
}
