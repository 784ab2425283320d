import ./obstacles { Obstacle }
import ./samples { fired_piece, heating_summary, piece_of, typical }

fn summary(work: Piece, kiln: Controller) -> Text {
  planned = plan(work, kiln)
  var parts: List<Text> = ["{planned.hold} at {units.degrees_text(planned.hold_temperature)}"]
  for ramp in planned.cooling {
    parts.push("{units.rate_text(ramp.rate)} to {units.degrees_text(ramp.bottom)}")
  }

  parts.join(", ")
}

fn obstacles_to(work: Piece, kiln: Controller) -> List<Obstacle> {
  _ = plan(work, kiln) catch refusal { return refusal.obstacles }
  []
}

test "with just enough segments, each stage has its own" {
  expect summary(piece_of("12mm"), Controller { ..typical, segments: 4 })
    == "4h00m at 482, 20 to 427, 37 to 371, 125 to 21"
}

test "the hold takes a segment, and stages merge to fit the rest" {
  expect summary(piece_of("12mm"), Controller { ..typical, segments: 3 })
    == "4h00m at 482, 20 to 371, 125 to 21"
  expect summary(piece_of("12mm"), Controller { ..typical, segments: 2 })
    == "4h00m at 482, 20 to 21"
}

test "merges are chosen by the rounded rates" {
  // Before rounding, merging the last two would be cheaper. After it, the first two cost nothing.
  work = piece_of("6mm", "cool to 400 at 10\ncool to 300 at 19\ncool to 290 at 20")
  expect summary(work, Controller { ..typical, segments: 3, rate_step: 10, slowest_rate: 10 })
    == "1h00m at 482, 10 to 300, 20 to 290"
}

test "an annealing temperature between two steps is rounded up" {
  expect summary(piece_of("6mm"), Controller { ..typical, temperature_step: 5 })
    == "1h00m at 485, 80 to 425, 150 to 370, 500 to 20"
}

test "a thin piece cools no faster than the controller can be set" {
  expect summary(piece_of("1mm"), typical) == "0h02m at 482, 2880 to 427, 5400 to 371, 9999 to 21"
}

test "a controller that's exactly at its limits is accepted" {
  kiln = Controller { ..typical, slowest_rate: 20, longest_hold: Hold { minutes: 240 } }
  expect obstacles_to(piece_of("12mm"), kiln) == []
  expect obstacles_to(piece_of("12.0001mm"), kiln)
    == [:annealing_hold_too_long, :cooling_too_slow(0)]
}

test "a refusal lists every obstacle" {
  expect obstacles_to(piece_of("100mm"), Controller { ..typical, segments: 1 })
    == [:too_few_segments, :annealing_hold_too_long, :cooling_too_slow(0), :cooling_too_slow(1)]
}

fn heating_of(work: Piece, kiln: Controller) -> Text { heating_summary(plan(work, kiln).heating) }

test "a firing with just enough segments keeps every stage" {
  expect heating_of(fired_piece("12mm"), typical)
    == "41 to 150, 55 to 538, 333 to 677 for 0h30m, 333 to 804 for 0h10m"
  expect summary(fired_piece("12mm"), typical) == "4h00m at 482, 20 to 427, 37 to 371, 125 to 21"
}

test "with the fewest segments, only the holds and the top are kept" {
  kiln = Controller { ..typical, segments: 4 }
  expect heating_of(fired_piece("12mm"), kiln) == "41 to 677 for 0h30m, 333 to 804 for 0h10m"
  expect summary(fired_piece("12mm"), kiln) == "4h00m at 482, 20 to 21"
  expect obstacles_to(fired_piece("12mm"), Controller { ..kiln, segments: 3 })
    == [:too_few_segments]
}

test "heating that ends at the annealing hold's target with no hold saves a segment" {
  kiln = Controller { ..typical, segments: 2, temperature_step: 5 }
  planned = plan(fired_piece("6mm", "heat to 485 at 200"), kiln)
  expect (planned.has_full_segment(), planned.hold_segment()) == (false, 1)

  other = fired_piece("6mm", each("heat to 490 at 200", "heat to 485 at 200 hold 1m"))
  expect obstacles_to(other, kiln) == [:too_few_segments]
  expect plan(other, Controller { ..kiln, segments: 3 }).hold_segment() == 2
}

test "a firing that's exactly at the controller's limits is accepted" {
  kiln = Controller { ..typical, slowest_rate: 20, longest_hold: Hold { minutes: 240 } }
  expect obstacles_to(fired_piece("12mm", "heat to 600 at 80 hold 4h"), kiln) == []
  expect obstacles_to(fired_piece("12mm", "heat to 600.0001 at 79.9999 hold 241m"), kiln)
    == [:heating_too_slow(0), :heating_target_off_steps(0), :heating_hold_too_long(0)]
}

test "a target that's off the steps is refused, even if it could be merged away" {
  work = fired_piece("6mm", "heat to 100.5 at 200\nheat to 600 at 200")
  expect obstacles_to(work, Controller { ..typical, segments: 3 }) == [:heating_target_off_steps(0)]
}

test "a correction that's off the steps moves the real targets, each the safe way" {
  expect summary(piece_of("6mm"), Controller { ..typical, temperature_step: 5, correction: 2 })
    == "1h00m at 483, 80 to 423, 150 to 368, 500 to 18"
}

test "a heating target has to be on the steps once it's corrected" {
  kiln = Controller { ..typical, temperature_step: 5, correction: 1 }
  expect heating_of(fired_piece("6mm", "heat to 804 at 200"), kiln) == "200 to 804"
  expect obstacles_to(fired_piece("6mm", "heat to 805 at 200"), kiln)
    == [:heating_target_off_steps(0)]
}

test "a target may be corrected down to zero, but no further" {
  kiln = Controller { ..typical, temperature_step: each(0.0001, 1, 5) }
  expect obstacles_to(piece_of("6mm"), Controller { ..kiln, correction: -21 }) == []
  expect obstacles_to(piece_of("6mm"), Controller { ..kiln, correction: -21.0001 })
    == [:target_below_zero]
}

test "a heating target below zero is refused, even if it could be merged away, but a start isn't" {
  work = fired_piece("6mm", "heat to 10 at 200\nheat to 600 at 200", start: "0")
  kiln = Controller { ..typical, segments: each(3, 8) }
  expect obstacles_to(work, Controller { ..kiln, correction: -10 }) == []
  expect obstacles_to(work, Controller { ..kiln, correction: -11 }) == [:target_below_zero]
}
