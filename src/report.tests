import ./samples { answer_for, fired_piece, piece_of, typical }
import ./controller { SegmentCount, TemperatureStep }
import ./corrections { Correction }
import ./units { Hold, Rate, Temperature, Thickness }

test "a schedule has a row for each segment, and says what merging cost" {
  expect answer_for(piece_of("12mm"), Controller { ..typical, segments: 3 }) == """
    Annealing schedule for a piece 12mm thick

    Segment  Rate °C/h  Target °C   Hold  Elapsed
          1       full        482  4h00m    4h00m
          2         20        371      -    9h33m
          3        125         21      -   12h21m

    Segment 1 is for glass that's already at 482°C or hotter.
    Don't heat cold glass with it.
    Stages were merged at the slower rate to fit 3 segments, which adds 1h17m.

    """
}

test "fractions in rates and targets are printed in full, with the zeros that lead them" {
  work = piece_of("6mm", "cool to 427.0625 at 8.05\ncool to 20.5 at 100.0001", "482.25")
  kiln = Controller { ..typical, temperature_step: 0.0625, rate_step: 0.0001, slowest_rate: 0.0001 }
  expect answer_for(work, kiln) == """
    Annealing schedule for a piece 6mm thick

    Segment  Rate °C/h  Target °C   Hold  Elapsed
          1       full     482.25  1h00m    1h00m
          2       8.05   427.0625      -    7h51m
          3   100.0001       20.5      -   11h55m

    Segment 1 is for glass that's already at 482.25°C or hotter.
    Don't heat cold glass with it.

    """
}

test "a firing counts its heating and its holds, but not the drop" {
  work = fired_piece("6mm", "heat to 321 at 100\nheat to 521 at 200 hold 15m\nheat to 821 at 600")
  expect answer_for(work, Controller { ..typical, segments: 5 }) == """
    Firing schedule for a piece 6mm thick

    Segment  Rate °C/h  Target °C   Hold  Elapsed
          1        100        521  0h15m    5h15m
          2        600        821      -    5h45m
          3       full        482  1h00m    6h45m
          4         80        371      -    8h08m
          5        500         21      -    8h50m

    Segment 3 is the annealing hold.
    Elapsed leaves out the drop to it.
    Stages were merged at the slower rate to fit 5 segments, which adds 1h20m.

    """
}

test "the annealing hold never replaces a hold of the firing's at the same temperature" {
  expect answer_for(fired_piece("6mm", "heat to 482 at 461 hold 5m"), typical)
      .lines()[3..5]
      .join("\n")
    == """
            1        461        482  0h05m    1h05m
            2       full        482  1h00m    2h05m
      """
}

test "the slowest possible schedule can be printed" {
  work = piece_of("6mm", "cool to 0 at 0.0001", "1000000")
  kiln = Controller {
    ..typical,
    temperature_step: 999_999,
    rate_step: 0.0001,
    slowest_rate: 0.0001,
  }

  expect answer_for(work, kiln).contains(" 19999980001h00m\n")
}

test "a start between the annealing temperature and its target isn't slowed" {
  work = fired_piece("12mm", "heat to 600 at 200", start: "483")
  expect answer_for(work, Controller { ..typical, temperature_step: 5 })
      .lines()[3]
      .words()
      .list()
      .join(" ")
    == "1 200 600 - 0h35m"
}

test "the slowest possible firing can be printed" {
  work = fired_piece("6mm", "heat to 1000000 at 0.0001 hold 10000h")
  kiln = Controller {
    ..typical,
    rate_step: 0.0001,
    slowest_rate: 0.0001,
    longest_hold: Hold { minutes: 600_000 },
  }

  expect answer_for(work, kiln).contains(" 10000h00m  9999800000h00m\n")
}

test "numbers from anywhere in their ranges get a schedule or a refusal" (
  boundaries: List<(Temperature, Rate)>,
  thickness: Thickness?,
  segments: SegmentCount,
  temperature_step: TemperatureStep,
  correction: Correction,
) {
  var stages = "", top: Temperature = 1_000_000
  for (bottom, rate) in reverse boundaries.sorted_by(boundary => boundary.0) {
    if bottom < top { stages += "cool to {bottom} at {rate}\n" }
    top = bottom
  }

  if stages.is_empty() { return }
  work = piece_of(if thickness is some(given) { "{given}" } else { "6mm" }, stages, "1000000")
  kiln = Controller {
    ..typical,
    segments,
    temperature_step,
    rate_step: 0.0001,
    slowest_rate: 0.0001,
    fastest_rate: 1_000_000,
  }

  for text in [answer_for(work, kiln), answer_for(work, Controller { ..kiln, correction })] {
    expect text.starts_with("Annealing schedule") or text.contains("thick:\n- ")
  }
}
