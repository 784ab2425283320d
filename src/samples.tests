// Values that several modules' tests start from.
import ./controller { Controller, Target }
import ./firing { HeatingStage }
import ./glass
import ./piece { Piece }
import ./ramps { Ramp }
import ./refusals
import ./report
import ./schedule
import ./units { Hold, Rate, Thickness }

pub const three_stages = "cool to 427 at 80\ncool to 371 at 150\ncool to 21 at 500"

pub const full_fuse_stages = """
  heat to 150 at 167
  heat to 538 at 222
  heat to 677 at 333 hold 30m
  heat to 804 at 333 hold 10m
  """

pub fn glass_file(
  stages: Str = three_stages,
  anneal: Str = "482",
  scale: Str = "C",
  reference: Str = "6mm",
  hold: Str = "1h",
) -> Text {
  "scale {scale}\nreference {reference}\nanneal {anneal}\nhold {hold}\n{stages}"
}

pub fn firing_file(
  stages: Str,
  start: Str = "21",
  scale: Str = "C",
  reference: Str = "6mm",
) -> Text {
  "scale {scale}\nreference {reference}\nstart {start}\n{stages}"
}

// A piece of a glass that's held for an hour at 6mm.
pub fn piece_of(
  thickness: Str,
  stages: Str = three_stages,
  anneal: Str = "482",
  scale: Str = "C",
) -> Piece {
  Piece {
    glass: glass.parse(glass_file(stages, anneal, scale)),
    thickness: Thickness.read(thickness) else panic("a test gave a bad thickness"),
  }
}

// A piece of the same glass that's heated first. `reference` is the firing's.
pub fn fired_piece(
  thickness: Str,
  heating: Str = full_fuse_stages,
  start: Str = "21",
  scale: Str = "C",
  reference: Str = "6mm",
) -> Piece {
  work = piece_of(thickness, scale: scale)
  Piece { ..work, firing: firing.parse(firing_file(heating, start, scale, reference), work.glass) }
}

// Whole degrees, whole degrees an hour and whole minutes, with segments to spare.
pub const typical = Controller {
  segments: 8,
  temperature_step: 1,
  rate_step: 1,
  slowest_rate: 1,
  fastest_rate: 9999,
  hold_step: Hold { minutes: 1 },
  longest_hold: Hold { minutes: 5999 },
}

// The text of the schedule, or of the refusal.
pub fn answer_for(work: Piece, kiln: Controller) -> Text {
  planned = schedule.plan(work, kiln) catch refusal {
    return refusals.refusal_text(refusal, work, kiln)
  }

  report.schedule_text(planned, work, kiln)
}

// Ramps down from `start`, each given as its end and its rate.
pub fn ramps_from(start: Target, steps: [(Target, Rate)]) -> List<Ramp> {
  var made = List<Ramp>()
  for (bottom, rate) in steps {
    made.push(Ramp { top: made.last()?.bottom else start, bottom, rate })
  }

  made
}

pub fn heating_summary(stages: [HeatingStage]) -> Text {
  parts = stages.map(stage => {
    hold = if stage.hold is some(time) { " for {time}" } else { "" }
    "{units.rate_text(stage.rate)} to {units.degrees_text(stage.top)}{hold}"
  })

  parts.join(", ")
}
