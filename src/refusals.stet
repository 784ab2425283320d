// Words the reasons that there's no schedule.
import ./controller { Controller }
import ./firing { HeatingStage }
import ./obstacles { Obstacle, Refusal }
import ./piece { Piece }
import ./units { Scale, minutes_text }
import ./wording

pub fn refusal_text(refusal: Refusal, work: Piece, kiln: Controller) -> Text {
  reasons = refusal.obstacles.map(obstacle => "\n- {explain(obstacle, work, kiln)}")
  verb = if work.firing is none { "anneal" } else { "fire" }
  "this controller can't safely {verb} a piece {work.thickness} thick:{reasons.join("")}"
}

fn explain(obstacle: Obstacle, work: Piece, kiln: Controller) -> Text {
  scale = work.glass.scale
  match obstacle {
    :too_few_segments if work.firing is none =>
      "It takes only 1 segment, but the piece needs one to hold and one to cool."
    :too_few_segments => {
      needed = "{obstacles.fewest_segments(work, kiln)} segments, even with every merge"
      "It takes only {kiln.segments.with_noun("segment", "segments")}, but the firing needs {needed}."
    }
    :heating_too_slow(index) => {
      stage = work.heating_stages()[index]
      span = "heating {wording.real_span(stage.bottom, stage.top, scale)}"
      too_slow_text(span, work.safe_heating_units(stage), kiln, scale)
    }
    :heating_target_off_steps(index) => {
      step = scale.with_symbol(kiln.temperature_step)
      target = wording.real(work.heating_stages()[index].top, scale)

      // The file's own number may be on a step, and then only the correction explains the refusal.
      is_whole_steps = kiln.correction.units % kiln.temperature_step.units == 0
      cause = if is_whole_steps { "" } else { " and it reads {wording.correction(kiln, scale)}" }
      "Its targets are multiples of {step}{cause}, but the firing heats to {target}."
    }
    :heating_hold_off_steps(index) => {
      hold = heating_hold_text(work.heating_stages()[index], scale)
      "Its holds are multiples of {kiln.hold_step}, but {hold}."
    }
    :heating_hold_too_long(index) => {
      hold = heating_hold_text(work.heating_stages()[index], scale)
      "Its longest hold is {minutes_text(kiln.longest_minutes())}, but {hold}."
    }
    :annealing_hold_too_long => {
      longest = minutes_text(kiln.longest_minutes())
      "Its longest hold is {longest}, but the piece needs {minutes_text(work.needed_minutes())}."
    }
    :cooling_too_slow(index) => {
      stage = work.glass.stages[index]
      span = wording.real_span(stage.top, stage.bottom, scale)
      too_slow_text(span, work.safe_rate_units(stage), kiln, scale)
    }
    :target_below_zero => {
      target = "the target for {wording.real(work.lowest_target(), scale)}"
      "It reads {wording.correction(kiln, scale)}, so {target} would be below zero."
    }
  }
}

fn too_slow_text(span: Str, rate_units: i128, kiln: Controller, scale: Scale) -> Text {
  slowest = wording.rate(kiln.slowest_rate, scale)
  "Its slowest rate is {slowest}, but {span} the piece needs {rate_limit_text(rate_units, scale)}."
}

fn heating_hold_text(stage: HeatingStage, scale: Scale) -> Text {
  hold = stage.hold else panic("only a stage with a hold is refused for it")
  "the firing holds for {hold} at {wording.real(stage.top, scale)}"
}

fn rate_limit_text(rate_units: i128, scale: Scale) -> Text {
  if rate_units == 0 { return "less than {wording.rate(0.0001, scale)}" }
  "{wording.rate(units.DegreesPerHour.units(Int(rate_units)), scale)} or slower"
}
