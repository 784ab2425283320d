// The lemmas behind the claims of `plan`.
part of schedule

// The glass's stages, each with the controller's fastest rate that's safe for this piece.
spec fn are_rounded(rounded: [Stage], work: Piece, kiln: Controller) -> Bool {
  opaque
  rounded.size == work.glass.stages.size and every i in 0..rounded.size {
    stage = work.glass.stages[i]
    faster = rounded[i].rate.units + kiln.rate_step.units
    rounded[i].top == stage.top
      and rounded[i].bottom == stage.bottom
      and kiln.takes_rate(rounded[i].rate.units)
      and work.is_safe_rate(stage, rounded[i].rate.units)
      and (faster > kiln.fastest_rate.units or not work.is_safe_rate(stage, faster))
  }
}

spec fn has_fastest_safe_rate(ramp: Ramp, work: Piece, kiln: Controller) -> Bool {
  faster = ramp.rate.units + kiln.rate_step.units
  kiln.takes_rate(ramp.rate.units)
    and (every stage in work.glass.stages {
      if ramp.passes_through(stage) { work.is_safe_rate(stage, ramp.rate.units) }
    })
    and (faster > kiln.fastest_rate.units or any stage in work.glass.stages {
      ramp.passes_through(stage) and not work.is_safe_rate(stage, faster)
    })
}

proof fn slowest_is_fastest_safe(ramp: Ramp, stages: [Stage], work: Piece, kiln: Controller) {
  require are_rounded(stages, work, kiln), ramp.has_slowest_rate(stages)

  claim has_fastest_safe_rate(ramp, work, kiln)
}

proof fn safe_rival_could_replace(
  rival: Schedule,
  unmerged: [Ramp],
  stages: [Stage],
  work: Piece,
  kiln: Controller,
) {
  require rival.anneals(work, kiln), are_rounded(stages, work, kiln)
  require unmerged.size > 0, ramps.are_slow_throughout(unmerged, stages, kiln)

  spec start = unmerged[0].top
  spec end = unmerged[unmerged.size - 1].bottom

  require kiln.takes_target(start), start - kiln.temperature_step < work.glass.stages[0].top
  require kiln.takes_target(end),
    end + kiln.temperature_step > work.glass.stages[work.glass.stages.size - 1].bottom

  claim merging.could_replace(rival.ramps, unmerged) and rival.ramps.size < kiln.segments

  ramps.targets_are_a_step_apart(kiln, rival.hold_temperature, start)
  ramps.targets_are_a_step_apart(kiln, end, rival.ramps[rival.ramps.size - 1].bottom)
  prove every other in rival.ramps {
    every i in 0..stages.size {
      if other.passes_through(stages[i]) { other.rate <= stages[i].rate }
    }
  } by {
    safe_rate_is_at_most_rounded(other, stages, i, work, kiln)
  }
}

proof fn safe_rate_is_at_most_rounded(
  ramp: Ramp,
  stages: [Stage],
  i: Int,
  work: Piece,
  kiln: Controller,
) {
  require are_rounded(stages, work, kiln), 0 <= i < stages.size, ramp.passes_through(stages[i])
  require kiln.takes_rate(ramp.rate.units)
  require every stage in work.glass.stages {
    if ramp.passes_through(stage) { work.is_safe_rate(stage, ramp.rate.units) }
  }

  claim ramp.rate <= stages[i].rate

  prove work.is_safe_rate(work.glass.stages[i], ramp.rate.units)
}

proof fn schedule_shows_it_is_possible(rival: Schedule, work: Piece, kiln: Controller) {
  require rival.anneals(work, kiln)

  claim is_possible(work, kiln)

  prove rival.never_cools_too_fast(work) and rival.holds_enough(work) and rival.fits(kiln)

  ramps.stages_descend(work.glass.stages)
  prove every stage in work.glass.stages { work.is_safe_rate(stage, kiln.slowest_rate.units) } by {
    ramps.some_ramp_covers(rival.hold_temperature, rival.ramps, stage.top, stage.bottom)
  }
}

proof fn no_safe_hold_is_shorter(hold: Hold, rival: Schedule, work: Piece, kiln: Controller) {
  require rival.anneals(work, kiln), kiln.takes_hold(hold.minutes)
  require not work.is_long_enough(hold.minutes - kiln.hold_step.minutes)

  claim hold.minutes <= rival.hold.minutes

  prove kiln.takes_hold(rival.hold.minutes) and work.is_long_enough(rival.hold.minutes)
}
