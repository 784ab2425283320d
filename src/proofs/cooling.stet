// Lemmas about ramps that take their rates from the rounded stages.
part of cooling

pub spec fn has_fastest_safe_rate(ramp: Ramp, work: Piece, kiln: Controller) -> Bool {
  faster = ramp.rate.units + kiln.rate_step.units
  kiln.takes_rate(ramp.rate.units)
    and (every stage in work.glass.stages {
      if ramp.passes_through(stage) { work.is_safe_rate(stage, ramp.rate.units) }
    })
    and (faster > kiln.fastest_rate.units or any stage in work.glass.stages {
      ramp.passes_through(stage) and not work.is_safe_rate(stage, faster)
    })
}

pub proof fn slowest_is_fastest_safe(ramp: Ramp, stages: [Stage], work: Piece, kiln: Controller) {
  require are_rounded(stages, work, kiln), ramp.has_slowest_rate(stages)

  claim has_fastest_safe_rate(ramp, work, kiln)
}

pub proof fn safe_rate_is_at_most_rounded(
  ramp: Ramp,
  stages: [Stage],
  i: Int,
  work: Piece,
  kiln: Controller,
) {
  require are_rounded(stages, work, kiln), 0 <= i < stages.size, ramp.passes_through(stages[i])
  require kiln.takes_rate(ramp.rate.units)
  require every stage in work.glass.stages {
    if ramp.passes_through(stage) { work.is_safe_rate(stage, ramp.rate.units) }
  }

  claim ramp.rate <= stages[i].rate
}
