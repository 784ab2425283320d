// The lemmas behind the claims of `plan`.
part of schedule

// The glass's stages, each with the controller's fastest rate that's safe for this piece.
spec fn are_rounded(rounded: [Stage], work: Piece, kiln: Controller) -> Bool {
  opaque
  rounded.size == work.glass.stages.size and every i in 0..rounded.size {
    stage = work.glass.stages[i]
    faster = rounded[i].rate.units + kiln.rate_step.units
    rounded[i].top == stage.top
      and rounded[i].bottom == stage.bottom
      and kiln.takes_rate(rounded[i].rate.units)
      and work.is_safe_rate(stage, rounded[i].rate.units)
      and (faster > kiln.fastest_rate.units or not work.is_safe_rate(stage, faster))
  }
}

spec fn has_fastest_safe_rate(ramp: Ramp, work: Piece, kiln: Controller) -> Bool {
  faster = ramp.rate.units + kiln.rate_step.units
  kiln.takes_rate(ramp.rate.units)
    and (every stage in work.glass.stages {
      if ramp.passes_through(stage) { work.is_safe_rate(stage, ramp.rate.units) }
    })
    and (faster > kiln.fastest_rate.units or any stage in work.glass.stages {
      ramp.passes_through(stage) and not work.is_safe_rate(stage, faster)
    })
}

proof fn slowest_is_fastest_safe(ramp: Ramp, stages: [Stage], work: Piece, kiln: Controller) {
  require are_rounded(stages, work, kiln), ramp.has_slowest_rate(stages)

  claim has_fastest_safe_rate(ramp, work, kiln)

  prove every i in 0..stages.size {
    ramp.passes_through(stages[i]) == ramp.passes_through(work.glass.stages[i])
  }
}
