// Gives the glass's cooling stages rates that the controller can run.
part proofs/cooling

import ./controller { Controller }
import ./glass { Stage }
import ./piece { Piece }
import ./ramps { Ramp }

// The glass's stages, each with the fastest rate of the controller's that's safe for this piece.
pub fn rounded_stages(work: Piece, kiln: Controller) -> List<Stage> {
  proved require every stage in work.glass.stages {
    work.is_safe_rate(stage, kiln.slowest_rate.units)
  }

  claim never panics
  claim are_rounded(result, work, kiln)
  claim result.size == work.glass.stages.size
  claim every i in 0..result.size {
    result[i].top == work.glass.stages[i].top and result[i].bottom == work.glass.stages[i].bottom
  }

  work.glass.stages.map(stage => {
    rate = kiln.rate_at_most(work.safe_rate_units(stage)) else panic("the rates were checked")
    Stage { ..stage, rate }
  })
}

pub spec fn are_rounded(rounded: [Stage], work: Piece, kiln: Controller) -> Bool {
  opaque
  rounded.size == work.glass.stages.size and every i in 0..rounded.size {
    stage = work.glass.stages[i]
    faster = rounded[i].rate.units + kiln.rate_step.units
    rounded[i].top == stage.top
      and rounded[i].bottom == stage.bottom
      and kiln.takes_rate(rounded[i].rate.units)
      and work.is_safe_rate(stage, rounded[i].rate.units)
      and (faster > kiln.fastest_rate.units or not work.is_safe_rate(stage, faster))
  }
}
