// Lays cooling ramps over the stages. Choosing where the ramps end is kept apart from choosing
// their rates, so that any choice of ends gives safe ramps.
part proofs/ramps

import ./controller { Controller, Target }
import ./glass { Stage }
import ./units { Rate }

pub data Ramp { top: Target, bottom: Target, rate: Rate } where bottom < top

pub spec fn Ramp.passes_through(self, stage: Stage) -> Bool {
  max(@bottom, stage.bottom) < min(@top, stage.top)
}

// Its rate is that of a stage that it passes through, and it passes through none that's slower.
pub spec fn Ramp.has_slowest_rate(self, stages: [Stage]) -> Bool {
  (any stage in stages { @passes_through(stage) and @rate == stage.rate })
    and every stage in stages {
      if @passes_through(stage) { @rate <= stage.rate }
    }
}

pub spec fn Ramp.overlaps(self, other: Ramp) -> Bool { @bottom < other.top and other.bottom < @top }

// Each ramp starts where the one before it ended, and the first at `start`.
pub spec fn are_joined(start: Target, ramps: [Ramp]) -> Bool {
  ramps.size > 0
    and ramps[0].top == start
    and every i in 1..ramps.size { ramps[i].top == ramps[i - 1].bottom }
}

// The stages run down from `start`, or from less than a step below it, with no gaps.
pub spec fn begin_near(start: Target, stages: [Stage], kiln: Controller) -> Bool {
  stages.size > 0
    and kiln.takes_target(start)
    and start - kiln.temperature_step < stages[0].top <= start
    and every i in 1..stages.size { stages[i].top == stages[i - 1].bottom }
}

// No part of a ramp could go faster on its own. Any other ramp on the controller's steps that
// overlaps it passes through a stage that's at least as slow.
pub spec fn are_slow_throughout(ramps: [Ramp], stages: [Stage], kiln: Controller) -> Bool {
  opaque
  every ramp in ramps {
    every other: Ramp {
      if kiln.takes_target(other.top) and kiln.takes_target(other.bottom) and other.overlaps(ramp) {
        any stage in stages { other.passes_through(stage) and stage.rate <= ramp.rate }
      }
    }
  }
}

// Each end is the bottom of its stage, moved by less than a step into the faster of the two stages
// that meet there.
spec fn are_stage_ends(ends: [Target], stages: [Stage], kiln: Controller) -> Bool {
  opaque
  ends.size == stages.size and every i in 0..stages.size {
    kiln.takes_target(ends[i])
      and if i + 1 < stages.size and stages[i + 1].rate < stages[i].rate {
        ends[i] - kiln.temperature_step < stages[i].bottom <= ends[i]
      } else {
        ends[i] <= stages[i].bottom < ends[i] + kiln.temperature_step
      }
  }
}

// Each end is below the one before it, and the first is below `start`.
pub spec fn go_down(start: Target, ends: [Target]) -> Bool {
  every i in 0..ends.size {
    ends[i] < if i == 0 { start } else { ends[i - 1] }
  }
}

spec fn has_stage_between(stages: [Stage], top: Target, bottom: Target) -> Bool {
  any stage in stages { stage.bottom < top and bottom < stage.top }
}

// Any ramp from `start` or one of the ends, down to another, has a stage to take its rate from.
pub spec fn leave_no_ramp_empty(start: Target, ends: [Target], stages: [Stage]) -> Bool {
  opaque
  every bottom in ends {
    (bottom >= start or has_stage_between(stages, start, bottom)) and every top in ends {
      if bottom < top < start { has_stage_between(stages, top, bottom) }
    }
  }
}

// A ramp stops at each end that's below `start`, and none runs past an end.
pub spec fn stop_at_every_end(ramps: [Ramp], start: Target, ends: [Target]) -> Bool {
  opaque
  every end in ends {
    (end >= start or any ramp in ramps { ramp.bottom == end })
      and every ramp in ramps { end <= ramp.bottom or ramp.top <= end }
  }
}

// A ramp for each stage, as nearly as the controller's steps allow.
pub fn over_stages(start: Target, stages: [Stage], kiln: Controller) -> List<Ramp> {
  proved require begin_near(start, stages, kiln)

  spec final = stages[stages.size - 1].bottom
  claim are_joined(start, result) and result[result.size - 1].bottom <= final
  claim result.size <= stages.size
  claim every ramp in result { ramp.has_slowest_rate(stages) }
  claim every ramp in result {
    kiln.takes_target(ramp.bottom) and ramp.bottom + kiln.temperature_step > final
  }

  claim every stage in stages {
    if kiln.takes_target(stage.bottom) {
      any ramp in result { ramp.bottom == stage.bottom }
    }
  }

  claim are_slow_throughout(result, stages, kiln)

  ends = stage_ends(stages, kiln)
  proof stage_ends_leave_no_ramp_empty(start, ends, stages, kiln)
  ramps = through(start, ends, stages)
  proof stages_descend(stages)
  proof boundaries_are_kept(ramps, start, ends, stages, kiln)
  proof ramps_are_slow_throughout(ramps, start, ends, stages, kiln)
  ramps
}

// Where each stage's ramp ends, on the controller's steps. A boundary that's between two steps
// moves into the faster stage, so that the slower rate covers the step that they share. The last
// one moves down.
fn stage_ends(stages: [Stage], kiln: Controller) -> List<Target> {
  claim are_stage_ends(result, stages, kiln)
  claim every end in result { kiln.takes_target(end) }
  claim if stages.last() is some(last) {
    any end in result { end <= last.bottom }
  }

  var ends = List<Target>()
  for i, stage in stages {
    is_next_slower = stages.get(i + 1) is some(next) and next.rate < stage.rate
    ends.push(
      if is_next_slower {
        kiln.target_at_least(stage.bottom)
      } else {
        kiln.target_at_most(stage.bottom)
      }
    )
  }

  ends
}

// Cools from `start` through each of the ends, from the hottest down. Each ramp has the rate of the
// slowest stage that it passes through. A stage that's narrower than a step can leave its end out
// of order, or the same as another, and then it gets no ramp of its own.
pub fn through(start: Target, ends: [Target], stages: [Stage]) -> List<Ramp> {
  proved require leave_no_ramp_empty(start, ends, stages)

  claim result.size <= ends.size
  claim every ramp in result { ends.has(ramp.bottom) }
  claim every end in ends {
    if end < start {
      are_joined(start, result) and result[result.size - 1].bottom <= end
    }
  }

  claim every ramp in result { ramp.has_slowest_rate(stages) }
  claim stop_at_every_end(result, start, ends)

  var ramps = List<Ramp>(), top = start
  rising = ends.sorted()
  for at, bottom in reverse rising {
    invariant if ramps.last() is some(last) {
      are_joined(start, ramps) and last.bottom == top
    } else {
      top == start
    }

    invariant top == if at < rising.size { min(start, rising[at]) } else { start }

    if bottom >= top { continue }
    ramps.push(Ramp { top, bottom, rate: slowest_rate_between(top, bottom, stages) })
    top = bottom
  }

  ramps
}

fn slowest_rate_between(top: Target, bottom: Target, stages: [Stage]) -> Rate {
  proved require has_stage_between(stages, top, bottom)

  crossed = stages.filter(stage => stage.bottom < top and bottom < stage.top)
  slowest = crossed.min_by(stage => stage.rate) else panic("every ramp passes through a stage")
  slowest.rate
}
