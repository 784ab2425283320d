// Lemmas about ramps that are laid over stages.
part of ramps

pub proof fn stages_descend(stages: [Stage]) {
  require every i in 1..stages.size { stages[i].top == stages[i - 1].bottom }

  claim every i in 0..stages.size {
    stages[stages.size - 1].bottom <= stages[i].bottom and stages[i].top <= stages[0].top
  }
}

// A boundary that's on a step ends a ramp, and no end is a step or more below the last stage.
proof fn boundaries_are_kept(
  ramps: [Ramp],
  start: Target,
  ends: [Target],
  stages: [Stage],
  kiln: Controller,
) {
  require begin_near(start, stages, kiln), are_stage_ends(ends, stages, kiln)
  require stop_at_every_end(ramps, start, ends)

  claim ends.size == stages.size
  claim every end in ends { end + kiln.temperature_step > stages[stages.size - 1].bottom }
  claim every stage in stages {
    if kiln.takes_target(stage.bottom) {
      any ramp in ramps { ramp.bottom == stage.bottom }
    }
  }

  stages_descend(stages)
}

proof fn stage_ends_leave_no_ramp_empty(
  start: Target,
  ends: [Target],
  stages: [Stage],
  kiln: Controller,
) {
  require begin_near(start, stages, kiln), are_stage_ends(ends, stages, kiln)

  claim leave_no_ramp_empty(start, ends, stages)

  stages_descend(stages)
  prove every end in ends {
    kiln.takes_target(end) and end + kiln.temperature_step > stages[stages.size - 1].bottom
  }

  prove every bottom in ends {
    if bottom < start { has_stage_between(stages, start, bottom) }
  } by {
    step_has_a_stage(start, start, bottom, stages, kiln)
  }
}

proof fn step_has_a_stage(
  start: Target,
  top: Target,
  bottom: Target,
  stages: [Stage],
  kiln: Controller,
) {
  require begin_near(start, stages, kiln), kiln.takes_target(top), kiln.takes_target(bottom)
  require bottom < top <= start, bottom + kiln.temperature_step > stages[stages.size - 1].bottom

  claim has_stage_between(stages, top, bottom)
}

pub proof fn kept_ends_leave_no_ramp_empty(
  start: Target,
  ends: [Target],
  ramps: [Ramp],
  stages: [Stage],
) {
  require are_joined(start, ramps), every ramp in ramps { ramp.has_slowest_rate(stages) }
  require every end in ends {
    any ramp in ramps { ramp.bottom == end }
  }

  claim leave_no_ramp_empty(start, ends, stages)

  ramps_descend(start, ramps)
}

proof fn ramps_are_slow_throughout(
  ramps: [Ramp],
  start: Target,
  ends: [Target],
  stages: [Stage],
  kiln: Controller,
) {
  require begin_near(start, stages, kiln), are_stage_ends(ends, stages, kiln)
  require are_joined(start, ramps), stop_at_every_end(ramps, start, ends)
  require every ramp in ramps { ramp.has_slowest_rate(stages) }

  claim are_slow_throughout(ramps, stages, kiln)

  prove every ramp in ramps {
    every other: Ramp {
      if kiln.takes_target(other.top) and kiln.takes_target(other.bottom) and other.overlaps(ramp) {
        any stage in stages { other.passes_through(stage) and stage.rate <= ramp.rate }
      }
    }
  } by {
    slowest_stage_fills_ramp(ramp, other, start, ends, stages, kiln)
  }
}

// If the ramp's first slowest stage stopped a step short of either end of it, the faster stage
// beside it would have put an end inside the ramp.
proof fn slowest_stage_fills_ramp(
  ramp: Ramp,
  other: Ramp,
  start: Target,
  ends: [Target],
  stages: [Stage],
  kiln: Controller,
) {
  require begin_near(start, stages, kiln), are_stage_ends(ends, stages, kiln)
  require ramp.top <= start, ramp.has_slowest_rate(stages)
  require every end in ends { end <= ramp.bottom or ramp.top <= end }
  require kiln.takes_target(other.top), kiln.takes_target(other.bottom), other.overlaps(ramp)

  claim any stage in stages { other.passes_through(stage) and stage.rate <= ramp.rate }

  if stages.find_where(stage => ramp.passes_through(stage) and stage.rate == ramp.rate) is some(i) {
    prove stages[i].bottom < other.top by {
      if i + 1 < stages.size and stages[i].bottom >= other.top {
        prove ramp.passes_through(stages[i + 1])
      }
    }

    prove other.bottom < stages[i].top
  }
}

// Joined ramps leave out no temperatures between their start and their end.
pub proof fn some_ramp_covers(start: Target, ramps: [Ramp], top: Target, bottom: Target) {
  require are_joined(start, ramps), bottom < top, bottom < start, ramps[ramps.size - 1].bottom < top

  claim any ramp in ramps { ramp.bottom < top and bottom < ramp.top }
}

// Ends that are in order get one ramp each.
pub proof fn each_end_has_its_ramp(ramps: [Ramp], start: Target, ends: [Target]) {
  require go_down(start, ends), are_joined(start, ramps), stop_at_every_end(ramps, start, ends)
  require every ramp in ramps { ends.has(ramp.bottom) }

  claim ramps.size == ends.size
  claim every i in 0..ends.size { ramps[i].bottom == ends[i] }

  ramps_descend(start, ramps)
  first_ends_match(ramps, start, ends, min(ramps.size, ends.size))
}

proof fn first_ends_match(ramps: [Ramp], start: Target, ends: [Target], count: Int) {
  require go_down(start, ends), are_joined(start, ramps), stop_at_every_end(ramps, start, ends)
  require every ramp in ramps { ends.has(ramp.bottom) }
  require 0 <= count <= min(ramps.size, ends.size)
  decreases count

  claim every i in 0..count { ramps[i].bottom == ends[i] }

  if count > 0 {
    first_ends_match(ramps, start, ends, count - 1)
    ends_descend(start, ends)
  }
}

proof fn ends_descend(start: Target, ends: [Target]) {
  require go_down(start, ends)

  claim every j in 0..ends.size {
    ends[j] < start and every i in 0..j { ends[j] < ends[i] }
  }
}

pub proof fn ramps_descend(start: Target, ramps: [Ramp]) {
  require are_joined(start, ramps)

  claim every j in 0..ramps.size {
    ramps[j].top <= start and every i in 0..j { ramps[j].top <= ramps[i].bottom }
  }
}
