// Plans a piece's schedule for a controller, or says why there's none.
part proofs/schedule

import ./controller { Controller, Target }
import ./glass { Stage }
import ./merging
import ./piece { Piece }
import ./ramps { Ramp }
import ./units { Hold }

// The first segment goes to `hold_temperature` and holds there, and each ramp is one more.
// `unmerged` is what the ramps would be if the controller had segments to spare.
pub data Schedule { hold_temperature: Target, hold: Hold, ramps: List<Ramp>, unmerged: List<Ramp> }

// `stage_too_slow` holds the stage's index.
pub type Obstacle = too_few_segments | hold_too_long | stage_too_slow(Size)
pub data Refusal { obstacles: List<Obstacle> }

pub fn plan(work: Piece, kiln: Controller) -> Schedule {
  claim never panics except ["deep recursion"]
  claim terminates
  claim succeeds == is_possible(work, kiln)
  claim if fails Refusal(refusal) { lists_real_obstacles(refusal.obstacles, work, kiln) }
  claim if succeeds { result.never_cools_too_fast(work) }
  claim if succeeds { result.holds_enough(work) }
  claim if succeeds { result.fits(kiln) }
  claim if succeeds { result.rounds_no_further_than_needed(work, kiln) }
  claim if succeeds { result.stops_with_last_stage(work, kiln) }
  claim if succeeds { result.merges_only_to_fit(work, kiln) }
  claim if succeeds { result.is_best(work, kiln) }
  claim every rival: Schedule {
    if rival.anneals(work, kiln) { succeeds }
  } by {
    schedule_shows_it_is_possible(rival, work, kiln)
  }

  obstacles = find_obstacles(work, kiln)
  if not obstacles.is_empty() { fail Refusal { obstacles } }

  hold = kiln.hold_at_least(work.needed_minutes()) else panic("the hold was checked")
  stages = rounded_stages(work, kiln)

  // Rounding down would drop into the first stage at full speed, and relax stress more slowly.
  start = kiln.target_at_least(work.glass.annealing_temperature())
  unmerged = ramps.over_stages(start, stages, kiln)
  merged = merging.merged_to_fit(start, unmerged, kiln.segments - 1, stages)
  prove every ramp in merged { has_fastest_safe_rate(ramp, work, kiln) } by {
    slowest_is_fastest_safe(ramp, stages, work, kiln)
  }

  prove every rival: Schedule {
    if rival.anneals(work, kiln) {
      merging.could_replace(rival.ramps, unmerged) and rival.ramps.size < kiln.segments
    }
  } by {
    safe_rival_could_replace(rival, unmerged, stages, work, kiln)
  }

  prove every rival: Schedule {
    if rival.anneals(work, kiln) { hold.minutes <= rival.hold.minutes }
  } by {
    no_safe_hold_is_shorter(hold, rival, work, kiln)
  }

  Schedule { hold_temperature: start, hold, ramps: merged, unmerged }
}

fn find_obstacles(work: Piece, kiln: Controller) -> List<Obstacle> {
  claim result.is_empty() == is_possible(work, kiln)
  claim lists_real_obstacles(result, work, kiln)

  var obstacles = List<Obstacle>()
  if kiln.segments < 2 { obstacles.push(:too_few_segments) }
  if kiln.hold_at_least(work.needed_minutes()) is none { obstacles.push(:hold_too_long) }
  for index, stage in work.glass.stages {
    invariant every obstacle: Obstacle {
      is_ahead = obstacle is :stage_too_slow(later) and later >= index
      obstacles.count_of(obstacle) == Int(obstacle.is_real(work, kiln) and not is_ahead)
    }

    if kiln.rate_at_most(work.safe_rate_units(stage)) is none {
      obstacles.push(:stage_too_slow(index))
    }
  }

  obstacles
}

// The glass's stages, each with the fastest rate of the controller's that's safe for this piece.
fn rounded_stages(work: Piece, kiln: Controller) -> List<Stage> {
  claim are_rounded(result, work, kiln)
  claim result.size == work.glass.stages.size
  claim every i in 0..result.size {
    result[i].top == work.glass.stages[i].top and result[i].bottom == work.glass.stages[i].bottom
  }

  work.glass.stages.map(stage => {
    rate = kiln.rate_at_most(work.safe_rate_units(stage)) else panic("the rates were checked")
    Stage { ..stage, rate }
  })
}

// The rest of this file states the rules that `plan` claims.

// There's a segment to hold and one to cool, the longest hold is long enough, and the slowest rate
// is slow enough.
spec fn is_possible(work: Piece, kiln: Controller) -> Bool {
  kiln.segments >= 2
    and work.is_long_enough(kiln.longest_minutes())
    and every stage in work.glass.stages { work.is_safe_rate(stage, kiln.slowest_rate.units) }
}

spec fn Obstacle.is_real(self, work: Piece, kiln: Controller) -> Bool {
  match self {
    :too_few_segments => kiln.segments < 2
    :hold_too_long => not work.is_long_enough(kiln.longest_minutes())
    :stage_too_slow(index) => index < work.glass.stages.size
      and not work.is_safe_rate(work.glass.stages[index], kiln.slowest_rate.units)
  }
}

// Each real obstacle is listed once, and nothing else is.
spec fn lists_real_obstacles(listed: [Obstacle], work: Piece, kiln: Controller) -> Bool {
  every obstacle: Obstacle {
    listed.count_of(obstacle) == Int(obstacle.is_real(work, kiln))
  }
}

// The ramps run without a gap from the hold to the end of the last stage, and each is safe for
// every stage that it passes through.
spec fn Schedule.never_cools_too_fast(self, work: Piece) -> Bool {
  ramps.are_joined(@hold_temperature, @ramps)
    and @ramps[@ramps.size - 1].bottom <= work.glass.stages[work.glass.stages.size - 1].bottom
    and every ramp in @ramps {
      every stage in work.glass.stages {
        if ramp.passes_through(stage) { work.is_safe_rate(stage, ramp.rate.units) }
      }
    }
}

spec fn Schedule.holds_enough(self, work: Piece) -> Bool {
  work.is_long_enough(@hold.minutes) and @hold_temperature >= work.glass.stages[0].top
}

spec fn Schedule.fits(self, kiln: Controller) -> Bool {
  1 + @ramps.size <= kiln.segments
    and kiln.takes_target(@hold_temperature)
    and kiln.takes_hold(@hold.minutes)
    and every ramp in @ramps {
      kiln.takes_target(ramp.bottom) and kiln.takes_rate(ramp.rate.units)
    }
}

// The controller can run it, and it's safe for the piece, however it was made.
pub spec fn Schedule.anneals(self, work: Piece, kiln: Controller) -> Bool {
  opaque
  @never_cools_too_fast(work) and @holds_enough(work) and @fits(kiln)
}

// It's safe, and no schedule that's safe has a shorter hold or cools in less time.
pub spec fn Schedule.is_best(self, work: Piece, kiln: Controller) -> Bool {
  @anneals(work, kiln) and every rival: Schedule {
    if rival.anneals(work, kiln) {
      @hold.minutes <= rival.hold.minutes and ramps.take_no_longer(@ramps, rival.ramps)
    }
  }
}

// One step cooler or shorter would spoil the hold, and one step faster would be too fast for the
// glass or the controller.
spec fn Schedule.rounds_no_further_than_needed(self, work: Piece, kiln: Controller) -> Bool {
  @hold_temperature - kiln.temperature_step < work.glass.stages[0].top
    and not work.is_long_enough(@hold.minutes - kiln.hold_step.minutes)
    and every ramp in @ramps {
      faster = ramp.rate.units + kiln.rate_step.units
      faster > kiln.fastest_rate.units or any stage in work.glass.stages {
        ramp.passes_through(stage) and not work.is_safe_rate(stage, faster)
      }
    }
}

// The last target is less than a step below the end of the last stage.
spec fn Schedule.stops_with_last_stage(self, work: Piece, kiln: Controller) -> Bool {
  every ramp in @ramps {
    ramp.bottom + kiln.temperature_step > work.glass.stages[work.glass.stages.size - 1].bottom
  }
}

// Before any merging, there's a ramp at most for each stage, and one ends at each boundary that's
// on a step. Those ramps are kept if they fit, and otherwise every segment is used.
spec fn Schedule.merges_only_to_fit(self, work: Piece, kiln: Controller) -> Bool {
  @unmerged.size <= work.glass.stages.size
    and (every stage in work.glass.stages {
      if kiln.takes_target(stage.bottom) {
        any ramp in @unmerged { ramp.bottom == stage.bottom }
      }
    })
    and if @unmerged.size < kiln.segments {
      @ramps == @unmerged
    } else {
      1 + @ramps.size == kiln.segments
    }
}
