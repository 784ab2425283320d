// Lays cooling ramps over the stages. Choosing where the ramps end is kept apart from choosing
// their rates, so that any choice of ends gives safe ramps.
import ./controller { Controller, Target }
import ./glass { Stage }
import ./units { Rate }

pub data Ramp { top: Target, bottom: Target, rate: Rate } where bottom < top

pub spec fn Ramp.passes_through(self, stage: Stage) -> Bool {
  max(@bottom, stage.bottom) < min(@top, stage.top)
}

// Its rate is that of a stage that it passes through, and it passes through none that's slower.
pub spec fn Ramp.has_slowest_rate(self, stages: [Stage]) -> Bool {
  (any stage in stages { @passes_through(stage) and @rate == stage.rate })
    and every stage in stages {
      if @passes_through(stage) { @rate <= stage.rate }
    }
}

// Each ramp starts where the one before it ended, and the first at `start`.
pub spec fn are_joined(start: Target, ramps: [Ramp]) -> Bool {
  ramps.size > 0
    and ramps[0].top == start
    and every i in 1..ramps.size { ramps[i].top == ramps[i - 1].bottom }
}

// Where each stage's ramp ends, on the controller's steps. A boundary that's between two steps
// moves into the faster stage, so that the slower rate covers the step that they share. The last
// one moves down.
pub fn stage_ends(stages: [Stage], kiln: Controller) -> List<Target> {
  claim every end in result { kiln.takes_target(end) }
  claim if stages.last() is some(last) {
    any end in result { end <= last.bottom }
  }

  var ends = List<Target>()
  for i, stage in stages {
    is_next_slower = stages.get(i + 1) is some(next) and next.rate < stage.rate
    ends.push(
      if is_next_slower {
        kiln.target_at_least(stage.bottom)
      } else {
        kiln.target_at_most(stage.bottom)
      }
    )
  }

  ends
}

// Cools from `start` through each of the ends, from the hottest down. Each ramp has the rate of the
// slowest stage that it passes through. A stage that's narrower than a step can leave its end out
// of order, or the same as another, and then it gets no ramp of its own.
pub fn through(start: Target, ends: [Target], stages: [Stage]) -> List<Ramp> {
  claim result.size <= ends.size
  claim every ramp in result { ends.has(ramp.bottom) }
  claim every end in ends {
    if end < start {
      are_joined(start, result) and result[result.size - 1].bottom <= end
    }
  }

  claim every ramp in result { ramp.has_slowest_rate(stages) }

  var ramps = List<Ramp>(), top = start
  for bottom in reverse ends.sorted() {
    invariant if ramps.last() is some(last) {
      are_joined(start, ramps) and last.bottom == top
    } else {
      top == start
    }

    if bottom >= top { continue }
    ramps.push(Ramp { top, bottom, rate: slowest_rate_between(top, bottom, stages) })
    top = bottom
  }

  ramps
}

fn slowest_rate_between(top: Target, bottom: Target, stages: [Stage]) -> Rate {
  crossed = stages.filter(stage => stage.bottom < top and bottom < stage.top)
  slowest = crossed.min_by(stage => stage.rate) else panic("every ramp passes through a stage")
  slowest.rate
}
