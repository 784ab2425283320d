// Time above the annealing temperature shapes a piece, and merging the heating can add to it.
import big { Integer, Nat }
import ./exact_time { nearest_minute }
import ./firing { HeatingStage }
import ./units { Rate, Temperature }

// How much longer the merged heating is above `annealing`, to the nearest minute, with a half
// rounded up. Merging changes no hold, so those are left out of both. Floats won't do, since they
// can put a half just under, and this decides whether the user is warned.
pub fn added_minutes(
  merged: [HeatingStage],
  unmerged: [HeatingStage],
  annealing: Temperature,
) -> Int {
  claim result == exact_added_minutes(merged, unmerged, annealing)

  // A common clock is costly for many rates, and planning only needs one if something merges.
  if merged == unmerged { return 0 }

  clock = exact_time.common_clock((merged + unmerged).map(stage => stage.rate))
  proof any_clock_will_do(merged, unmerged, annealing, clock.value())
  added = ticks_above(merged, annealing, clock).sub(ticks_above(unmerged, annealing, clock))
  exact_time.to_minutes(added, clock.to_integer())
}

fn ticks_above(stages: [HeatingStage], annealing: Temperature, clock: Nat) -> Integer {
  claim result.value() == exact_ticks(stages, annealing, clock.value())

  var ticks = Nat.zero()
  for at, stage in stages {
    invariant ticks.value() == exact_ticks(stages[..at], annealing, clock.value())

    if stage.top <= annealing { continue }
    span = stage.top - max(stage.bottom, annealing)
    ticks = ticks.add(exact_time.ticks_over(span, exact_time.pace_at(stage.rate, clock)))
  }

  ticks.to_integer()
}

// The rest of this file states what `added_minutes` claims, and proves it.

pub spec fn exact_added_minutes(
  merged: [HeatingStage],
  unmerged: [HeatingStage],
  annealing: Temperature,
) -> Int {
  opaque
  clock = exact_time.exact_clock(rates_of(merged + unmerged))
  added = exact_ticks(merged, annealing, clock) - exact_ticks(unmerged, annealing, clock)
  nearest_minute(added, clock)
}

spec fn rates_of(stages: [HeatingStage]) -> List<Rate> { stages.map(stage => stage.rate) }

// The time that the stages take over their parts that are above `annealing`.
spec fn exact_ticks(stages: [HeatingStage], annealing: Temperature, clock: Int) -> Int {
  stages.sum(stage => {
    span = max(stage.top.units, annealing.units) - max(stage.bottom.units, annealing.units)
    span * exact_time.pace(stage.rate, clock)
  })
}

proof fn any_clock_will_do(
  merged: [HeatingStage],
  unmerged: [HeatingStage],
  annealing: Temperature,
  clock: Int,
) {
  require exact_time.has_exact_paces(clock, rates_of(merged + unmerged))

  spec added = exact_ticks(merged, annealing, clock) - exact_ticks(unmerged, annealing, clock)
  claim exact_added_minutes(merged, unmerged, annealing) == nearest_minute(added, clock)

  spec other = exact_time.exact_clock(rates_of(merged + unmerged))
  spec other_added = exact_ticks(merged, annealing, other) - exact_ticks(unmerged, annealing, other)
  ticks_scale(merged, annealing, clock, other)
  ticks_scale(unmerged, annealing, clock, other)
  ticks_scale(merged, annealing, other, clock)
  ticks_scale(unmerged, annealing, other, clock)
  exact_time.same_time_rounds_alike(added, clock, other_added, other)
}

proof fn ticks_scale(stages: [HeatingStage], annealing: Temperature, clock: Int, factor: Int) {
  require clock > 0, factor > 0, every stage in stages { clock % stage.rate.units == 0 }
  decreases stages.size

  claim exact_ticks(stages, annealing, clock * factor)
    == exact_ticks(stages, annealing, clock) * factor

  if stages.last() is some(last) {
    ticks_scale(stages[..stages.size - 1], annealing, clock, factor)
    exact_time.pace_scales(last.rate, clock, factor)
  }
}
