// Time above the annealing temperature shapes a piece, and merging the heating can add to it.
import big { Integer, Nat }
import ./firing { HeatingStage }
import ./heating
import ./merging
import ./ramps
import ./units { Temperature }

// How much longer the merged heating is above `annealing`, to the nearest minute, with a half
// rounded up. Merging changes no hold, so those are left out of both. Floats won't do, since they
// can put a half just under, and this decides whether the user is warned.
pub fn added_minutes(
  merged: [HeatingStage],
  unmerged: [HeatingStage],
  annealing: Temperature,
) -> Int {
  claim result == exact_added_minutes(merged, unmerged, annealing)

  // A common clock is costly for many rates, and planning only needs one if something merges.
  if merged == unmerged { return 0 }

  clock = merging.common_clock(heating.as_cooling(merged + unmerged))
  proof any_clock_will_do(merged, unmerged, annealing, clock.value())
  added = ticks_above(merged, annealing, clock).sub(ticks_above(unmerged, annealing, clock))
  to_minutes(added, clock.to_integer())
}

fn to_minutes(ticks: Integer, clock: Integer) -> Int {
  proved require clock.value() > 0

  claim result == nearest_minute(ticks.value(), clock.value())

  division =
    ticks.mul_int(120).add(clock).div_rem_floor(clock.mul_int(2)) else panic("an hour has ticks")
  proof division_is_unique(
    ticks.value(),
    clock.value(),
    division.quotient.value(),
    division.remainder.value(),
  )
  division.quotient.to_int() else panic("the slowest heating takes under 2^63 minutes")
}

fn ticks_above(stages: [HeatingStage], annealing: Temperature, clock: Nat) -> Integer {
  claim result.value() == exact_ticks(stages, annealing, clock.value())

  var ticks = Nat.zero()
  for at, stage in stages {
    invariant ticks.value() == exact_ticks(stages[..at], annealing, clock.value())

    if stage.top <= annealing { continue }
    span = stage.top - max(stage.bottom, annealing)
    pace = merging.divided(clock, stage.rate.units).quotient
    ticks = ticks.add(pace.mul(Nat.from_u64(u64(span.units))))
  }

  ticks.to_integer()
}

// The rest of this file states what `added_minutes` claims, and proves it.

pub spec fn exact_added_minutes(
  merged: [HeatingStage],
  unmerged: [HeatingStage],
  annealing: Temperature,
) -> Int {
  opaque
  clock = ramps.exact_clock(heating.upside_down(merged + unmerged))
  added = exact_ticks(merged, annealing, clock) - exact_ticks(unmerged, annealing, clock)
  nearest_minute(added, clock)
}

// The time that the stages take over their parts that are above `annealing`.
spec fn exact_ticks(stages: [HeatingStage], annealing: Temperature, clock: Int) -> Int {
  stages.sum(stage => {
    span = max(stage.top.units, annealing.units) - max(stage.bottom.units, annealing.units)
    span * (clock / stage.rate.units)
  })
}

spec fn nearest_minute(ticks: Int, clock: Int) -> Int {
  require clock > 0

  (120 * ticks + clock).floor_div(2 * clock)
}

proof fn any_clock_will_do(
  merged: [HeatingStage],
  unmerged: [HeatingStage],
  annealing: Temperature,
  clock: Int,
) {
  require ramps.is_exact_for(clock, heating.upside_down(merged + unmerged))

  spec added = exact_ticks(merged, annealing, clock) - exact_ticks(unmerged, annealing, clock)
  claim exact_added_minutes(merged, unmerged, annealing) == nearest_minute(added, clock)

  spec other = ramps.exact_clock(heating.upside_down(merged + unmerged))
  spec other_added = exact_ticks(merged, annealing, other) - exact_ticks(unmerged, annealing, other)
  ticks_scale(merged, annealing, clock, other)
  ticks_scale(unmerged, annealing, clock, other)
  ticks_scale(merged, annealing, other, clock)
  ticks_scale(unmerged, annealing, other, clock)
  same_time_rounds_alike(added, clock, other_added, other)
}

proof fn ticks_scale(stages: [HeatingStage], annealing: Temperature, clock: Int, factor: Int) {
  require clock > 0, factor > 0, every stage in stages { clock % stage.rate.units == 0 }
  decreases stages.size

  claim exact_ticks(stages, annealing, clock * factor)
    == exact_ticks(stages, annealing, clock) * factor

  if stages.last() is some(last) {
    ticks_scale(stages[..stages.size - 1], annealing, clock, factor)
    ramps.pace_scales(heating.upside_down([last])[0], clock, factor)
  }
}

proof fn same_time_rounds_alike(ticks: Int, clock: Int, other_ticks: Int, other_clock: Int) {
  require clock > 0, other_clock > 0, ticks * other_clock == other_ticks * clock

  claim nearest_minute(ticks, clock) == nearest_minute(other_ticks, other_clock)

  rounding_scales(ticks, clock, other_clock)
  rounding_scales(other_ticks, other_clock, clock)
}

proof fn rounding_scales(ticks: Int, clock: Int, factor: Int) {
  require clock > 0, factor > 0

  claim nearest_minute(ticks * factor, clock * factor) == nearest_minute(ticks, clock)

  spec minutes = nearest_minute(ticks, clock)
  spec left = 120 * ticks + clock - minutes * 2 * clock
  prove 0 <= left < 2 * clock
}

proof fn division_is_unique(ticks: Int, clock: Int, minutes: Int, left: Int) {
  require 0 <= left < 2 * clock, minutes * (2 * clock) + left == 120 * ticks + clock

  claim nearest_minute(ticks, clock) == minutes
}
