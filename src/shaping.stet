// Time above the annealing temperature shapes a piece, and merging the heating can add to it.
import ./firing { HeatingStage }
import ./heating
import ./ramps
import ./units { Temperature }

// How much longer the merged heating is above `annealing`, to the nearest minute, with a half
// rounded up. Merging changes no hold, so those are left out of both.
pub spec fn exact_added_minutes(
  merged: [HeatingStage],
  unmerged: [HeatingStage],
  annealing: Temperature,
) -> Int {
  opaque
  clock = ramps.exact_clock(heating.upside_down(merged + unmerged))
  added = exact_ticks(merged, annealing, clock) - exact_ticks(unmerged, annealing, clock)
  nearest_minute(added, clock)
}

// The time that the stages take over their parts that are above `annealing`.
spec fn exact_ticks(stages: [HeatingStage], annealing: Temperature, clock: Int) -> Int {
  stages.sum(stage => {
    span = max(stage.top.units, annealing.units) - max(stage.bottom.units, annealing.units)
    span * (clock / stage.rate.units)
  })
}

spec fn nearest_minute(ticks: Int, clock: Int) -> Int {
  require clock > 0

  (120 * ticks + clock).floor_div(2 * clock)
}
