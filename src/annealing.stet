// Where the annealing hold is, and whether it takes a segment.
import ./controller { Controller, Target }
import ./firing { HeatingStage }
import ./piece { Piece }

// Rounding down would drop into the first stage at full speed, and relax stress more slowly.
pub fn hold_target(work: Piece, kiln: Controller) -> Target {
  kiln.target_at_least(work.glass.annealing_temperature())
}

// The annealing hold has a segment of its own, unless the heating ends there with no hold.
pub fn needs_full_segment(stages: [HeatingStage], hold_temperature: Target) -> Bool {
  last = stages.last() else return true
  last.top != hold_temperature or last.hold is not none
}

pub spec fn is_hold_target(target: Target, work: Piece, kiln: Controller) -> Bool {
  kiln.takes_target(target) and target - kiln.temperature_step < work.glass.stages[0].top <= target
}
