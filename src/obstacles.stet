// Finds all that keeps a controller from running a safe schedule for a piece.
import ./annealing
import ./controller { Controller }
import ./heating
import ./piece { Piece }

// A Size is the index of a cooling stage, or of a heating stage.
pub type Obstacle =
  | too_few_segments
  | heating_too_slow(Size)
  | heating_target_off_steps(Size)
  | heating_hold_off_steps(Size)
  | heating_hold_too_long(Size)
  | annealing_hold_too_long
  | cooling_too_slow(Size)
  | target_below_zero

pub data Refusal { obstacles: List<Obstacle> }

pub fn find(work: Piece, kiln: Controller) -> List<Obstacle> {
  claim result.is_empty() == is_possible(work, kiln)
  claim are_listed_exactly(result, work, kiln)

  var obstacles = List<Obstacle>()
  if kiln.segments < fewest_segments(work, kiln) { obstacles.push(:too_few_segments) }
  obstacles += heating_obstacles(work, kiln)
  if kiln.hold_at_least(work.needed_minutes()) is none { obstacles.push(:annealing_hold_too_long) }
  for index, stage in work.glass.stages {
    invariant every obstacle: Obstacle {
      is_ahead =
        obstacle is :target_below_zero or obstacle is :cooling_too_slow(later) and later >= index
      obstacles.count_of(obstacle) == Int(obstacle.is_real(work, kiln) and not is_ahead)
    }

    if kiln.rate_at_most(work.safe_rate_units(stage)) is none {
      obstacles.push(:cooling_too_slow(index))
    }
  }

  if kiln.reading(work.lowest_target()) < 0 { obstacles.push(:target_below_zero) }
  obstacles
}

fn heating_obstacles(work: Piece, kiln: Controller) -> List<Obstacle> {
  claim every obstacle: Obstacle {
    result.count_of(obstacle)
      == Int(obstacle.is_real(work, kiln) and obstacle.heating_index() is not none)
  }

  claim result.is_empty() == can_enter_heating(work, kiln)

  var obstacles = List<Obstacle>()
  for index, stage in work.heating_stages() {
    invariant every obstacle: Obstacle {
      is_done = obstacle.heating_index() is some(earlier) and earlier < index
      obstacles.count_of(obstacle) == Int(obstacle.is_real(work, kiln) and is_done)
    }

    if kiln.rate_at_most(work.safe_heating_units(stage)) is none {
      obstacles.push(:heating_too_slow(index))
    }

    if kiln.target_at_most(stage.top) != stage.top {
      obstacles.push(:heating_target_off_steps(index))
    }

    if stage.hold is some(hold) {
      if hold.minutes % kiln.hold_step.minutes != 0 {
        obstacles.push(:heating_hold_off_steps(index))
      }

      if hold.minutes > kiln.longest_minutes() { obstacles.push(:heating_hold_too_long(index)) }
    }
  }

  obstacles
}

// With every merge, there's a segment for each climb, one to cool, and perhaps one to hold.
pub fn fewest_segments(work: Piece, kiln: Controller) -> Int {
  claim result == needed_segments(work, kiln)

  stages = work.heating_stages()
  heating.climbs(stages).size
    + Int(annealing.needs_full_segment(stages, annealing.hold_target(work, kiln)))
    + 1
}

// The rest of this file states what these functions claim.

// There are enough segments, the heating can be entered, the longest hold is long enough, the
// slowest rate is slow enough, and no target reads below zero.
pub spec fn is_possible(work: Piece, kiln: Controller) -> Bool {
  kiln.segments >= needed_segments(work, kiln)
    and can_enter_heating(work, kiln)
    and not heats_to_below_zero(work, kiln)
    and not cools_to_below_zero(work, kiln)
    and work.is_long_enough(kiln.longest_minutes())
    and every stage in work.glass.stages { work.is_safe_rate(stage, kiln.slowest_rate.units) }
}

spec fn can_enter_heating(work: Piece, kiln: Controller) -> Bool {
  takes_heating_targets(work, kiln) and every stage in work.heating_stages() {
    work.is_safe_heating(stage, kiln.slowest_rate.units)
      and if stage.hold is some(hold) { kiln.takes_hold(hold.minutes) }
  }
}

// This includes the targets that merges might leave out.
pub spec fn takes_heating_targets(work: Piece, kiln: Controller) -> Bool {
  every stage in work.heating_stages() { kiln.takes_target(stage.top) }
}

// So does this.
pub spec fn heats_to_below_zero(work: Piece, kiln: Controller) -> Bool {
  any stage in work.heating_stages() { kiln.reads_below_zero(stage.top) }
}

spec fn cools_to_below_zero(work: Piece, kiln: Controller) -> Bool {
  kiln.reads_below_zero(work.glass.stages[work.glass.stages.size - 1].bottom)
}

// Each climb takes a segment, and so does the cooling. So does the annealing hold, unless the
// heating arrives at its step with no hold.
pub spec fn needed_segments(work: Piece, kiln: Controller) -> Int {
  stages = work.heating_stages()
  arrives = stages.last() is some(last)
    and last.hold is none
    and annealing.is_hold_target(last.top, work, kiln)
  heating.climb_count(stages) + Int(not arrives) + 1
}

spec fn Obstacle.is_real(self, work: Piece, kiln: Controller) -> Bool {
  stages = work.heating_stages()
  match self {
    :too_few_segments => kiln.segments < needed_segments(work, kiln)
    :heating_too_slow(index) =>
      index < stages.size and not work.is_safe_heating(stages[index], kiln.slowest_rate.units)
    :heating_target_off_steps(index) =>
      index < stages.size and not kiln.takes_target(stages[index].top)
    :heating_hold_off_steps(index) => index < stages.size
      and stages[index].hold is some(hold)
      and hold.minutes % kiln.hold_step.minutes != 0
    :heating_hold_too_long(index) => index < stages.size
      and stages[index].hold is some(hold)
      and hold.minutes > kiln.longest_minutes()
    :annealing_hold_too_long => not work.is_long_enough(kiln.longest_minutes())
    :cooling_too_slow(index) => index < work.glass.stages.size
      and not work.is_safe_rate(work.glass.stages[index], kiln.slowest_rate.units)
    :target_below_zero => heats_to_below_zero(work, kiln) or cools_to_below_zero(work, kiln)
  }
}

// Each real obstacle is listed once, and nothing else is.
pub spec fn are_listed_exactly(listed: [Obstacle], work: Piece, kiln: Controller) -> Bool {
  every obstacle: Obstacle {
    listed.count_of(obstacle) == Int(obstacle.is_real(work, kiln))
  }
}

spec fn Obstacle.heating_index(self) -> Size? {
  match self {
    :heating_too_slow(index)
      | :heating_target_off_steps(index)
      | :heating_hold_off_steps(index)
      | :heating_hold_too_long(index) => index
    :too_few_segments | :annealing_hold_too_long | :cooling_too_slow(_) | :target_below_zero => none
  }
}
