// Plans a piece's schedule for a controller, or says why there's none.
part proofs/schedule

import ./controller { Controller, Target }
import ./cooling
import ./exact_time
import ./firing { HeatingStage }
import ./glass { Stage }
import ./heating
import ./merging
import ./piece { Piece }
import ./ramps { Ramp }
import ./sharing
import ./units { Hold }

// Any heating comes first. Then the glass is held at `hold_temperature`, and each cooling ramp is
// one more segment. The unmerged lists are what they would be with segments to spare.
pub data Schedule {
  heating: List<HeatingStage>,
  hold_temperature: Target,
  hold: Hold,
  cooling: List<Ramp>,
  unmerged_heating: List<HeatingStage>,
  unmerged_cooling: List<Ramp>,
}

pub fn Schedule.has_full_segment(self) -> Bool { needs_full_segment(@heating, @hold_temperature) }

// The number of the segment that has the annealing hold.
pub fn Schedule.hold_segment(self) -> Int { @heating.size + Int(@has_full_segment()) }

// The annealing hold has a segment of its own, unless the heating ends there with no hold.
fn needs_full_segment(stages: [HeatingStage], hold_temperature: Target) -> Bool {
  last = stages.last() else return true
  last.top != hold_temperature or last.hold is not none
}

// A Size is the index of a cooling stage, or of a heating stage.
pub type Obstacle =
  | too_few_segments
  | heating_too_slow(Size)
  | heating_target_off_steps(Size)
  | heating_hold_off_steps(Size)
  | heating_hold_too_long(Size)
  | annealing_hold_too_long
  | cooling_too_slow(Size)
  | target_below_zero

pub data Refusal { obstacles: List<Obstacle> }

pub fn plan(work: Piece, kiln: Controller) -> Schedule {
  claim never panics except ["deep recursion"]
  claim terminates
  claim succeeds == is_possible(work, kiln)
  claim if fails Refusal(refusal) { lists_real_obstacles(refusal.obstacles, work, kiln) }
  claim if succeeds { result.never_heats_too_fast(work) }
  claim if succeeds { result.keeps_top_and_holds(work) }
  claim if succeeds { result.never_heats_at_full_speed() }
  claim if succeeds { result.never_cools_too_fast(work) }
  claim if succeeds { result.holds_enough(work) }
  claim if succeeds { result.fits(kiln) }
  claim if succeeds { result.rounds_no_further_than_needed(work, kiln) }
  claim if succeeds { result.stops_with_last_stage(work, kiln) }
  claim if succeeds { result.merges_only_to_fit(work, kiln) }
  claim if succeeds { heating.are_rounded(result.unmerged_heating, work, kiln) }
  claim if succeeds { result.is_best(work, kiln) }
  claim every rival: Schedule {
    if rival.anneals(work, kiln)
        and takes_heating_targets(work, kiln)
        and not heats_to_below_zero(work, kiln) {
      succeeds
    }
  } by {
    schedule_shows_it_is_possible(rival, work, kiln)
  }

  obstacles = find_obstacles(work, kiln)
  if not obstacles.is_empty() { fail Refusal { obstacles } }

  hold = kiln.hold_at_least(work.needed_minutes()) else panic("the hold was checked")
  cooling_stages = cooling.rounded_stages(work, kiln)
  start = annealing_target(work, kiln)
  unmerged_cooling = ramps.over_stages(start, cooling_stages, kiln)
  unmerged_heating = heating.rounded_stages(work, kiln)

  proof heating.rounding_keeps_shape(unmerged_heating, work, kiln)
  proof needed_segments_from(start, work, kiln)
  room = kiln.segments - Int(needs_full_segment(unmerged_heating, start))
  (merged_heating, merged_cooling) =
    merged_together(unmerged_heating, unmerged_cooling, room, cooling_stages)
  proof heating.merges_are_safe(merged_heating, unmerged_heating, work, kiln)
  proof heating.same_ending(merged_heating, work.heating_stages())
  prove every ramp in merged_cooling { cooling.has_fastest_safe_rate(ramp, work, kiln) } by {
    cooling.slowest_is_fastest_safe(ramp, cooling_stages, work, kiln)
  }

  prove every rival: Schedule {
    if rival.anneals(work, kiln) {
      rival.could_replace(unmerged_heating, unmerged_cooling, room)
    }
  } by {
    safe_cooling_could_replace(rival, unmerged_cooling, cooling_stages, work, kiln)
    safe_heating_could_replace(rival, unmerged_heating, start, work, kiln)
  }

  prove every rival: Schedule {
    if rival.anneals(work, kiln) { hold.minutes <= rival.hold.minutes }
  } by {
    no_safe_hold_is_shorter(hold, rival, work, kiln)
  }

  Schedule {
    heating: merged_heating,
    hold_temperature: start,
    hold,
    cooling: merged_cooling,
    unmerged_heating,
    unmerged_cooling,
  }
}

// The heating and the cooling, after the quickest merges that leave them `room` segments at most.
fn merged_together(
  unmerged_heating: [HeatingStage],
  unmerged_cooling: [Ramp],
  room: Int,
  cooling_stages: [Stage],
) -> (List<HeatingStage>, List<Ramp>) {
  proved require heating.are_joined(unmerged_heating)
  proved require room > heating.climb_count(unmerged_heating)
  proved require unmerged_cooling.size > 0
    and ramps.are_joined(unmerged_cooling[0].top, unmerged_cooling)
  proved require every ramp in unmerged_cooling { ramp.has_slowest_rate(cooling_stages) }

  claim heating.are_merges_of(result.0, unmerged_heating)
  claim result.0.size + result.1.size == min(room, unmerged_heating.size + unmerged_cooling.size)
  claim if unmerged_heating.size + unmerged_cooling.size <= room { result.1 == unmerged_cooling }
  claim ramps.are_joined(unmerged_cooling[0].top, result.1)
  claim result.1[result.1.size - 1].bottom == unmerged_cooling[unmerged_cooling.size - 1].bottom
  claim every ramp in result.1 {
    any kept in unmerged_cooling { kept.bottom == ramp.bottom }
  }

  claim every ramp in result.1 { ramp.has_slowest_rate(cooling_stages) }
  claim every rival: Schedule {
    if rival.could_replace(unmerged_heating, unmerged_cooling, room) {
      exact_time.take_no_longer(heating.upside_down(result.0) + result.1, rival.timed_ramps())
    }
  }

  // The cooling is the last run, so in a tie it keeps its segments.
  climbs = heating.climbs(unmerged_heating)
  runs = climbs.map(climb => heating.as_cooling(climb)) + [unmerged_cooling]
  proof climbs_and_cooling_are_runs(runs, climbs, unmerged_cooling)
  counts = sharing.quickest_counts(runs, room)
  proof sharing.counts_are_bounded(counts, runs)
  merged_heating = heating.merged(climbs, counts[..climbs.size])
  merged_cooling = merging.merged_to_fit(
    unmerged_cooling[0].top,
    unmerged_cooling,
    counts[climbs.size],
    cooling_stages,
  )

  spec timed = heating.upside_down(merged_heating) + merged_cooling
  proof sharing.one_more_run(heating.upside_down(merged_heating), merged_cooling, runs, counts)
  prove every rival: Schedule {
    if rival.could_replace(unmerged_heating, unmerged_cooling, room) {
      exact_time.take_no_longer(timed, rival.timed_ramps())
    }
  } by {
    rival_is_no_quicker(timed, rival, climbs, unmerged_cooling, counts, room)
  }

  (merged_heating, merged_cooling)
}

// Rounding down would drop into the first stage at full speed, and relax stress more slowly.
fn annealing_target(work: Piece, kiln: Controller) -> Target {
  kiln.target_at_least(work.glass.annealing_temperature())
}

// With every merge, there's a segment for each climb, one to cool, and perhaps one to hold.
pub fn fewest_segments(work: Piece, kiln: Controller) -> Int {
  claim result == needed_segments(work, kiln)

  stages = work.heating_stages()
  heating.climbs(stages).size + Int(needs_full_segment(stages, annealing_target(work, kiln))) + 1
}

fn find_obstacles(work: Piece, kiln: Controller) -> List<Obstacle> {
  claim result.is_empty() == is_possible(work, kiln)
  claim lists_real_obstacles(result, work, kiln)

  var obstacles = List<Obstacle>()
  if kiln.segments < fewest_segments(work, kiln) { obstacles.push(:too_few_segments) }
  obstacles += heating_obstacles(work, kiln)
  if kiln.hold_at_least(work.needed_minutes()) is none { obstacles.push(:annealing_hold_too_long) }
  for index, stage in work.glass.stages {
    invariant every obstacle: Obstacle {
      is_ahead =
        obstacle is :target_below_zero or obstacle is :cooling_too_slow(later) and later >= index
      obstacles.count_of(obstacle) == Int(obstacle.is_real(work, kiln) and not is_ahead)
    }

    if kiln.rate_at_most(work.safe_rate_units(stage)) is none {
      obstacles.push(:cooling_too_slow(index))
    }
  }

  if kiln.reading(work.lowest_target()) < 0 { obstacles.push(:target_below_zero) }
  obstacles
}

fn heating_obstacles(work: Piece, kiln: Controller) -> List<Obstacle> {
  claim every obstacle: Obstacle {
    result.count_of(obstacle)
      == Int(obstacle.is_real(work, kiln) and obstacle.heating_index() is not none)
  }

  claim result.is_empty() == can_enter_heating(work, kiln)

  var obstacles = List<Obstacle>()
  for index, stage in work.heating_stages() {
    invariant every obstacle: Obstacle {
      is_done = obstacle.heating_index() is some(earlier) and earlier < index
      obstacles.count_of(obstacle) == Int(obstacle.is_real(work, kiln) and is_done)
    }

    if kiln.rate_at_most(work.safe_heating_units(stage)) is none {
      obstacles.push(:heating_too_slow(index))
    }

    if kiln.target_at_most(stage.top) != stage.top {
      obstacles.push(:heating_target_off_steps(index))
    }

    if stage.hold is some(hold) {
      if hold.minutes % kiln.hold_step.minutes != 0 {
        obstacles.push(:heating_hold_off_steps(index))
      }

      if hold.minutes > kiln.longest_minutes() { obstacles.push(:heating_hold_too_long(index)) }
    }
  }

  obstacles
}

// The rest of this file states the rules that `plan` claims.

// There are enough segments, the heating can be entered, the longest hold is long enough, the
// slowest rate is slow enough, and no target reads below zero.
spec fn is_possible(work: Piece, kiln: Controller) -> Bool {
  kiln.segments >= needed_segments(work, kiln)
    and can_enter_heating(work, kiln)
    and not heats_to_below_zero(work, kiln)
    and not cools_to_below_zero(work, kiln)
    and work.is_long_enough(kiln.longest_minutes())
    and every stage in work.glass.stages { work.is_safe_rate(stage, kiln.slowest_rate.units) }
}

spec fn can_enter_heating(work: Piece, kiln: Controller) -> Bool {
  takes_heating_targets(work, kiln) and every stage in work.heating_stages() {
    work.is_safe_heating(stage, kiln.slowest_rate.units)
      and if stage.hold is some(hold) { kiln.takes_hold(hold.minutes) }
  }
}

// This includes the targets that merges might leave out.
spec fn takes_heating_targets(work: Piece, kiln: Controller) -> Bool {
  every stage in work.heating_stages() { kiln.takes_target(stage.top) }
}

// So does this.
spec fn heats_to_below_zero(work: Piece, kiln: Controller) -> Bool {
  any stage in work.heating_stages() { kiln.reads_below_zero(stage.top) }
}

spec fn cools_to_below_zero(work: Piece, kiln: Controller) -> Bool {
  kiln.reads_below_zero(work.glass.stages[work.glass.stages.size - 1].bottom)
}

// Each climb takes a segment, and so does the cooling. So does the annealing hold, unless the
// heating arrives at its step with no hold.
spec fn needed_segments(work: Piece, kiln: Controller) -> Int {
  stages = work.heating_stages()
  arrives =
    stages.last() is some(last) and last.hold is none and is_annealing_step(last.top, work, kiln)
  heating.climb_count(stages) + Int(not arrives) + 1
}

spec fn is_annealing_step(target: Target, work: Piece, kiln: Controller) -> Bool {
  kiln.takes_target(target) and target - kiln.temperature_step < work.glass.stages[0].top <= target
}

spec fn Obstacle.is_real(self, work: Piece, kiln: Controller) -> Bool {
  stages = work.heating_stages()
  match self {
    :too_few_segments => kiln.segments < needed_segments(work, kiln)
    :heating_too_slow(index) =>
      index < stages.size and not work.is_safe_heating(stages[index], kiln.slowest_rate.units)
    :heating_target_off_steps(index) =>
      index < stages.size and not kiln.takes_target(stages[index].top)
    :heating_hold_off_steps(index) => index < stages.size
      and stages[index].hold is some(hold)
      and hold.minutes % kiln.hold_step.minutes != 0
    :heating_hold_too_long(index) => index < stages.size
      and stages[index].hold is some(hold)
      and hold.minutes > kiln.longest_minutes()
    :annealing_hold_too_long => not work.is_long_enough(kiln.longest_minutes())
    :cooling_too_slow(index) => index < work.glass.stages.size
      and not work.is_safe_rate(work.glass.stages[index], kiln.slowest_rate.units)
    :target_below_zero => heats_to_below_zero(work, kiln) or cools_to_below_zero(work, kiln)
  }
}

// Each real obstacle is listed once, and nothing else is.
spec fn lists_real_obstacles(listed: [Obstacle], work: Piece, kiln: Controller) -> Bool {
  every obstacle: Obstacle {
    listed.count_of(obstacle) == Int(obstacle.is_real(work, kiln))
  }
}

// Each heating segment is safe for every stage that it passes through.
spec fn Schedule.never_heats_too_fast(self, work: Piece) -> Bool {
  heating.are_safe(@heating, work)
}

spec fn Schedule.keeps_top_and_holds(self, work: Piece) -> Bool {
  heating.keep_shape(@heating, work.heating_stages())
}

// No rate limits the `full` segment, so after heating it must never go up.
spec fn Schedule.never_heats_at_full_speed(self) -> Bool {
  if @heating.last() is some(last) { @hold_temperature <= last.top }
}

// The last heating segment takes the annealing hold if it ends there and has no hold of its own.
pub spec fn Schedule.anneals_on_arrival(self) -> Bool {
  @heating.last() is some(last) and last.top == @hold_temperature and last.hold is none
}

pub spec fn Schedule.segment_count(self) -> Int {
  @heating.size + Int(not @anneals_on_arrival()) + @cooling.size
}

// All that takes time, besides the holds.
spec fn Schedule.timed_ramps(self) -> List<Ramp> { heating.upside_down(@heating) + @cooling }

// The ramps run without a gap from the hold to the end of the last stage, and each is safe for
// every stage that it passes through.
spec fn Schedule.never_cools_too_fast(self, work: Piece) -> Bool {
  ramps.are_joined(@hold_temperature, @cooling)
    and @cooling[@cooling.size - 1].bottom <= work.glass.stages[work.glass.stages.size - 1].bottom
    and every ramp in @cooling {
      every stage in work.glass.stages {
        if ramp.passes_through(stage) { work.is_safe_rate(stage, ramp.rate.units) }
      }
    }
}

spec fn Schedule.holds_enough(self, work: Piece) -> Bool {
  work.is_long_enough(@hold.minutes) and @hold_temperature >= work.glass.stages[0].top
}

spec fn Schedule.fits(self, kiln: Controller) -> Bool {
  @segment_count() <= kiln.segments
    and @never_reads_below_zero(kiln)
    and heating.can_be_entered(@heating, kiln)
    and kiln.takes_target(@hold_temperature)
    and kiln.takes_hold(@hold.minutes)
    and every ramp in @cooling {
      kiln.takes_target(ramp.bottom) and kiln.takes_rate(ramp.rate.units)
    }
}

spec fn Schedule.never_reads_below_zero(self, kiln: Controller) -> Bool {
  (every segment in @heating { not kiln.reads_below_zero(segment.top) })
    and not kiln.reads_below_zero(@hold_temperature)
    and every ramp in @cooling { not kiln.reads_below_zero(ramp.bottom) }
}

// The controller can run it, and it's safe for the piece, however it was made. A firing may not
// save its `full` segment by annealing any hotter than it has to.
pub spec fn Schedule.anneals(self, work: Piece, kiln: Controller) -> Bool {
  opaque
  @never_heats_too_fast(work)
    and @keeps_top_and_holds(work)
    and @never_cools_too_fast(work)
    and @holds_enough(work)
    and @fits(kiln)
    and (work.firing is none or is_annealing_step(@hold_temperature, work, kiln))
}

// It's safe, and no schedule that's safe has a shorter hold or heats and cools in less time.
pub spec fn Schedule.is_best(self, work: Piece, kiln: Controller) -> Bool {
  @anneals(work, kiln) and every rival: Schedule {
    if rival.anneals(work, kiln) {
      @hold.minutes <= rival.hold.minutes
        and exact_time.take_no_longer(@timed_ramps(), rival.timed_ramps())
    }
  }
}

// One step cooler or shorter would spoil the hold, and one step faster would be too fast for the
// glass or the controller.
spec fn Schedule.rounds_no_further_than_needed(self, work: Piece, kiln: Controller) -> Bool {
  @hold_temperature - kiln.temperature_step < work.glass.stages[0].top
    and not work.is_long_enough(@hold.minutes - kiln.hold_step.minutes)
    and every ramp in @cooling {
      faster = ramp.rate.units + kiln.rate_step.units
      faster > kiln.fastest_rate.units or any stage in work.glass.stages {
        ramp.passes_through(stage) and not work.is_safe_rate(stage, faster)
      }
    }
}

// The last target is less than a step below the end of the last stage.
spec fn Schedule.stops_with_last_stage(self, work: Piece, kiln: Controller) -> Bool {
  every ramp in @cooling {
    ramp.bottom + kiln.temperature_step > work.glass.stages[work.glass.stages.size - 1].bottom
  }
}

// Before any merging, there's a ramp at most for each stage, and one ends at each boundary that's
// on a step. Those ramps and the heating stages are kept if they fit, and otherwise every segment
// is used. Every heating target is one of the firing's.
spec fn Schedule.merges_only_to_fit(self, work: Piece, kiln: Controller) -> Bool {
  @unmerged_cooling.size <= work.glass.stages.size
    and (every stage in work.glass.stages {
      if kiln.takes_target(stage.bottom) {
        any ramp in @unmerged_cooling { ramp.bottom == stage.bottom }
      }
    })
    and @unmerged_heating.size == work.heating_stages().size
    and (every segment in @heating {
      any stage in work.heating_stages() { stage.top == segment.top }
    })
    and if @unmerged_heating.size + Int(not @anneals_on_arrival()) + @unmerged_cooling.size
        <= kiln.segments {
          @cooling == @unmerged_cooling and @heating.size == @unmerged_heating.size
        } else {
          @segment_count() == kiln.segments
        }
}
