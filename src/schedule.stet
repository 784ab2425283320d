// Plans a piece's schedule for a controller, or says why there's none.
part proofs/schedule

import ./annealing
import ./controller { Controller, Target }
import ./cooling
import ./exact_time
import ./firing { HeatingStage }
import ./glass { Stage }
import ./heating
import ./merging
import ./obstacles { Refusal }
import ./piece { Piece }
import ./ramps { Ramp }
import ./sharing
import ./units { Hold }

// Any heating comes first. Then the glass is held at `hold_temperature`, and each cooling ramp is
// one more segment. The unmerged lists are what they would be with segments to spare.
pub data Schedule {
  heating: List<HeatingStage>,
  hold_temperature: Target,
  hold: Hold,
  cooling: List<Ramp>,
  unmerged_heating: List<HeatingStage>,
  unmerged_cooling: List<Ramp>,
}

pub fn Schedule.has_full_segment(self) -> Bool {
  annealing.needs_full_segment(@heating, @hold_temperature)
}

// The number of the segment that has the annealing hold.
pub fn Schedule.hold_segment(self) -> Int { @heating.size + Int(@has_full_segment()) }

pub fn plan(work: Piece, kiln: Controller) -> Schedule {
  claim never panics except ["deep recursion"]
  claim terminates
  claim succeeds == obstacles.is_possible(work, kiln)
  claim if fails Refusal(refusal) { obstacles.are_listed_exactly(refusal.obstacles, work, kiln) }
  claim if succeeds { result.never_heats_too_fast(work) }
  claim if succeeds { result.keeps_top_and_holds(work) }
  claim if succeeds { result.never_heats_at_full_speed() }
  claim if succeeds { result.never_cools_too_fast(work) }
  claim if succeeds { result.holds_enough(work) }
  claim if succeeds { result.fits(kiln) }
  claim if succeeds { result.rounds_no_further_than_needed(work, kiln) }
  claim if succeeds { result.stops_with_last_stage(work, kiln) }
  claim if succeeds { result.merges_only_to_fit(work, kiln) }
  claim if succeeds { heating.are_rounded(result.unmerged_heating, work, kiln) }
  claim if succeeds { result.is_best(work, kiln) }
  claim every rival: Schedule {
    if rival.anneals(work, kiln)
        and obstacles.takes_heating_targets(work, kiln)
        and not obstacles.heats_to_below_zero(work, kiln) {
      succeeds
    }
  } by {
    schedule_shows_it_is_possible(rival, work, kiln)
  }

  found = obstacles.find(work, kiln)
  if not found.is_empty() { fail Refusal { obstacles: found } }

  hold = kiln.hold_at_least(work.needed_minutes()) else panic("the hold was checked")
  cooling_stages = cooling.rounded_stages(work, kiln)
  start = annealing.hold_target(work, kiln)
  unmerged_cooling = ramps.over_stages(start, cooling_stages, kiln)
  unmerged_heating = heating.rounded_stages(work, kiln)

  proof heating.rounding_keeps_shape(unmerged_heating, work, kiln)
  proof needed_segments_from(start, work, kiln)
  room = kiln.segments - Int(annealing.needs_full_segment(unmerged_heating, start))
  (merged_heating, merged_cooling) =
    merged_together(unmerged_heating, unmerged_cooling, room, cooling_stages)
  proof heating.merges_are_safe(merged_heating, unmerged_heating, work, kiln)
  proof heating.same_ending(merged_heating, work.heating_stages())
  prove every ramp in merged_cooling { cooling.has_fastest_safe_rate(ramp, work, kiln) } by {
    cooling.slowest_is_fastest_safe(ramp, cooling_stages, work, kiln)
  }

  prove every rival: Schedule {
    if rival.anneals(work, kiln) {
      rival.could_replace(unmerged_heating, unmerged_cooling, room)
    }
  } by {
    safe_cooling_could_replace(rival, unmerged_cooling, cooling_stages, work, kiln)
    safe_heating_could_replace(rival, unmerged_heating, start, work, kiln)
  }

  prove every rival: Schedule {
    if rival.anneals(work, kiln) { hold.minutes <= rival.hold.minutes }
  } by {
    no_safe_hold_is_shorter(hold, rival, work, kiln)
  }

  Schedule {
    heating: merged_heating,
    hold_temperature: start,
    hold,
    cooling: merged_cooling,
    unmerged_heating,
    unmerged_cooling,
  }
}

// The heating and the cooling, after the quickest merges that leave them `room` segments at most.
fn merged_together(
  unmerged_heating: [HeatingStage],
  unmerged_cooling: [Ramp],
  room: Int,
  cooling_stages: [Stage],
) -> (List<HeatingStage>, List<Ramp>) {
  proved require heating.are_joined(unmerged_heating)
  proved require room > heating.climb_count(unmerged_heating)
  proved require unmerged_cooling.size > 0
    and ramps.are_joined(unmerged_cooling[0].top, unmerged_cooling)
  proved require every ramp in unmerged_cooling { ramp.has_slowest_rate(cooling_stages) }

  claim heating.are_merges_of(result.0, unmerged_heating)
  claim result.0.size + result.1.size == min(room, unmerged_heating.size + unmerged_cooling.size)
  claim if unmerged_heating.size + unmerged_cooling.size <= room { result.1 == unmerged_cooling }
  claim ramps.are_joined(unmerged_cooling[0].top, result.1)
  claim result.1[result.1.size - 1].bottom == unmerged_cooling[unmerged_cooling.size - 1].bottom
  claim every ramp in result.1 {
    any kept in unmerged_cooling { kept.bottom == ramp.bottom }
  }

  claim every ramp in result.1 { ramp.has_slowest_rate(cooling_stages) }
  claim every rival: Schedule {
    if rival.could_replace(unmerged_heating, unmerged_cooling, room) {
      exact_time.take_no_longer(heating.upside_down(result.0) + result.1, rival.timed_ramps())
    }
  }

  // The cooling is the last run, so in a tie it keeps its segments.
  climbs = heating.climbs(unmerged_heating)
  runs = climbs.map(climb => heating.as_cooling(climb)) + [unmerged_cooling]
  proof climbs_and_cooling_are_runs(runs, climbs, unmerged_cooling)
  counts = sharing.quickest_counts(runs, room)
  proof sharing.counts_are_bounded(counts, runs)
  merged_heating = heating.merged(climbs, counts[..climbs.size])
  merged_cooling = merging.merged_to_fit(
    unmerged_cooling[0].top,
    unmerged_cooling,
    counts[climbs.size],
    cooling_stages,
  )

  spec timed = heating.upside_down(merged_heating) + merged_cooling
  proof sharing.one_more_run(heating.upside_down(merged_heating), merged_cooling, runs, counts)
  prove every rival: Schedule {
    if rival.could_replace(unmerged_heating, unmerged_cooling, room) {
      exact_time.take_no_longer(timed, rival.timed_ramps())
    }
  } by {
    rival_is_no_quicker(timed, rival, climbs, unmerged_cooling, counts, room)
  }

  (merged_heating, merged_cooling)
}

// The rest of this file states the rules that `plan` claims.

// Each heating segment is safe for every stage that it passes through.
spec fn Schedule.never_heats_too_fast(self, work: Piece) -> Bool {
  heating.are_safe(@heating, work)
}

spec fn Schedule.keeps_top_and_holds(self, work: Piece) -> Bool {
  heating.keep_shape(@heating, work.heating_stages())
}

// No rate limits the `full` segment, so after heating it must never go up.
spec fn Schedule.never_heats_at_full_speed(self) -> Bool {
  if @heating.last() is some(last) { @hold_temperature <= last.top }
}

// The last heating segment takes the annealing hold if it ends there and has no hold of its own.
pub spec fn Schedule.anneals_on_arrival(self) -> Bool {
  @heating.last() is some(last) and last.top == @hold_temperature and last.hold is none
}

pub spec fn Schedule.segment_count(self) -> Int {
  @heating.size + Int(not @anneals_on_arrival()) + @cooling.size
}

// All that takes time, besides the holds.
spec fn Schedule.timed_ramps(self) -> List<Ramp> { heating.upside_down(@heating) + @cooling }

// The ramps run without a gap from the hold to the end of the last stage, and each is safe for
// every stage that it passes through.
spec fn Schedule.never_cools_too_fast(self, work: Piece) -> Bool {
  ramps.are_joined(@hold_temperature, @cooling)
    and @cooling[@cooling.size - 1].bottom <= work.glass.stages[work.glass.stages.size - 1].bottom
    and every ramp in @cooling {
      every stage in work.glass.stages {
        if ramp.passes_through(stage) { work.is_safe_rate(stage, ramp.rate.units) }
      }
    }
}

spec fn Schedule.holds_enough(self, work: Piece) -> Bool {
  work.is_long_enough(@hold.minutes) and @hold_temperature >= work.glass.stages[0].top
}

spec fn Schedule.fits(self, kiln: Controller) -> Bool {
  @segment_count() <= kiln.segments
    and @never_reads_below_zero(kiln)
    and heating.can_be_entered(@heating, kiln)
    and kiln.takes_target(@hold_temperature)
    and kiln.takes_hold(@hold.minutes)
    and every ramp in @cooling {
      kiln.takes_target(ramp.bottom) and kiln.takes_rate(ramp.rate.units)
    }
}

spec fn Schedule.never_reads_below_zero(self, kiln: Controller) -> Bool {
  (every segment in @heating { not kiln.reads_below_zero(segment.top) })
    and not kiln.reads_below_zero(@hold_temperature)
    and every ramp in @cooling { not kiln.reads_below_zero(ramp.bottom) }
}

// The controller can run it, and it's safe for the piece, however it was made. A firing may not
// save its `full` segment by annealing any hotter than it has to.
pub spec fn Schedule.anneals(self, work: Piece, kiln: Controller) -> Bool {
  opaque
  @never_heats_too_fast(work)
    and @keeps_top_and_holds(work)
    and @never_cools_too_fast(work)
    and @holds_enough(work)
    and @fits(kiln)
    and (work.firing is none or annealing.is_hold_target(@hold_temperature, work, kiln))
}

// It's safe, and no schedule that's safe has a shorter hold or heats and cools in less time.
pub spec fn Schedule.is_best(self, work: Piece, kiln: Controller) -> Bool {
  @anneals(work, kiln) and every rival: Schedule {
    if rival.anneals(work, kiln) {
      @hold.minutes <= rival.hold.minutes
        and exact_time.take_no_longer(@timed_ramps(), rival.timed_ramps())
    }
  }
}

// One step cooler or shorter would spoil the hold, and one step faster would be too fast for the
// glass or the controller.
spec fn Schedule.rounds_no_further_than_needed(self, work: Piece, kiln: Controller) -> Bool {
  @hold_temperature - kiln.temperature_step < work.glass.stages[0].top
    and not work.is_long_enough(@hold.minutes - kiln.hold_step.minutes)
    and every ramp in @cooling {
      faster = ramp.rate.units + kiln.rate_step.units
      faster > kiln.fastest_rate.units or any stage in work.glass.stages {
        ramp.passes_through(stage) and not work.is_safe_rate(stage, faster)
      }
    }
}

// The last target is less than a step below the end of the last stage.
spec fn Schedule.stops_with_last_stage(self, work: Piece, kiln: Controller) -> Bool {
  every ramp in @cooling {
    ramp.bottom + kiln.temperature_step > work.glass.stages[work.glass.stages.size - 1].bottom
  }
}

// Before any merging, there's a ramp at most for each stage, and one ends at each boundary that's
// on a step. Those ramps and the heating stages are kept if they fit, and otherwise every segment
// is used. Every heating target is one of the firing's.
spec fn Schedule.merges_only_to_fit(self, work: Piece, kiln: Controller) -> Bool {
  @unmerged_cooling.size <= work.glass.stages.size
    and (every stage in work.glass.stages {
      if kiln.takes_target(stage.bottom) {
        any ramp in @unmerged_cooling { ramp.bottom == stage.bottom }
      }
    })
    and @unmerged_heating.size == work.heating_stages().size
    and (every segment in @heating {
      any stage in work.heating_stages() { stage.top == segment.top }
    })
    and if @unmerged_heating.size + Int(not @anneals_on_arrival()) + @unmerged_cooling.size
        <= kiln.segments {
          @cooling == @unmerged_cooling and @heating.size == @unmerged_heating.size
        } else {
          @segment_count() == kiln.segments
        }
}
