// The lemmas behind the claims of `plan`.
part of schedule

proof fn safe_cooling_could_replace(
  rival: Schedule,
  unmerged_cooling: [Ramp],
  stages: [Stage],
  work: Piece,
  kiln: Controller,
) {
  require rival.anneals(work, kiln), cooling.are_rounded(stages, work, kiln)
  require unmerged_cooling.size > 0, ramps.are_slow_throughout(unmerged_cooling, stages, kiln)

  spec start = unmerged_cooling[0].top
  spec end = unmerged_cooling[unmerged_cooling.size - 1].bottom

  require kiln.takes_target(start), start - kiln.temperature_step < work.glass.stages[0].top
  require kiln.takes_target(end),
    end + kiln.temperature_step > work.glass.stages[work.glass.stages.size - 1].bottom

  claim merging.could_replace(rival.cooling, unmerged_cooling)

  prove every other in rival.cooling {
    every i in 0..stages.size {
      if other.passes_through(stages[i]) { other.rate <= stages[i].rate }
    }
  } by {
    cooling.safe_rate_is_at_most_rounded(other, stages, i, work, kiln)
  }
}

proof fn schedule_shows_it_is_possible(rival: Schedule, work: Piece, kiln: Controller) {
  require rival.anneals(work, kiln), obstacles.takes_heating_targets(work, kiln)
  require not obstacles.heats_to_below_zero(work, kiln)

  claim obstacles.is_possible(work, kiln)

  prove rival.never_cools_too_fast(work) and rival.holds_enough(work) and rival.fits(kiln)

  heating.same_ending(rival.heating, work.heating_stages())
  heating.each_climb_takes_a_segment(rival.heating, work.heating_stages())
  heating.segments_show_stages_fit(rival.heating, work, kiln)

  ramps.stages_descend(work.glass.stages)
  prove every stage in work.glass.stages { work.is_safe_rate(stage, kiln.slowest_rate.units) } by {
    ramps.some_ramp_covers(rival.hold_temperature, rival.cooling, stage.top, stage.bottom)
  }
}

// Only one target is the annealing step, so the segments that are needed can be counted from it.
proof fn needed_segments_from(start: Target, work: Piece, kiln: Controller) {
  require annealing.is_hold_target(start, work, kiln)

  spec stages = work.heating_stages()
  spec arrives = stages.last() is some(last) and last.hold is none and last.top == start
  claim obstacles.needed_segments(work, kiln) == heating.climb_count(stages) + Int(not arrives) + 1
}

proof fn no_safe_hold_is_shorter(hold: Hold, rival: Schedule, work: Piece, kiln: Controller) {
  require rival.anneals(work, kiln), kiln.takes_hold(hold.minutes)
  require not work.is_long_enough(hold.minutes - kiln.hold_step.minutes)

  claim hold.minutes <= rival.hold.minutes

  prove kiln.takes_hold(rival.hold.minutes) and work.is_long_enough(rival.hold.minutes)
}

// It has the same shape as the unmerged segments, is nowhere faster, and fits in the room.
spec fn Schedule.could_replace(
  self,
  unmerged_heating: [HeatingStage],
  unmerged_cooling: [Ramp],
  room: Int,
) -> Bool {
  opaque
  heating.could_replace(@heating, unmerged_heating)
    and merging.could_replace(@cooling, unmerged_cooling)
    and @heating.size + @cooling.size <= room
}

proof fn safe_heating_could_replace(
  rival: Schedule,
  rounded: [HeatingStage],
  start: Target,
  work: Piece,
  kiln: Controller,
) {
  require rival.anneals(work, kiln),
    heating.are_rounded(rounded, work, kiln),
    annealing.is_hold_target(start, work, kiln)

  spec arrives = rounded.last() is some(last) and last.top == start and last.hold is none
  claim heating.could_replace(rival.heating, rounded)
  claim rival.heating.size + rival.cooling.size <= kiln.segments - Int(not arrives)

  prove rival.never_heats_too_fast(work) and rival.keeps_top_and_holds(work) and rival.fits(kiln)
  heating.same_ending(rival.heating, work.heating_stages())
  heating.safe_segments_could_replace(rival.heating, rounded, work, kiln)
}

proof fn climbs_and_cooling_are_runs(
  runs: [List<Ramp>],
  climbs: [List<HeatingStage>],
  unmerged_cooling: [Ramp],
) {
  require heating.are_climbs(climbs), heating.are_joined(heating.all_stages(climbs))
  require unmerged_cooling.size > 0, ramps.are_joined(unmerged_cooling[0].top, unmerged_cooling)
  require runs == heating.as_runs(climbs) + [unmerged_cooling]

  claim sharing.are_runs(runs)
  claim sharing.ramp_count(runs) == heating.all_stages(climbs).size + unmerged_cooling.size

  heating.climbs_are_runs(climbs)
}

proof fn rival_is_no_quicker(
  timed: [Ramp],
  rival: Schedule,
  climbs: [List<HeatingStage>],
  unmerged_cooling: [Ramp],
  counts: [Int],
  room: Int,
) {
  spec runs = heating.as_runs(climbs) + [unmerged_cooling]

  require heating.are_climbs(climbs), heating.are_joined(heating.all_stages(climbs))
  require sharing.are_runs(runs), sharing.are_quickest(counts, runs, room)
  require sharing.take_least_total(timed, runs, counts)
  require rival.could_replace(heating.all_stages(climbs), unmerged_cooling, room)

  claim exact_time.take_no_longer(timed, rival.timed_ramps())

  spec rivals = heating.cut_like(rival.heating, climbs) + [rival.cooling]
  heating.pieces_could_replace(rival.heating, climbs)
  sharing.no_rival_beats_merged(timed, counts, runs, room, rivals)
}
