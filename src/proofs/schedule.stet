// The lemmas behind the claims of `plan`.
part of schedule

// The glass's stages, each with the controller's fastest rate that's safe for this piece.
spec fn are_rounded(rounded: [Stage], work: Piece, kiln: Controller) -> Bool {
  opaque
  rounded.size == work.glass.stages.size and every i in 0..rounded.size {
    stage = work.glass.stages[i]
    faster = rounded[i].rate.units + kiln.rate_step.units
    rounded[i].top == stage.top
      and rounded[i].bottom == stage.bottom
      and kiln.takes_rate(rounded[i].rate.units)
      and work.is_safe_rate(stage, rounded[i].rate.units)
      and (faster > kiln.fastest_rate.units or not work.is_safe_rate(stage, faster))
  }
}

spec fn has_fastest_safe_rate(ramp: Ramp, work: Piece, kiln: Controller) -> Bool {
  faster = ramp.rate.units + kiln.rate_step.units
  kiln.takes_rate(ramp.rate.units)
    and (every stage in work.glass.stages {
      if ramp.passes_through(stage) { work.is_safe_rate(stage, ramp.rate.units) }
    })
    and (faster > kiln.fastest_rate.units or any stage in work.glass.stages {
      ramp.passes_through(stage) and not work.is_safe_rate(stage, faster)
    })
}

proof fn slowest_is_fastest_safe(ramp: Ramp, stages: [Stage], work: Piece, kiln: Controller) {
  require are_rounded(stages, work, kiln), ramp.has_slowest_rate(stages)

  claim has_fastest_safe_rate(ramp, work, kiln)
}

proof fn safe_rival_could_replace(
  rival: Schedule,
  unmerged: [Ramp],
  stages: [Stage],
  work: Piece,
  kiln: Controller,
) {
  require rival.anneals(work, kiln), are_rounded(stages, work, kiln)
  require unmerged.size > 0, ramps.are_slow_throughout(unmerged, stages, kiln)

  spec start = unmerged[0].top
  spec end = unmerged[unmerged.size - 1].bottom

  require kiln.takes_target(start), start - kiln.temperature_step < work.glass.stages[0].top
  require kiln.takes_target(end),
    end + kiln.temperature_step > work.glass.stages[work.glass.stages.size - 1].bottom

  claim merging.could_replace(rival.ramps, unmerged)

  prove every other in rival.ramps {
    every i in 0..stages.size {
      if other.passes_through(stages[i]) { other.rate <= stages[i].rate }
    }
  } by {
    safe_rate_is_at_most_rounded(other, stages, i, work, kiln)
  }
}

proof fn safe_rate_is_at_most_rounded(
  ramp: Ramp,
  stages: [Stage],
  i: Int,
  work: Piece,
  kiln: Controller,
) {
  require are_rounded(stages, work, kiln), 0 <= i < stages.size, ramp.passes_through(stages[i])
  require kiln.takes_rate(ramp.rate.units)
  require every stage in work.glass.stages {
    if ramp.passes_through(stage) { work.is_safe_rate(stage, ramp.rate.units) }
  }

  claim ramp.rate <= stages[i].rate
}

proof fn schedule_shows_it_is_possible(rival: Schedule, work: Piece, kiln: Controller) {
  require rival.anneals(work, kiln), takes_heating_targets(work, kiln)
  require not heats_to_below_zero(work, kiln)

  claim is_possible(work, kiln)

  prove rival.never_cools_too_fast(work) and rival.holds_enough(work) and rival.fits(kiln)

  heating.same_ending(rival.heating, work.heating_stages())
  heating.each_climb_takes_a_segment(rival.heating, work.heating_stages())
  heating.segments_show_stages_fit(rival.heating, work, kiln)

  ramps.stages_descend(work.glass.stages)
  prove every stage in work.glass.stages { work.is_safe_rate(stage, kiln.slowest_rate.units) } by {
    ramps.some_ramp_covers(rival.hold_temperature, rival.ramps, stage.top, stage.bottom)
  }
}

// Only one target is the annealing step, so the segments that are needed can be counted from it.
proof fn needed_segments_from(start: Target, work: Piece, kiln: Controller) {
  require is_annealing_step(start, work, kiln)

  spec stages = work.heating_stages()
  claim needed_segments(work, kiln)
    == stages.count(stage => stage.hold is not none)
      + 2
      + Int(stages.last() is some(last) and last.hold is none and last.top != start)
}

proof fn no_safe_hold_is_shorter(hold: Hold, rival: Schedule, work: Piece, kiln: Controller) {
  require rival.anneals(work, kiln), kiln.takes_hold(hold.minutes)
  require not work.is_long_enough(hold.minutes - kiln.hold_step.minutes)

  claim hold.minutes <= rival.hold.minutes

  prove kiln.takes_hold(rival.hold.minutes) and work.is_long_enough(rival.hold.minutes)
}

spec fn Obstacle.heating_index(self) -> Size? {
  match self {
    :heating_too_slow(index)
      | :heating_target_off_steps(index)
      | :heating_hold_off_steps(index)
      | :heating_hold_too_long(index) => index
    :too_few_segments | :hold_too_long | :stage_too_slow(_) | :target_below_zero => none
  }
}

// It has the same shape as the unmerged segments, is nowhere faster, and fits in the room.
spec fn Schedule.could_replace(
  self,
  heating_stages: [HeatingStage],
  unmerged: [Ramp],
  room: Int,
) -> Bool {
  opaque
  heating.could_replace(@heating, heating_stages)
    and merging.could_replace(@ramps, unmerged)
    and @heating.size + @ramps.size <= room
}

proof fn safe_heating_could_replace(
  rival: Schedule,
  rounded: [HeatingStage],
  start: Target,
  work: Piece,
  kiln: Controller,
) {
  require rival.anneals(work, kiln),
    heating.are_rounded(rounded, work, kiln),
    is_annealing_step(start, work, kiln)

  spec arrives = rounded.last() is some(last) and last.top == start and last.hold is none
  claim heating.could_replace(rival.heating, rounded)
  claim rival.heating.size + rival.ramps.size <= kiln.segments - Int(not arrives)

  prove rival.never_heats_too_fast(work) and rival.keeps_top_and_holds(work) and rival.fits(kiln)
  heating.same_ending(rival.heating, work.heating_stages())
  heating.safe_segments_could_replace(rival.heating, rounded, work, kiln)
}

proof fn climbs_and_cooling_are_runs(
  runs: [List<Ramp>],
  climbs: [List<HeatingStage>],
  unmerged: [Ramp],
) {
  require heating.are_climbs(climbs), heating.are_joined(heating.all_stages(climbs))
  require unmerged.size > 0, ramps.are_joined(unmerged[0].top, unmerged)
  require runs == heating.as_runs(climbs) + [unmerged]

  claim sharing.are_runs(runs)
  claim sharing.ramp_count(runs) == heating.all_stages(climbs).size + unmerged.size

  heating.climbs_are_runs(climbs)
}

proof fn rival_is_no_quicker(
  timed: [Ramp],
  rival: Schedule,
  climbs: [List<HeatingStage>],
  unmerged: [Ramp],
  counts: [Int],
  room: Int,
) {
  spec runs = heating.as_runs(climbs) + [unmerged]

  require heating.are_climbs(climbs), heating.are_joined(heating.all_stages(climbs))
  require sharing.are_runs(runs), sharing.are_quickest(counts, runs, room)
  require sharing.take_least_total(timed, runs, counts)
  require rival.could_replace(heating.all_stages(climbs), unmerged, room)

  claim exact_time.take_no_longer(timed, rival.timed_ramps())

  spec rivals = heating.cut_like(rival.heating, climbs) + [rival.ramps]
  heating.pieces_could_replace(rival.heating, climbs)
  sharing.no_rival_beats_merged(timed, counts, runs, room, rivals)
}
