// Lemmas about heating stages, and the segments that they're merged into.
part of heating

spec fn are_in_order(stages: [HeatingStage]) -> Bool {
  every j in 0..stages.size {
    every i in 0..j { stages[i].top <= stages[j].bottom }
  }
}

proof fn stages_rise(stages: [HeatingStage]) {
  require are_joined(stages)

  claim are_in_order(stages)
  claim every stage in stages {
    stages[0].bottom <= stage.bottom and stage.top <= stages[stages.size - 1].top
  }
}

spec fn end_alike(ours: [HeatingStage], theirs: [HeatingStage]) -> Bool {
  if ours.size == 0 or theirs.size == 0 { return ours.size == theirs.size }
  ours[ours.size - 1].top == theirs[theirs.size - 1].top
    and ours[ours.size - 1].hold == theirs[theirs.size - 1].hold
}

pub proof fn same_ending(segments: [HeatingStage], stages: [HeatingStage]) {
  require keep_shape(segments, stages), are_joined(stages)

  claim end_alike(segments, stages)

  stages_rise(segments)
  stages_rise(stages)
}

pub proof fn rounding_keeps_shape(rounded: [HeatingStage], work: Piece, kiln: Controller) {
  require are_rounded(rounded, work, kiln)

  spec stages = work.heating_stages()
  claim are_joined(rounded) and rounded.size == stages.size and end_alike(rounded, stages)
  claim climb_count(rounded) == climb_count(stages)
}

proof fn shape_ignores_rates(
  segments: [HeatingStage],
  rounded: [HeatingStage],
  work: Piece,
  kiln: Controller,
) {
  require are_rounded(rounded, work, kiln)

  claim keep_shape(segments, rounded) == keep_shape(segments, work.heating_stages())

  prove has_holds_of(rounded, segments) == has_holds_of(work.heating_stages(), segments)
}

pub proof fn merges_are_safe(
  segments: [HeatingStage],
  rounded: [HeatingStage],
  work: Piece,
  kiln: Controller,
) {
  spec stages = work.heating_stages()

  require are_rounded(rounded, work, kiln), are_merges_of(segments, rounded)
  require every stage in stages {
    kiln.takes_target(stage.top) and if stage.hold is some(hold) { kiln.takes_hold(hold.minutes) }
  }

  claim keep_shape(segments, stages) and are_safe(segments, work) and can_be_entered(segments, kiln)
  claim every segment in segments {
    any stage in stages { stage.top == segment.top }
  }

  shape_ignores_rates(segments, rounded, work, kiln)
  prove every segment in segments {
    every i, stage in stages {
      if segment.overlaps(stage) { work.is_safe_heating(stage, segment.rate.units) }
    }
  } by {
    prove segment.rate <= rounded[i].rate and work.is_safe_heating(stage, rounded[i].rate.units)
  }

  prove every segment in segments {
    any stage in stages { stage.top == segment.top }
  }
}

pub spec fn could_replace(segments: [HeatingStage], stages: [HeatingStage]) -> Bool {
  opaque
  if segments.size == 0 or stages.size == 0 { return segments.size == stages.size }
  are_joined(segments)
    and segments[0].bottom == stages[0].bottom
    and segments[segments.size - 1].top == stages[stages.size - 1].top
    and has_holds_of(segments, stages)
    and are_nowhere_faster(segments, stages)
}

pub proof fn safe_segments_could_replace(
  segments: [HeatingStage],
  rounded: [HeatingStage],
  work: Piece,
  kiln: Controller,
) {
  spec stages = work.heating_stages()

  require are_rounded(rounded, work, kiln), keep_shape(segments, stages)
  require are_safe(segments, work), can_be_entered(segments, kiln)

  claim could_replace(segments, rounded)

  prove every segment in segments {
    every i in 0..rounded.size {
      if segment.overlaps(rounded[i]) { segment.rate <= rounded[i].rate }
    }
  } by {
    prove work.is_safe_heating(stages[i], segment.rate.units)
      and kiln.takes_rate(segment.rate.units)
  }
}

pub proof fn segments_show_stages_fit(segments: [HeatingStage], work: Piece, kiln: Controller) {
  spec stages = work.heating_stages()

  require keep_shape(segments, stages), are_safe(segments, work), can_be_entered(segments, kiln)

  claim every stage in stages { work.is_safe_heating(stage, kiln.slowest_rate.units) }
  claim every stage in stages {
    if stage.hold is some(hold) { kiln.takes_hold(hold.minutes) }
  }

  stages_rise(stages)
  prove has_holds_of(segments, stages)
  prove every stage in stages { work.is_safe_heating(stage, kiln.slowest_rate.units) } by {
    some_segment_covers(segments, stage)
  }
}

proof fn some_segment_covers(segments: [HeatingStage], stage: HeatingStage) {
  require segments.size > 0, are_joined(segments)
  require segments[0].bottom <= stage.bottom, stage.top <= segments[segments.size - 1].top

  claim any segment in segments { segment.overlaps(stage) }

  if segments.find_where(segment => segment.top > stage.bottom) is some(i) {
    prove segments[i].overlaps(stage)
  }
}

pub proof fn each_climb_takes_a_segment(segments: [HeatingStage], stages: [HeatingStage]) {
  require keep_shape(segments, stages), are_joined(stages)

  claim segments.size >= climb_count(stages)

  if stages.size > 0 {
    stages_rise(stages)
    each_hold_takes_a_segment(segments[..segments.size - 1], stages[..stages.size - 1])
  }
}

proof fn earlier_holds_come_earlier(
  segments: [HeatingStage],
  stages: [HeatingStage],
  i: Int,
  j: Int,
) {
  require are_in_order(segments), are_in_order(stages), has_holds_of(segments, stages)
  require 0 <= i < segments.size, 0 <= j < stages.size, segments[i].top == stages[j].top

  claim has_holds_of(segments[..i], stages[..j])
  claim has_holds_of(segments[..i + 1], stages[..j + 1])
}

proof fn each_hold_takes_a_segment(segments: [HeatingStage], stages: [HeatingStage]) {
  require are_in_order(segments), are_in_order(stages), has_holds_of(segments, stages)
  decreases stages.size

  claim segments.size >= stages.count(stage => stage.hold is not none)

  if stages.last() is some(last) {
    if last.hold is none {
      each_hold_takes_a_segment(segments, stages[..stages.size - 1])
    } else if segments.find_where(segment => segment.top == last.top) is some(i) {
      each_hold_takes_a_segment(segments[..i], stages[..stages.size - 1])
    }
  }
}

spec fn are_mirrored(stages: [Stage], climb: [HeatingStage]) -> Bool {
  stages.size == climb.size and every i, stage in climb {
    stages[i].top == 1_000_000 - stage.bottom
      and stages[i].bottom == 1_000_000 - stage.top
      and stages[i].rate == stage.rate
  }
}

proof fn own_rates_are_slowest(climb: [HeatingStage], stages: [Stage]) {
  require climb.size > 0, are_joined(climb), are_mirrored(stages, climb)

  spec unmerged = upside_down(climb)
  claim ramps.are_joined(unmerged[0].top, unmerged)
  claim every ramp in unmerged { ramp.has_slowest_rate(stages) }

  stages_rise(climb)
}

proof fn turned_back_are_merges(segments: [HeatingStage], climb: [HeatingStage], stages: [Stage]) {
  require is_climb(climb), are_joined(climb), are_mirrored(stages, climb)

  spec merged_ramps = upside_down(segments)
  spec unmerged = upside_down(climb)
  spec last = climb[climb.size - 1]

  require ramps.are_joined(unmerged[0].top, merged_ramps)
  require merged_ramps[merged_ramps.size - 1].bottom == unmerged[unmerged.size - 1].bottom
  require every ramp in merged_ramps {
    any kept in unmerged { kept.bottom == ramp.bottom }
  }

  require every ramp in merged_ramps { ramp.has_slowest_rate(stages) }
  require every segment in segments {
    segment.hold == if segment.top == last.top { last.hold } else { none }
  }

  claim are_merges_of(segments, climb)

  prove every i, segment in segments {
    every j, stage in climb {
      if segment.overlaps(stage) { segment.rate <= stage.rate }
    }
  } by {
    prove merged_ramps[i].passes_through(stages[j])
  }

  prove every i, segment in segments {
    any stage in climb { stage.rate == segment.rate }
  } by {
    prove merged_ramps[i].has_slowest_rate(stages)
  }

  prove every i, segment in segments {
    any stage in climb { stage.top == segment.top }
  } by {
    prove any kept in unmerged { kept.bottom == merged_ramps[i].bottom }
  }
}

proof fn parts_are_joined(first: [HeatingStage], second: [HeatingStage]) {
  require are_joined(first + second)

  claim are_joined(first) and are_joined(second)
  claim first.size == 0 or second.size == 0 or second[0].bottom == first[first.size - 1].top
}

proof fn climb_is_joined(all_climbs: [List<HeatingStage>], index: Int) {
  require are_joined(all_stages(all_climbs)), 0 <= index < all_climbs.size

  claim all_stages(all_climbs[..index + 1]) == all_stages(all_climbs[..index]) + all_climbs[index]
  claim are_joined(all_stages(all_climbs[..index + 1])) and are_joined(all_climbs[index])
}

proof fn climbs_are_joined(all_climbs: [List<HeatingStage>]) {
  require are_joined(all_stages(all_climbs))

  claim every i in 0..all_climbs.size { are_joined(all_climbs[i]) }
}

pub proof fn climbs_are_runs(all_climbs: [List<HeatingStage>]) {
  require are_climbs(all_climbs), are_joined(all_stages(all_climbs))

  claim sharing.are_runs(as_runs(all_climbs))
  claim sharing.ramp_count(as_runs(all_climbs)) == all_stages(all_climbs).size

  climbs_are_joined(all_climbs)
  runs_are_as_long(all_climbs)
}

proof fn runs_are_as_long(all_climbs: [List<HeatingStage>]) {
  claim sharing.ramp_count(as_runs(all_climbs)) == all_stages(all_climbs).size
}

proof fn one_more_climb(
  segments: [HeatingStage],
  more: [HeatingStage],
  all_climbs: [List<HeatingStage>],
  counts: [Int],
  index: Int,
) {
  require are_joined(all_stages(all_climbs)),
    counts.size == all_climbs.size,
    0 <= index < counts.size
  require are_merges_of(segments, all_stages(all_climbs[..index])),
    are_merges_of(more, all_climbs[index])
  require sharing.take_least_total(
    upside_down(segments),
    as_runs(all_climbs[..index]),
    counts[..index],
  )
  require merging.take_least_time(upside_down(more), upside_down(all_climbs[index]), counts[index])

  claim are_merges_of(segments + more, all_stages(all_climbs[..index + 1]))
  claim sharing.take_least_total(
    upside_down(segments + more),
    as_runs(all_climbs[..index + 1]),
    counts[..index + 1],
  )

  climb_is_joined(all_climbs, index)
  merges_join(segments, more, all_stages(all_climbs[..index]), all_climbs[index])
  sharing.one_more_run(
    upside_down(segments),
    upside_down(more),
    as_runs(all_climbs[..index + 1]),
    counts[..index + 1],
  )
}

proof fn merges_join(
  segments: [HeatingStage],
  more: [HeatingStage],
  stages: [HeatingStage],
  climb: [HeatingStage],
) {
  require are_merges_of(segments, stages), are_merges_of(more, climb), are_joined(stages + climb)

  claim are_merges_of(segments + more, stages + climb)

  prove keep_shape(segments, stages) and keep_shape(more, climb)

  if stages.size > 0 and climb.size > 0 {
    parts_are_joined(stages, climb)
    stages_rise(more)
    stages_rise(stages)
    stages_rise(climb)
    prove has_holds_of(segments + more, stages + climb)
    prove has_holds_of(stages + climb, segments + more)
  }
}

// How many segments come before a climb.
spec fn count_before(segments: [HeatingStage], climb: [HeatingStage]) -> Int {
  claim 0 <= result <= segments.size

  first = climb.first() else return 0
  (segments.find_where(segment => segment.top == first.bottom) else -1) + 1
}

// Any segments that keep the holds can be cut where the climbs are.
pub spec fn cut_like(
  segments: [HeatingStage],
  all_climbs: [List<HeatingStage>],
) -> List<List<Ramp>> {
  decreases all_climbs.size

  climb = all_climbs.last() else return []
  cut = count_before(segments, climb)
  cut_like(segments[..cut], all_climbs[..all_climbs.size - 1]) + [upside_down(segments[cut..])]
}

pub proof fn pieces_could_replace(segments: [HeatingStage], all_climbs: [List<HeatingStage>]) {
  require are_climbs(all_climbs), are_joined(all_stages(all_climbs))
  require could_replace(segments, all_stages(all_climbs))
  decreases all_climbs.size

  spec pieces = cut_like(segments, all_climbs)
  claim pieces.flat_map(piece => piece) == upside_down(segments)
  claim sharing.could_replace_all(pieces, as_runs(all_climbs))

  if all_climbs.last() is some(climb) {
    spec earlier = all_climbs[..all_climbs.size - 1]
    spec cut = count_before(segments, climb)

    cut_at_last_climb(segments, all_stages(earlier), climb)
    pieces_could_replace(segments[..cut], earlier)
  }
}

proof fn cut_at_last_climb(
  segments: [HeatingStage],
  earlier: [HeatingStage],
  climb: [HeatingStage],
) {
  require could_replace(segments, earlier + climb), are_joined(earlier + climb)
  require climb.size > 0, not ends_without_hold(earlier)

  spec cut = count_before(segments, climb)
  claim could_replace(segments[..cut], earlier)
  claim merging.could_replace(upside_down(segments[cut..]), upside_down(climb))

  spec stages = earlier + climb
  prove has_holds_of(segments, stages) and are_nowhere_faster(segments, stages)
  stages_rise(segments)
  if earlier.last() is some(held) {
    earlier_holds_come_earlier(segments, stages, cut - 1, earlier.size - 1)

    // The earlier stages end in a hold, so the segments before the cut cover only those.
    prove are_nowhere_faster(segments[..cut], earlier)
  }

  upside_down_could_replace(segments[cut..], climb)
}

proof fn upside_down_could_replace(segments: [HeatingStage], climb: [HeatingStage]) {
  require segments.size > 0,
    climb.size > 0,
    are_joined(segments),
    are_nowhere_faster(segments, climb)
  require segments[0].bottom == climb[0].bottom,
    segments[segments.size - 1].top == climb[climb.size - 1].top

  claim merging.could_replace(upside_down(segments), upside_down(climb))
}
