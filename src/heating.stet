// Turns a firing's stages into the controller's segments. A segment is a stage too, whose rate is
// rounded, and which may stand for several of the file's.
part proofs/heating

import ./controller { Controller }
import ./firing { HeatingStage }
import ./glass { Stage }
import ./merging
import ./piece { Piece }
import ./ramps { Ramp }
import ./sharing
import ./units { Temperature }

// The firing's stages, each with the fastest rate of the controller's that's safe for this piece.
pub fn rounded_stages(work: Piece, kiln: Controller) -> List<HeatingStage> {
  proved require every stage in work.heating_stages() {
    work.is_safe_heating(stage, kiln.slowest_rate.units)
  }

  claim never panics
  claim are_rounded(result, work, kiln)

  work.heating_stages().map(stage => {
    rate = kiln.rate_at_most(work.safe_heating_units(stage)) else panic("the rates were checked")
    HeatingStage { ..stage, rate }
  })
}

// Cuts the stages after each hold. Stages may merge within one of these climbs, but not across two.
pub fn climbs(stages: [HeatingStage]) -> List<List<HeatingStage>> {
  claim all_stages(result) == stages and are_climbs(result)
  claim result.size == climb_count(stages)

  var found = List<List<HeatingStage>>(), first = 0
  for at, stage in stages {
    invariant 0 <= first <= at and (first == at or at < stages.size)
    invariant all_stages(found) == stages[..first] and are_climbs(found)
    invariant every i in first..at { stages[i].hold is none }
    invariant at == stages.size or every climb in found { not ends_without_hold(climb) }
    invariant found.size
      == stages[..at].count(done => done.hold is not none)
        + Int(at == stages.size and ends_without_hold(stages))

    if stage.hold is not none or at == stages.size - 1 {
      found.push(stages[first..=at])
      first = at + 1
    }
  }

  found
}

// Turned upside down, heating is cooling with the same order, spans and rates. So the same code
// chooses the merges for both.
pub fn as_cooling(stages: [HeatingStage]) -> List<Ramp> {
  claim result == upside_down(stages)

  stages.map(stage => {
    Ramp { top: mirrored(stage.bottom), bottom: mirrored(stage.top), rate: stage.rate }
  })
}

fn mirrored(temperature: Temperature) -> Temperature { 1_000_000 - temperature }

// The segments of all the climbs, once each has been merged down to its count.
pub fn merged(all_climbs: [List<HeatingStage>], counts: [Int]) -> List<HeatingStage> {
  proved require are_climbs(all_climbs), are_joined(all_stages(all_climbs))
  proved require counts.size == all_climbs.size
  proved require every i, climb in all_climbs { 1 <= counts[i] <= climb.size }

  claim are_merges_of(result, all_stages(all_climbs))
  claim result.size == counts.sum()
  claim sharing.take_least_total(upside_down(result), as_runs(all_climbs), counts)

  proof climbs_are_joined(all_climbs)
  var segments = List<HeatingStage>()
  for index, climb in all_climbs {
    // The segments so far are merges of the climbs so far.
    invariant are_merges_of(segments, all_stages(all_climbs[..index]))

    // They're also the quickest merges with those counts.
    invariant sharing.take_least_total(
      upside_down(segments),
      as_runs(all_climbs[..index]),
      counts[..index],
    )

    more = merged_climb(climb, counts[index])
    proof one_more_climb(segments, more, all_climbs, counts, index)
    segments += more
  }

  segments
}

fn merged_climb(climb: [HeatingStage], count: Int) -> List<HeatingStage> {
  proved require is_climb(climb), are_joined(climb), 1 <= count <= climb.size

  claim are_merges_of(result, climb) and result.size == count
  claim merging.take_least_time(upside_down(result), upside_down(climb), count)

  unmerged = as_cooling(climb)
  stages = unmerged.map(ramp => Stage { top: ramp.top, bottom: ramp.bottom, rate: ramp.rate })
  last = climb[climb.size - 1]
  proof own_rates_are_slowest(climb, stages)
  merged_ramps = merging.merged_to_fit(unmerged[0].top, unmerged, count, stages)
  segments = merged_ramps.map(ramp => {
    top = mirrored(ramp.bottom)
    hold = if top == last.top { last.hold } else { none }
    HeatingStage { bottom: mirrored(ramp.top), top, rate: ramp.rate, hold }
  })

  prove upside_down(segments) == merged_ramps
  proof turned_back_are_merges(segments, climb, stages)
  segments
}

// The rest of this file states what these functions claim.

pub spec fn are_joined(stages: [HeatingStage]) -> Bool {
  every i in 1..stages.size { stages[i].bottom == stages[i - 1].top }
}

spec fn ends_without_hold(stages: [HeatingStage]) -> Bool {
  stages.last() is some(last) and last.hold is none
}

// A climb ends at each hold, and at the top. However the stages merge, each climb takes a segment.
pub spec fn climb_count(stages: [HeatingStage]) -> Int {
  stages.count(stage => stage.hold is not none) + Int(ends_without_hold(stages))
}

// The segments rise without a gap from the stages' start to their top. They have each of the
// stages' holds at its own temperature, and no other.
pub spec fn keep_shape(segments: [HeatingStage], stages: [HeatingStage]) -> Bool {
  opaque
  if segments.size == 0 or stages.size == 0 { return segments.size == stages.size }
  are_joined(segments)
    and segments[0].bottom == stages[0].bottom
    and segments[segments.size - 1].top == stages[stages.size - 1].top
    and has_holds_of(segments, stages)
    and has_holds_of(stages, segments)
}

pub spec fn has_holds_of(ours: [HeatingStage], theirs: [HeatingStage]) -> Bool {
  every held in theirs {
    if held.hold is not none {
      any stage in ours { stage.top == held.top and stage.hold == held.hold }
    }
  }
}

// Each segment ends where a stage does, has a stage's rate, and overlaps none that's slower.
pub spec fn are_merges_of(segments: [HeatingStage], stages: [HeatingStage]) -> Bool {
  opaque
  keep_shape(segments, stages)
    and are_nowhere_faster(segments, stages)
    and (every segment in segments {
      any stage in stages { stage.top == segment.top }
    })
    and every segment in segments {
      any stage in stages { stage.rate == segment.rate }
    }
}

pub spec fn are_nowhere_faster(segments: [HeatingStage], stages: [HeatingStage]) -> Bool {
  every segment in segments {
    every stage in stages {
      if segment.overlaps(stage) { segment.rate <= stage.rate }
    }
  }
}

pub spec fn are_safe(segments: [HeatingStage], work: Piece) -> Bool {
  opaque
  every segment in segments {
    every stage in work.heating_stages() {
      if segment.overlaps(stage) { work.is_safe_heating(stage, segment.rate.units) }
    }
  }
}

pub spec fn can_be_entered(segments: [HeatingStage], kiln: Controller) -> Bool {
  opaque
  every segment in segments {
    kiln.takes_rate(segment.rate.units)
      and kiln.takes_target(segment.top)
      and if segment.hold is some(hold) { kiln.takes_hold(hold.minutes) }
  }
}

pub spec fn are_rounded(rounded: [HeatingStage], work: Piece, kiln: Controller) -> Bool {
  opaque
  stages = work.heating_stages()
  rounded.size == stages.size and every i, stage in stages {
    faster = rounded[i].rate.units + kiln.rate_step.units
    rounded[i].bottom == stage.bottom
      and rounded[i].top == stage.top
      and rounded[i].hold == stage.hold
      and kiln.takes_rate(rounded[i].rate.units)
      and work.is_safe_heating(stage, rounded[i].rate.units)
      and (faster > kiln.fastest_rate.units or not work.is_safe_heating(stage, faster))
  }
}

pub spec fn all_stages(all_climbs: [List<HeatingStage>]) -> List<HeatingStage> {
  all_climbs.flat_map(climb => climb)
}

spec fn is_climb(stages: [HeatingStage]) -> Bool {
  stages.size > 0 and every i in 0..stages.size - 1 { stages[i].hold is none }
}

// Only a climb's last stage may hold, and it does if there's another climb.
pub spec fn are_climbs(all_climbs: [List<HeatingStage>]) -> Bool {
  every i, climb in all_climbs {
    is_climb(climb) and (i == all_climbs.size - 1 or not ends_without_hold(climb))
  }
}

// Ramps with the same spans and rates, which therefore take the same time.
pub spec fn upside_down(stages: [HeatingStage]) -> List<Ramp> {
  stages.map(stage => Ramp {
    top: 1_000_000 - stage.bottom,
    bottom: 1_000_000 - stage.top,
    rate: stage.rate,
  })
}

pub spec fn as_runs(all_climbs: [List<HeatingStage>]) -> List<List<Ramp>> {
  all_climbs.map(climb => upside_down(climb))
}
