// No ramps that could replace the unmerged ones take less time than `least_ticks`.
//
// A rival's ramp may end partway through an unmerged one. Moving that end to one side, so that the
// faster of the two ramps that meet there takes over, never adds time. Once every end has moved,
// the rival is a choice of merges, and the table has tried all of those.
part of merging

proof fn unmerged_take_least_time(unmerged: [Ramp], count: Int) {
  require 0 < unmerged.size <= count, ramps.are_joined(unmerged[0].top, unmerged)

  claim take_least_time(unmerged, unmerged, count)

  prove every clock: AnyClock {
    if is_exact_for(clock.ticks, unmerged) {
      exact_time.ticks(unmerged, clock.ticks)
        <= least_ticks(unmerged, clock.ticks, count, unmerged.size)
    }
  } by {
    least_without_merges(unmerged, clock.ticks, count, unmerged.size)
  }
}

// `merged` runs through the quickest ends, and none of its ramps is slower than it has to be.
proof fn merged_take_least_time(merged: [Ramp], ends: [Target], unmerged: [Ramp]) {
  require are_quickest_ends(ends, unmerged, ends.size), runs_through(merged, ends, unmerged)

  claim take_least_time(merged, unmerged, ends.size)

  prove every clock: AnyClock {
    if is_exact_for(clock.ticks, unmerged) {
      exact_time.ticks(merged, clock.ticks)
        <= least_ticks(unmerged, clock.ticks, ends.size, unmerged.size)
    }
  } by {
    merged_takes_ticks_through(merged, ends, unmerged, clock.ticks)

    // The code's clock may be another, so the two are compared on a finer one.
    prove every ours: Nat {
      if take_least_ticks(ends, unmerged, ends.size, ours.value()) {
        take_least_ticks(ends, unmerged, ends.size, clock.ticks)
      }
    } by {
      ticks_through_scale(unmerged, ours.value(), clock.ticks, ends)
      ticks_through_scale(unmerged, clock.ticks, ours.value(), ends)
      least_ticks_scale(unmerged, ours.value(), clock.ticks, ends.size, unmerged.size)
      least_ticks_scale(unmerged, clock.ticks, ours.value(), ends.size, unmerged.size)
    }
  }
}

spec fn runs_through(merged: [Ramp], ends: [Target], unmerged: [Ramp]) -> Bool {
  merged.size == ends.size and unmerged.size > 0 and every i in 0..merged.size {
    merged[i].top == (if i == 0 { unmerged[0].top } else { ends[i - 1] })
      and merged[i].bottom == ends[i]
      and any ramp in unmerged { ramp.overlaps(merged[i]) and ramp.rate <= merged[i].rate }
  }
}

proof fn merged_takes_ticks_through(merged: [Ramp], ends: [Target], unmerged: [Ramp], clock: Int) {
  require runs_through(merged, ends, unmerged), clock > 0
  decreases merged.size

  claim exact_time.ticks(merged, clock) <= ticks_through(unmerged, clock, ends)

  if merged.last() is some(last) {
    merged_takes_ticks_through(merged[..merged.size - 1], ends[..ends.size - 1], unmerged, clock)
    prove every ramp in unmerged {
      if ramp.rate <= last.rate {
        exact_time.pace(last.rate, clock) <= exact_time.pace(ramp.rate, clock)
      }
    }

    prove (last.top.units - last.bottom.units) * exact_time.pace(last.rate, clock)
      <= merged_ticks(unmerged, clock, last.top.units, last.bottom.units)
  }
}

pub proof fn rival_takes_least_or_more(unmerged: [Ramp], clock: Int, count: Int, rival: [Ramp]) {
  require could_replace(rival, unmerged), ramps.are_joined(unmerged[0].top, unmerged)
  require clock > 0, rival.size <= count

  claim least_ticks(unmerged, clock, count, unmerged.size) <= exact_time.ticks(rival, clock)

  moving_the_end_saves_time(unmerged, clock, count, rival, 0)
}

// No other level is between this one and the temperature.
spec fn is_beside(unmerged: [Ramp], done: Int, temperature: Int) -> Bool {
  0 <= done <= unmerged.size
    and (done == 0 or level(unmerged, done - 1) > temperature)
    and (done == unmerged.size or level(unmerged, done + 1) < temperature)
}

// The level that a ramp's end moves to, if the ramp after it has this pace.
spec fn side(unmerged: [Ramp], clock: Int, ramp: Ramp, next_pace: Int) -> Int {
  if next_pace <= exact_time.pace(ramp.rate, clock) {
    unmerged.find_where(other => other.bottom < ramp.bottom) else unmerged.size
  } else {
    unmerged.find_where(other => other.top <= ramp.bottom) else unmerged.size
  }
}

// The level that the rival's last end moves to. Its last ramp is dropped if both of its ends would
// move past each other, or if it's below all of the unmerged ramps.
spec fn moved_end(unmerged: [Ramp], clock: Int, rival: [Ramp], next_pace: Int) -> Int {
  opaque

  decreases rival.size

  last = rival.last() else return 0
  if last.bottom.units >= level(unmerged, 0) { return 0 }
  before = rival[..rival.size - 1]
  done = side(unmerged, clock, last, next_pace)
  is_dropped = last.top.units <= level(unmerged, unmerged.size)
    or moved_end(unmerged, clock, before, exact_time.pace(last.rate, clock)) > done
  if is_dropped { moved_end(unmerged, clock, before, next_pace) } else { done }
}

// The least time to the moved end, and from there to the real one at the next ramp's pace, is no
// more than the rival has taken. Here the rival needn't have finished.
proof fn moving_the_end_saves_time(
  unmerged: [Ramp],
  clock: Int,
  count: Int,
  rival: [Ramp],
  next_pace: Int,
) {
  require are_in_order(unmerged), clock > 0, next_pace >= 0, 0 < rival.size <= count
  require ramps.are_joined(rival[0].top, rival), rival[0].top >= unmerged[0].top
  require are_nowhere_faster(rival, unmerged)
  require next_pace == 0 or rival[rival.size - 1].bottom.units >= level(unmerged, unmerged.size)
  decreases rival.size

  spec last = rival[rival.size - 1]
  spec done = moved_end(unmerged, clock, rival, next_pace)
  claim is_beside(unmerged, done, last.bottom.units)
  claim least_ticks(unmerged, clock, count, done)
      + (level(unmerged, done) - last.bottom.units) * next_pace
    <= exact_time.ticks(rival, clock)

  spec before = rival[..rival.size - 1]
  spec pace = exact_time.pace(last.rate, clock)
  spec first = moved_end(unmerged, clock, before, pace)
  spec own = side(unmerged, clock, last, next_pace)
  side_is_beside(unmerged, clock, last, next_pace)
  if last.bottom.units >= level(unmerged, 0) {
    // The rival hasn't come down to the first unmerged ramp yet.
    prove done == 0
  } else if last.top.units <= level(unmerged, unmerged.size) {
    // It had already finished before its last ramp.
    moving_the_end_saves_time(unmerged, clock, count, before, next_pace)
  } else {
    if before.size > 0 {
      moving_the_end_saves_time(unmerged, clock, count, before, pace)
      moving_the_end_saves_time(unmerged, clock, count - 1, before, pace)
    }

    prove is_beside(unmerged, first, last.top.units)
    if first > own {
      moving_the_end_saves_time(unmerged, clock, count, before, next_pace)

      // The last ramp lies inside one unmerged ramp, and the next is as fast, so that takes over.
      prove level(unmerged, own) > last.top.units and last.bottom.units > level(unmerged, own + 1)
      prove (last.top.units - last.bottom.units) * next_pace
        <= (last.top.units - last.bottom.units) * pace
    } else {
      // With its ends moved, the last ramp is the group unmerged[first..own], which may be empty.
      prove done == own
      prove (level(unmerged, own) - last.bottom.units) * next_pace
        <= (level(unmerged, own) - last.bottom.units) * pace
      if first < own {
        prove every i in first..own { exact_time.pace(unmerged[i].rate, clock) <= pace } by {
          slower_takes_longer(last, unmerged[i], clock)
        }

        table_tries_every_group(unmerged, clock, count, first, own, pace)
      }

      // This is the claim at the last ramp's own pace, with that ramp's time taken off both sides.
      prove least_ticks(unmerged, clock, count, own)
          + (level(unmerged, own) - last.top.units) * pace
        <= exact_time.ticks(before, clock)
    }
  }
}

proof fn side_is_beside(unmerged: [Ramp], clock: Int, ramp: Ramp, next_pace: Int) {
  require are_in_order(unmerged)

  spec done = side(unmerged, clock, ramp, next_pace)
  claim is_beside(unmerged, done, ramp.bottom.units)
  claim if next_pace <= exact_time.pace(ramp.rate, clock) {
    done == 0 and ramp.bottom.units > level(unmerged, 0)
      or level(unmerged, done) >= ramp.bottom.units
  } else {
    done == unmerged.size or level(unmerged, done) <= ramp.bottom.units
  }
}

// A last group from `first` on, at a pace that's safe for all of it, doesn't beat the table.
proof fn table_tries_every_group(
  unmerged: [Ramp],
  clock: Int,
  count: Int,
  first: Int,
  done: Int,
  pace: Int,
) {
  require are_in_order(unmerged),
    0 <= first < done <= unmerged.size,
    count >= 2 or count == 1 and first == 0
  require pace >= 0, every i in first..done { exact_time.pace(unmerged[i].rate, clock) <= pace }
  decreases done - first

  claim least_ticks(unmerged, clock, count, done)
    <= least_ticks(unmerged, clock, count - 1, first)
      + (level(unmerged, first) - level(unmerged, done)) * pace

  spec made = min(count, done)
  group_is_no_slower(unmerged, clock, first, done, pace)
  if made > 1 {
    if first >= made - 1 {
      least_from_is_least(unmerged, clock, made, done, made - 1, first)
    } else {
      // The table has no group that starts this early, since a ramp to spare is better used.
      table_tries_every_group(unmerged, clock, count, first + 1, done, pace)
      one_more_ramp(unmerged, clock, count - 1, first)
      group_is_no_slower(unmerged, clock, first, first + 1, pace)
    }
  }
}

proof fn group_is_no_slower(unmerged: [Ramp], clock: Int, first: Int, done: Int, pace: Int) {
  require are_in_order(unmerged), 0 <= first < done <= unmerged.size
  require pace >= 0, every i in first..done { exact_time.pace(unmerged[i].rate, clock) <= pace }

  spec top = level(unmerged, first)
  spec bottom = level(unmerged, done)
  claim group_ticks(unmerged, clock, first, done) <= (top - bottom) * pace

  prove every i in 0..unmerged.size {
    if reaches_between(unmerged[i], top, bottom) { first <= i < done }
  }
}

proof fn least_from_is_least(
  unmerged: [Ramp],
  clock: Int,
  count: Int,
  done: Int,
  from: Int,
  first: Int,
) {
  require count > 1, from <= first < done
  decreases first - from

  claim least_from(unmerged, clock, count, done, from)
    <= least_ticks(unmerged, clock, count - 1, first) + group_ticks(unmerged, clock, first, done)

  if from < first {
    least_from_is_least(unmerged, clock, count, done, from + 1, first)
  }
}

proof fn one_more_ramp(unmerged: [Ramp], clock: Int, count: Int, done: Int) {
  require 0 <= done < count

  claim least_ticks(unmerged, clock, count, done + 1)
    == least_ticks(unmerged, clock, count, done) + group_ticks(unmerged, clock, done, done + 1)
}

proof fn least_without_merges(unmerged: [Ramp], clock: Int, count: Int, done: Int) {
  require are_in_order(unmerged), clock > 0, 0 <= done <= min(count, unmerged.size)
  decreases done

  claim least_ticks(unmerged, clock, count, done) == exact_time.ticks(unmerged[..done], clock)

  if done > 0 {
    least_without_merges(unmerged, clock, count, done - 1)
    one_more_ramp(unmerged, clock, count, done - 1)
    slowest_sets_the_pace(unmerged, clock, done - 1, done, done - 1)
  }
}

// The rest of this file shows that a clock with more ticks multiplies every time alike.

proof fn merged_ticks_scale(unmerged: [Ramp], clock: Int, factor: Int, top: Int, bottom: Int) {
  require is_exact_for(clock, unmerged), factor > 0

  claim merged_ticks(unmerged, clock * factor, top, bottom)
    == merged_ticks(unmerged, clock, top, bottom) * factor

  slowest_pace_scales(unmerged, clock, factor, top, bottom)
}

proof fn slowest_pace_scales(unmerged: [Ramp], clock: Int, factor: Int, top: Int, bottom: Int) {
  require is_exact_for(clock, unmerged), factor > 0
  decreases unmerged.size

  claim slowest_pace(unmerged, clock * factor, top, bottom)
    == slowest_pace(unmerged, clock, top, bottom) * factor

  if unmerged.last() is some(last) {
    slowest_pace_scales(unmerged[..unmerged.size - 1], clock, factor, top, bottom)
    exact_time.pace_scales(last.rate, clock, factor)
  }
}

proof fn ticks_through_scale(unmerged: [Ramp], clock: Int, factor: Int, ends: [Target]) {
  require is_exact_for(clock, unmerged), factor > 0
  decreases ends.size

  claim ticks_through(unmerged, clock * factor, ends)
    == ticks_through(unmerged, clock, ends) * factor

  if ends.last() is some(bottom) {
    spec top = if ends.size > 1 { ends[ends.size - 2].units } else { level(unmerged, 0) }
    ticks_through_scale(unmerged, clock, factor, ends[..ends.size - 1])
    merged_ticks_scale(unmerged, clock, factor, top, bottom.units)
  }
}

pub proof fn least_ticks_scale(unmerged: [Ramp], clock: Int, factor: Int, count: Int, done: Int) {
  require is_exact_for(clock, unmerged), factor > 0
  decreases (count, 1, 0)

  claim least_ticks(unmerged, clock * factor, count, done)
    == least_ticks(unmerged, clock, count, done) * factor

  if done > 0 {
    if count <= 1 {
      merged_ticks_scale(unmerged, clock, factor, level(unmerged, 0), level(unmerged, done))
    } else if count > done {
      least_ticks_scale(unmerged, clock, factor, done, done)
    } else {
      least_from_scales(unmerged, clock, factor, count, done, count - 1)
    }
  }
}

proof fn least_from_scales(
  unmerged: [Ramp],
  clock: Int,
  factor: Int,
  count: Int,
  done: Int,
  first: Int,
) {
  require is_exact_for(clock, unmerged), factor > 0, count > 1
  decreases (count, 0, done - first)

  claim least_from(unmerged, clock * factor, count, done, first)
    == least_from(unmerged, clock, count, done, first) * factor

  least_ticks_scale(unmerged, clock, factor, count - 1, first)
  merged_ticks_scale(unmerged, clock, factor, level(unmerged, first), level(unmerged, done))
  if first + 1 < done {
    least_from_scales(unmerged, clock, factor, count, done, first + 1)
  }
}
