// Why the merges are the quickest. `least_ticks` is the table that the code fills in.
part of merging

spec fn are_in_order(unmerged: [Ramp]) -> Bool {
  unmerged.size > 0
    and ramps.are_joined(unmerged[0].top, unmerged)
    and every j in 0..unmerged.size {
      every i in 0..j { unmerged[j].top <= unmerged[i].bottom }
    }
}

// The temperature that the first `done` ramps reach, in a Target's units.
spec fn level(unmerged: [Ramp], done: Int) -> Int {
  if 0 < done <= unmerged.size {
    unmerged[done - 1].bottom.units
  } else if unmerged.size > 0 {
    unmerged[0].top.units
  } else {
    0
  }
}

spec fn reaches_between(ramp: Ramp, top: Int, bottom: Int) -> Bool {
  ramp.bottom.units < top and bottom < ramp.top.units
}

spec fn slowest_pace(unmerged: [Ramp], clock: Int, top: Int, bottom: Int) -> Int {
  decreases unmerged.size
  claim result >= 0
  claim every ramp in unmerged {
    if reaches_between(ramp, top, bottom) { exact_time.pace(ramp.rate, clock) <= result }
  }

  claim result == 0 or any ramp in unmerged {
    reaches_between(ramp, top, bottom) and exact_time.pace(ramp.rate, clock) == result
  }

  last = unmerged.last() else return 0
  before = slowest_pace(unmerged[..unmerged.size - 1], clock, top, bottom)
  if reaches_between(last, top, bottom) {
    max(before, exact_time.pace(last.rate, clock))
  } else {
    before
  }
}

// The time that one merged ramp takes between two temperatures.
spec fn merged_ticks(unmerged: [Ramp], clock: Int, top: Int, bottom: Int) -> Int {
  opaque
  (top - bottom) * slowest_pace(unmerged, clock, top, bottom)
}

// The time that unmerged[first..done] take as one ramp.
spec fn group_ticks(unmerged: [Ramp], clock: Int, first: Int, done: Int) -> Int {
  merged_ticks(unmerged, clock, level(unmerged, first), level(unmerged, done))
}

// The time that merged ramps with these ends take.
spec fn ticks_through(unmerged: [Ramp], clock: Int, ends: [Target]) -> Int {
  decreases ends.size

  bottom = ends.last() else return 0
  before = ends[..ends.size - 1]
  top = if before.last() is some(end) { end.units } else { level(unmerged, 0) }
  ticks_through(unmerged, clock, before) + merged_ticks(unmerged, clock, top, bottom.units)
}

// The least time for the first `done` ramps, once they're merged down to `count` or fewer.
pub spec fn least_ticks(unmerged: [Ramp], clock: Int, count: Int, done: Int) -> Int {
  decreases (count, 1, 0)

  if done <= 0 { return 0 }
  if count <= 1 { return group_ticks(unmerged, clock, 0, done) }
  if count > done { return least_ticks(unmerged, clock, done, done) }
  least_from(unmerged, clock, count, done, count - 1)
}

// The same, if the last merged ramp starts with unmerged[first] or a later one.
spec fn least_from(unmerged: [Ramp], clock: Int, count: Int, done: Int, first: Int) -> Int {
  decreases (count, 0, done - first)

  if count <= 1 { return 0 }
  time = least_ticks(unmerged, clock, count - 1, first) + group_ticks(unmerged, clock, first, done)
  if first + 1 >= done {
    time
  } else {
    min(time, least_from(unmerged, clock, count, done, first + 1))
  }
}

spec fn take_least_ticks(ends: [Target], unmerged: [Ramp], count: Int, clock: Int) -> Bool {
  is_exact_for(clock, unmerged)
    and ticks_through(unmerged, clock, ends) == least_ticks(unmerged, clock, count, unmerged.size)
}

// The route makes `count` ramps out of the first `done`, in the least time.
spec fn Paced.is_quickest(self, route: Route, count: Int, done: Int) -> Bool {
  route.ends.size == count > 0
    and 0 < done <= @unmerged.size
    and route.ends[count - 1] == @unmerged[done - 1].bottom
    and ramps.go_down(@unmerged[0].top, route.ends)
    and (every end in route.ends {
      any ramp in @unmerged { ramp.bottom == end }
    })
    and route.time.value() == ticks_through(@unmerged, @clock.value(), route.ends)
    and route.time.value() == least_ticks(@unmerged, @clock.value(), count, done)
}

proof fn slower_takes_longer(slow: Ramp, fast: Ramp, clock: Int) {
  require clock > 0

  claim if slow.rate <= fast.rate {
    exact_time.pace(slow.rate, clock) >= exact_time.pace(fast.rate, clock) >= 0
  }
}

proof fn slowest_sets_the_pace(unmerged: [Ramp], clock: Int, first: Int, done: Int, slowest: Int) {
  require are_in_order(unmerged), clock > 0, 0 <= first <= slowest < done <= unmerged.size
  require every i in first..done { unmerged[slowest].rate <= unmerged[i].rate }

  spec top = unmerged[first].top.units
  spec bottom = unmerged[done - 1].bottom.units
  claim group_ticks(unmerged, clock, first, done)
    == (top - bottom) * exact_time.pace(unmerged[slowest].rate, clock)

  prove every i in 0..unmerged.size {
    reaches_between(unmerged[i], top, bottom) == (first <= i < done)
  }

  prove every i in first..done {
    0 <= exact_time.pace(unmerged[i].rate, clock) <= exact_time.pace(unmerged[slowest].rate, clock)
  }
}

proof fn merged_runs_through(merged: [Ramp], ends: [Target], unmerged: [Ramp], stages: [Stage]) {
  require unmerged.size > 0,
    ramps.are_joined(unmerged[0].top, unmerged),
    ramps.are_joined(unmerged[0].top, merged)
  require merged.size == ends.size, every i in 0..ends.size { merged[i].bottom == ends[i] }
  require merged[merged.size - 1].bottom == unmerged[unmerged.size - 1].bottom
  require every ramp in unmerged { ramp.has_slowest_rate(stages) }
  require every ramp in merged { ramp.has_slowest_rate(stages) }

  claim runs_through(merged, ends, unmerged)

  ramps.ramps_descend(unmerged[0].top, merged)
  prove every ramp in merged {
    any part in unmerged { part.overlaps(ramp) and part.rate <= ramp.rate }
  } by {
    if stages.first_where(stage => ramp.passes_through(stage) and ramp.rate == stage.rate)
        is some(slowest) {
      ramps.some_ramp_covers(
        unmerged[0].top,
        unmerged,
        min(ramp.top, slowest.top),
        max(ramp.bottom, slowest.bottom),
      )
    }
  }
}
