// Chooses the merges that add the least time.
//
// Taking the cheapest merge again and again can miss the best set, so this uses dynamic
// programming. Times are compared exactly.
part proofs/merging, proofs/rivals

import big { Nat }
import ./controller { Target }
import ./exact_time { AnyClock, is_exact_for }
import ./glass { Stage }
import ./ramps { Ramp }

// The ramps with their paces on one clock.
type Paced { unmerged: List<Ramp>, paces: List<Nat>, clock: ProofOnly<Nat> }
  claim are_in_order(@unmerged) and is_exact_for(@clock.value(), @unmerged)
  claim @paces.size == @unmerged.size
  claim every i in 0..@paces.size {
    @paces[i].value() == exact_time.pace(@unmerged[i].rate, @clock.value())
  }

// One way to merge the first few ramps: where each merged ramp ends, and the time that they take.
data Route { ends: List<Target>, time: Nat }

// Other ramps that cover the same temperatures, or more, and are nowhere faster. They may end
// anywhere, so every choice of merges is among them.
pub spec fn could_replace(rival: [Ramp], unmerged: [Ramp]) -> Bool {
  rival.size > 0
    and unmerged.size > 0
    and ramps.are_joined(rival[0].top, rival)
    and rival[0].top >= unmerged[0].top
    and rival[rival.size - 1].bottom <= unmerged[unmerged.size - 1].bottom
    and are_nowhere_faster(rival, unmerged)
}

pub spec fn are_nowhere_faster(rival: [Ramp], unmerged: [Ramp]) -> Bool {
  every other in rival {
    every ramp in unmerged {
      if other.overlaps(ramp) { other.rate <= ramp.rate }
    }
  }
}

// `rival_takes_least_or_more` shows that no ramps which could replace the unmerged ones take less
// time than `least_ticks`.
pub spec fn take_least_time(merged: [Ramp], unmerged: [Ramp], count: Int) -> Bool {
  opaque
  every clock: AnyClock {
    if is_exact_for(clock.ticks, unmerged) {
      exact_time.ticks(merged, clock.ticks)
        <= least_ticks(unmerged, clock.ticks, count, unmerged.size)
    }
  }
}

spec fn are_quickest_ends(ends: [Target], unmerged: [Ramp], count: Int) -> Bool {
  opaque
  any clock: Nat { take_least_ticks(ends, unmerged, count, clock.value()) }
}

// The ramps, after the quickest merges that leave no more than `room` of them.
pub fn merged_to_fit(start: Target, unmerged: [Ramp], room: Int, stages: [Stage]) -> List<Ramp> {
  proved require room >= 1, ramps.are_joined(start, unmerged)
  proved require every ramp in unmerged { ramp.has_slowest_rate(stages) }

  claim if unmerged.size <= room { result == unmerged } else { result.size == room }
  claim ramps.are_joined(start, result)
  claim result[result.size - 1].bottom == unmerged[unmerged.size - 1].bottom
  claim every ramp in result {
    any kept in unmerged { kept.bottom == ramp.bottom }
  }

  claim every ramp in result { ramp.has_slowest_rate(stages) }
  claim take_least_time(result, unmerged, room)

  if unmerged.size <= room {
    proof unmerged_take_least_time(unmerged, room)
    return unmerged
  }

  ends = quickest_ends(unmerged, room)
  proof ramps.kept_ends_leave_no_ramp_empty(start, ends, unmerged, stages)
  merged = ramps.through(start, ends, stages)
  proof ramps.each_end_has_its_ramp(merged, start, ends)
  proof merged_runs_through(merged, ends, unmerged, stages)
  proof merged_take_least_time(merged, ends, unmerged)
  merged
}

// Where the ramps end once they've been merged down to `count`. Of equally quick ways, it takes the
// one whose last ramp starts lowest, and so on upward.
fn quickest_ends(unmerged: [Ramp], count: Int) -> List<Target> {
  require 1 <= count <= unmerged.size
  proved require ramps.are_joined(unmerged[0].top, unmerged)

  claim ramps.go_down(unmerged[0].top, result)
  claim result.size == count
  claim every end in result { unmerged.any(ramp => ramp.bottom == end) }
  claim result[count - 1] == unmerged[unmerged.size - 1].bottom
  claim are_quickest_ends(result, unmerged, count)

  paced = with_paces(unmerged, exact_time.common_clock(unmerged.map(ramp => ramp.rate)))
  routes = paced.quickest_routes(count, count)
  routes[0].ends
}

// The least time that the ramps take, in ticks of the clock, once they've been merged down to each
// count from `fewest` to `most`.
pub fn least_times(unmerged: [Ramp], clock: Nat, fewest: Int, most: Int) -> List<Nat> {
  require 1 <= fewest <= most <= unmerged.size
  proved require ramps.are_joined(unmerged[0].top, unmerged)
  proved require is_exact_for(clock.value(), unmerged)

  claim result.size == most - fewest + 1
  claim every i, time in result {
    time.value() == least_ticks(unmerged, clock.value(), fewest + i, unmerged.size)
  }

  with_paces(unmerged, clock).quickest_routes(fewest, most).map(route => route.time)
}

fn with_paces(unmerged: [Ramp], clock: Nat) -> Paced {
  proved require unmerged.size > 0 and ramps.are_joined(unmerged[0].top, unmerged)
  proved require is_exact_for(clock.value(), unmerged)

  claim result.unmerged == unmerged and result.clock.value() == clock.value()

  paces = unmerged.map(ramp => exact_time.pace_at(ramp.rate, clock))
  Paced { unmerged, paces, clock: proof_only(clock) }
}

// The quickest way to merge all of the ramps down to each count from `fewest` to `most`.
fn Paced.quickest_routes(self, fewest: Int, most: Int) -> List<Route> {
  require 1 <= fewest <= most <= @unmerged.size

  claim result.size == most - fewest + 1
  claim every i, route in result { @is_quickest(route, fewest + i, @unmerged.size) }

  total = @unmerged.size

  // routes[m] is the quickest way to make `made` ramps out of the first `made + m`.
  var routes = List.filled_by(total - fewest + 1, m => @as_one_ramp(m))
  var finished = List<Route>()
  for made in 1..most {
    invariant routes.size == total - max(fewest, made) + 1
    invariant every m, route in routes { @is_quickest(route, made, made + m) }
    invariant finished.size == max(made - fewest, 0)
    invariant every i, route in finished { @is_quickest(route, fewest + i, total) }

    if made >= fewest { finished.push(routes[total - made]) }
    routes = List.filled_by(min(routes.size, total - made), m => @extended(routes, made, made + m))
  }

  finished + [routes[total - most]]
}

// Merges every ramp up to unmerged[last].
fn Paced.as_one_ramp(self, last: Int) -> Route {
  require 0 <= last < @unmerged.size

  claim @is_quickest(result, 1, last + 1)

  slowest = @unmerged[..=last].find_min_by(ramp => ramp.rate) else panic("a group has a ramp")
  Route { ends: [@unmerged[last].bottom], time: @merged_time(0, last, slowest) }
}

// Adds one merged ramp, which finishes with unmerged[last], to whichever route makes the total
// least. routes[m] has `made` ramps, and stops where unmerged[made + m] starts.
fn Paced.extended(self, routes: [Route], made: Int, last: Int) -> Route {
  require 1 <= made <= last < @unmerged.size, last - made < routes.size
  proved require every m in 0..routes.size { @is_quickest(routes[m], made, made + m) }

  claim @is_quickest(result, made + 1, last + 1)

  var slowest = last, best = last
  var least_time = routes[last - made].time.add(@merged_time(last, last, last))
  for first in reverse made..last {
    invariant first <= slowest <= last and first <= best <= last

    // The last ramp runs at the rate of `slowest`, so no ramp that it covers may be slower.
    invariant every i in first..=last { @unmerged[slowest].rate <= @unmerged[i].rate }
    invariant least_time.value() == least_from(@unmerged, @clock.value(), made + 1, last + 1, first)
    invariant least_time.value()
      == routes[best - made].time.value() + group_ticks(@unmerged, @clock.value(), best, last + 1)

    if @unmerged[first].rate < @unmerged[slowest].rate { slowest = first }
    time = routes[first - made].time.add(@merged_time(first, last, slowest))
    if time.compare(least_time) < 0 {
      best = first
      least_time = time
    }
  }

  Route { ends: routes[best - made].ends + [@unmerged[last].bottom], time: least_time }
}

// The time that the ramps from `first` to `last` take at the rate of the slowest of them.
fn Paced.merged_time(self, first: Int, last: Int, slowest: Int) -> Nat {
  require 0 <= first <= slowest <= last < @unmerged.size
  proved require every i in first..=last { @unmerged[slowest].rate <= @unmerged[i].rate }

  claim result.value() == group_ticks(@unmerged, @clock.value(), first, last + 1)

  proof slowest_sets_the_pace(@unmerged, @clock.value(), first, last + 1, slowest)
  drop = @unmerged[first].top - @unmerged[last].bottom
  exact_time.ticks_over(drop, @paces[slowest])
}
