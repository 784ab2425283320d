// Shares the controller's segments among the runs of a firing, for the least total time.
//
// A run is some ramps that may merge with each other, but not with those of another run.
part proofs/sharing

import big { Nat }
import ./exact_time { AnyClock, is_exact_for }
import ./merging
import ./ramps { Ramp }

// One way to share some segments among the first few runs: how many each gets beyond its fewest,
// and the time that the runs then take.
data Share { extras: List<Int>, time: Nat }

// How many ramps each run keeps, when there's room for `room` in all. Of equally quick ways, it
// takes the one in which the last run keeps the most, and so on backward.
pub fn quickest_counts(runs: [List<Ramp>], room: Int) -> List<Int> {
  require 1 <= runs.size <= room
  proved require are_runs(runs)

  claim is_share(result, runs, room)
  claim are_quickest(result, runs, room)

  unmerged = runs.flat_map(run => run)
  proof sizes_add_up(runs)
  merges = unmerged.size - room
  if merges <= 0 {
    proof whole_runs_are_quickest(runs, room)
    return runs.map(run => run.size)
  }

  if runs.size == 1 {
    proof lone_run_is_quickest(runs, room)
    return [room]
  }

  // A run keeps a ramp at least, and can't have more than all of the merges.
  fewest = runs.map(run => max(run.size - merges, 1))
  proof spare_can_be_shared(runs, room, fewest)
  spare = room - fewest.sum()
  clock = exact_time.common_clock(unmerged.map(ramp => ramp.rate))
  proof exact_for_each(clock.value(), runs)
  times = List.filled_by(runs.size, i => {
    merging.least_times(runs[i], clock, fewest[i], min(fewest[i] + spare, runs[i].size))
  })

  prove are_times(times, runs, fewest, spare, clock.value())
  proof times_have_room(times, runs, fewest, spare, clock.value())
  extras = quickest_extras(times, spare)
  counts = List.filled_by(runs.size, i => fewest[i] + extras[i])
  proof extras_give_quickest_counts(counts, extras, times, runs, room, fewest, clock.value())
  counts
}

// Hands out all of the spare segments. times[i][extra] is what run i takes with that many of them.
fn quickest_extras(times: [List<Nat>], spare: Int) -> List<Int> {
  proved require every run_times in times { run_times.size > 0 }
  proved require 0 <= spare <= most_extras(times)

  claim are_extras(result, times) and result.sum() == spare
  claim are_quickest_extras(result, times)

  var shares: List<Share> = [Share { extras: [], time: Nat.zero() }]
  for at, run_times in times {
    // shares[given] is the quickest way to give that many to the runs so far.
    invariant every given, share in shares { share.is_quickest(times[..at], given) }
    invariant shares.size == min(most_extras(times[..at]), spare) + 1

    most = min(shares.size - 1 + run_times.size - 1, spare)
    spec before = shares
    shares = List.filled_by(most + 1, given => with_run(shares, run_times, given))
    prove every given, share in shares { share.is_quickest(times[..at + 1], given) } by {
      extended_is_quickest(share, before, times[..at + 1], given, spare)
    }
  }

  shares[spare].extras
}

// Adds a run to whichever share makes the total least, with `given` spare segments between them.
fn with_run(shares: [Share], run_times: [Nat], given: Int) -> Share {
  proved require shares.size > 0, run_times.size > 0, 0 <= given <= shares.size + run_times.size - 2

  claim result.extends_best(shares, run_times, given)

  fewest = max(given - (shares.size - 1), 0)
  var best = fewest, least_time = shares[given - fewest].time.add(run_times[fewest])
  for extra in fewest + 1..min(given + 1, run_times.size) {
    invariant least_time.value() == shares[given - best].time.value() + run_times[best].value()
    invariant every tried in fewest..extra {
      least_time.value() <= shares[given - tried].time.value() + run_times[tried].value()
    }

    time = shares[given - extra].time.add(run_times[extra])
    if time.compare(least_time) <= 0 {
      best = extra
      least_time = time
    }
  }

  Share { extras: shares[given - best].extras + [best], time: least_time }
}

// The rest of this file states what `quickest_counts` claims.

pub spec fn are_runs(runs: [List<Ramp>]) -> Bool {
  every run in runs { run.size > 0 and ramps.are_joined(run[0].top, run) }
}

pub spec fn ramp_count(runs: [List<Ramp>]) -> Int { runs.sum(run => run.size) }

// Each run keeps some of its ramps, and they only merge as often as it takes to fit.
pub spec fn is_share(counts: [Int], runs: [List<Ramp>], room: Int) -> Bool {
  counts.size == runs.size
    and (every i, run in runs { 1 <= counts[i] <= run.size })
    and counts.sum() == min(room, ramp_count(runs))
}

// The least time that the runs can take with these counts.
pub spec fn least_total(runs: [List<Ramp>], counts: [Int], clock: Int) -> Int {
  decreases runs.size

  run = runs.last() else return 0
  count = counts.last() else return 0
  least_total(runs[..runs.size - 1], counts[..counts.size - 1], clock)
    + merging.least_ticks(run, clock, count, run.size)
}

pub spec fn is_exact_for_all(clock: Int, runs: [List<Ramp>]) -> Bool {
  clock > 0 and every run in runs { is_exact_for(clock, run) }
}

// The merged runs, one after another, take no longer than that.
pub spec fn take_least_total(merged: [Ramp], runs: [List<Ramp>], counts: [Int]) -> Bool {
  opaque
  every clock: AnyClock {
    if is_exact_for_all(clock.ticks, runs) {
      exact_time.ticks(merged, clock.ticks) <= least_total(runs, counts, clock.ticks)
    }
  }
}

spec data OtherCounts { counts: List<Int>, clock: Int }

// `no_rival_beats_merged` shows that no ramps which could replace the runs take less time.
pub spec fn are_quickest(counts: [Int], runs: [List<Ramp>], room: Int) -> Bool {
  opaque
  every other: OtherCounts {
    if is_share(other.counts, runs, room) and is_exact_for_all(other.clock, runs) {
      least_total(runs, counts, other.clock) <= least_total(runs, other.counts, other.clock)
    }
  }
}
