// Shares the controller's segments among the runs of a firing, for the least total time.
//
// A run is some ramps that may merge with each other, but not with those of another run.
import big { Nat }
import ./merging
import ./ramps { Ramp }

// One way to share some segments among the first few runs: how many each gets beyond its fewest,
// and the time that the runs then take.
data Share { extras: List<Int>, time: Nat }

// How many ramps each run keeps, when there's room for `room` in all. Of equally quick ways, it
// takes the one in which the last run keeps the most, and so on backward.
pub fn quickest_counts(runs: [List<Ramp>], room: Int) -> List<Int> {
  require 1 <= runs.size <= room
  proved require every run in runs { run.size > 0 and ramps.are_joined(run[0].top, run) }

  unmerged = runs.flat_map(run => run)
  merges = unmerged.size - room
  if merges <= 0 { return runs.map(run => run.size) }
  if runs.size == 1 { return [room] }

  // A run keeps a ramp at least, and can't have more than all of the merges.
  fewest = runs.map(run => max(run.size - merges, 1))
  spare = room - fewest.sum()
  clock = merging.common_clock(unmerged)
  times = List.filled_by(runs.size, i => {
    merging.least_times(runs[i], clock, fewest[i], min(fewest[i] + spare, runs[i].size))
  })

  extras = quickest_extras(times, spare)
  List.filled_by(runs.size, i => fewest[i] + extras[i])
}

// Hands out all of the spare segments. times[i][extra] is what run i takes with that many of them.
fn quickest_extras(times: [List<Nat>], spare: Int) -> List<Int> {
  // shares[given] is the quickest way to give that many to the runs so far.
  var shares: List<Share> = [Share { extras: [], time: Nat.zero() }]
  for run_times in times {
    most = min(shares.size - 1 + run_times.size - 1, spare)
    shares = List.filled_by(most + 1, given => with_run(shares, run_times, given))
  }

  shares[spare].extras
}

// Adds a run to whichever share makes the total least, with `given` spare segments between them.
fn with_run(shares: [Share], run_times: [Nat], given: Int) -> Share {
  fewest = max(given - (shares.size - 1), 0)
  var best = fewest, least_time = shares[given - fewest].time.add(run_times[fewest])
  for extra in fewest + 1..min(given + 1, run_times.size) {
    time = shares[given - extra].time.add(run_times[extra])
    if time.compare(least_time) <= 0 {
      best = extra
      least_time = time
    }
  }

  Share { extras: shares[given - best].extras + [best], time: least_time }
}
