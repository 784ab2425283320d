// Why the counts are the quickest.
part of sharing

// The rivals take no more room, and each could replace its run.
pub proof fn no_rival_beats_merged(
  merged: [Ramp],
  counts: [Int],
  runs: [List<Ramp>],
  room: Int,
  rivals: [List<Ramp>],
) {
  require are_runs(runs), are_quickest(counts, runs, room), take_least_total(merged, runs, counts)

  spec rival = rivals.flat_map(run => run)

  require could_replace_all(rivals, runs), rival.size <= room

  claim exact_time.take_no_longer(merged, rival)

  // Their own clock needn't be exact for the unmerged ramps, so they're compared on a finer one.
  spec theirs = exact_time.exact_clock((merged + rival).map(ramp => ramp.rate))
  spec ours = exact_time.exact_clock(runs.flat_map(run => run).map(ramp => ramp.rate))
  spec finer = AnyClock { ticks: ours * theirs }
  exact_for_each(finer.ticks, runs)
  sizes_add_up(rivals)
  ticks_add_up(rivals, finer.ticks)
  no_rival_beats_counts(counts, runs, room, rivals, finer.ticks)
  prove exact_time.ticks(merged, finer.ticks) <= least_total(runs, counts, finer.ticks)
  exact_time.ticks_scale(merged, theirs, ours)
  exact_time.ticks_scale(rival, theirs, ours)
}

proof fn ticks_add_up(runs: [List<Ramp>], clock: Int) {
  claim exact_time.ticks(runs.flat_map(run => run), clock) == total_ticks(runs, clock)
}

// `more` is the last of the runs, once it's merged.
pub proof fn one_more_run(merged: [Ramp], more: [Ramp], runs: [List<Ramp>], counts: [Int]) {
  spec n = runs.size - 1

  require runs.size == counts.size > 0, take_least_total(merged, runs[..n], counts[..n])
  require merging.take_least_time(more, runs[n], counts[n])

  claim take_least_total(merged + more, runs, counts)
}

proof fn no_rival_beats_counts(
  counts: [Int],
  runs: [List<Ramp>],
  room: Int,
  rivals: [List<Ramp>],
  clock: Int,
) {
  require are_runs(runs), are_quickest(counts, runs, room), is_exact_for_all(clock, runs)
  require could_replace_all(rivals, runs), ramp_count(rivals) <= room

  claim least_total(runs, counts, clock) <= total_ticks(rivals, clock)

  // A rival with fewer ramps than it might have is compared with counts that use all the room.
  spec least = range_list(0, runs.size).map(i => min(rivals[i].size, runs[i].size))
  spec other = padded(least, runs, min(room, ramp_count(runs)))
  padded_is_share(least, runs, min(room, ramp_count(runs)))
  spec contest = OtherCounts { counts: other, clock }
  prove is_share(contest.counts, runs, room)
  rivals_take_least_or_more(runs, other, rivals, clock)
}

pub spec fn could_replace_all(rivals: [List<Ramp>], runs: [List<Ramp>]) -> Bool {
  rivals.size == runs.size and every i, run in runs { merging.could_replace(rivals[i], run) }
}

pub spec fn total_ticks(runs: [List<Ramp>], clock: Int) -> Int {
  runs.sum(run => exact_time.ticks(run, clock))
}

proof fn rivals_take_least_or_more(
  runs: [List<Ramp>],
  counts: [Int],
  rivals: [List<Ramp>],
  clock: Int,
) {
  require are_runs(runs), could_replace_all(rivals, runs), clock > 0, counts.size == runs.size
  require every i, run in runs { min(rivals[i].size, run.size) <= counts[i] <= run.size }
  decreases runs.size

  claim least_total(runs, counts, clock) <= total_ticks(rivals, clock)

  if runs.last() is some(run) {
    spec n = runs.size - 1
    rivals_take_least_or_more(runs[..n], counts[..n], rivals[..n], clock)
    merging.rival_takes_least_or_more(run, clock, max(counts[n], rivals[n].size), rivals[n])
  }
}

// Raises the counts until they add up to `total`.
spec fn padded(least: [Int], runs: [List<Ramp>], total: Int) -> List<Int> {
  decreases runs.size

  if runs.size == 0 or least.size == 0 { return [] }
  count = min(runs[runs.size - 1].size, total - least[..least.size - 1].sum())
  padded(least[..least.size - 1], runs[..runs.size - 1], total - count) + [count]
}

proof fn padded_is_share(least: [Int], runs: [List<Ramp>], total: Int) {
  require least.size == runs.size, every i, run in runs { least[i] <= run.size }
  require least.sum() <= total <= ramp_count(runs)
  decreases runs.size

  spec counts = padded(least, runs, total)
  claim counts.size == runs.size and counts.sum() == total
  claim every i, run in runs { least[i] <= counts[i] <= run.size }

  if runs.last() is some(run) {
    spec n = runs.size - 1
    padded_is_share(least[..n], runs[..n], total - min(run.size, total - least[..n].sum()))
  }
}

// No run has more merges than all of them together.
pub proof fn counts_are_bounded(counts: [Int], runs: [List<Ramp>]) {
  require counts.size == runs.size, every i, run in runs { counts[i] <= run.size }
  decreases runs.size

  claim counts.sum() <= ramp_count(runs)
  claim every i, run in runs { run.size - counts[i] <= ramp_count(runs) - counts.sum() }

  if runs.size > 0 {
    counts_are_bounded(counts[..runs.size - 1], runs[..runs.size - 1])
  }
}

proof fn sizes_add_up(runs: [List<Ramp>]) {
  claim runs.flat_map(run => run).size == ramp_count(runs)
}

pub proof fn exact_for_each(clock: Int, runs: [List<Ramp>]) {
  require is_exact_for(clock, runs.flat_map(run => run))

  claim is_exact_for_all(clock, runs)
}

proof fn whole_runs_are_quickest(runs: [List<Ramp>], room: Int) {
  require are_runs(runs), ramp_count(runs) <= room

  spec sizes = runs.map(run => run.size)
  claim is_share(sizes, runs, room) and are_quickest(sizes, runs, room)

  prove every other: OtherCounts {
    if is_share(other.counts, runs, room) { other.counts == sizes }
  }
}

proof fn lone_run_is_quickest(runs: [List<Ramp>], room: Int) {
  require runs.size == 1, 1 <= room < ramp_count(runs)

  claim is_share([room], runs, room) and are_quickest([room], runs, room)
}

spec fn are_fewest(fewest: [Int], runs: [List<Ramp>], room: Int) -> Bool {
  fewest.size == runs.size
    and every i, run in runs { fewest[i] == max(run.size - (ramp_count(runs) - room), 1) }
}

// What each run has beyond its fewest.
spec fn extras_of(counts: [Int], fewest: [Int]) -> List<Int> {
  decreases counts.size
  claim if counts.size == fewest.size {
    result.size == counts.size
      and result.sum() == counts.sum() - fewest.sum()
      and every i, extra in result { extra == counts[i] - fewest[i] }
  }

  count = counts.last() else return []
  least = fewest.last() else return []
  extras_of(counts[..counts.size - 1], fewest[..fewest.size - 1]) + [count - least]
}

// The table leaves out no way to share the room.
proof fn share_is_in_range(counts: [Int], runs: [List<Ramp>], room: Int, fewest: [Int]) {
  require room < ramp_count(runs), is_share(counts, runs, room), are_fewest(fewest, runs, room)

  spec extras = extras_of(counts, fewest)
  claim every extra in extras { 0 <= extra <= room - fewest.sum() }
  claim 0 <= extras.sum() == room - fewest.sum()

  counts_are_bounded(counts, runs)
  prove every extra in extras { extra >= 0 }
}

spec fn some_share(runs: [List<Ramp>], room: Int) -> List<Int> {
  padded(runs.map(_ => 1), runs, room)
}

proof fn spare_can_be_shared(runs: [List<Ramp>], room: Int, fewest: [Int]) {
  require are_runs(runs), runs.size <= room < ramp_count(runs), are_fewest(fewest, runs, room)

  claim is_share(some_share(runs, room), runs, room) and 0 <= fewest.sum() <= room

  padded_is_share(runs.map(_ => 1), runs, room)
  share_is_in_range(some_share(runs, room), runs, room, fewest)
}

// Each run's least time, for each count that it might keep.
spec fn are_times(
  times: [List<Nat>],
  runs: [List<Ramp>],
  fewest: [Int],
  spare: Int,
  clock: Int,
) -> Bool {
  times.size == runs.size and fewest.size == runs.size and every i, run in runs {
    times[i].size == min(spare, run.size - fewest[i]) + 1 and every extra, time in times[i] {
      time.value() == merging.least_ticks(run, clock, fewest[i] + extra, run.size)
    }
  }
}

proof fn times_have_room(
  times: [List<Nat>],
  runs: [List<Ramp>],
  fewest: [Int],
  spare: Int,
  clock: Int,
) {
  spec room = fewest.sum() + spare

  require are_runs(runs), runs.size <= room < ramp_count(runs), are_fewest(fewest, runs, room)
  require are_times(times, runs, fewest, spare, clock)

  claim spare <= most_extras(times)

  spare_can_be_shared(runs, room, fewest)
  share_is_in_range(some_share(runs, room), runs, room, fewest)
  extras_are_bounded(extras_of(some_share(runs, room), fewest), times)
}

spec fn most_extras(times: [List<Nat>]) -> Int { times.sum(run_times => run_times.size - 1) }

spec fn are_extras(extras: [Int], times: [List<Nat>]) -> Bool {
  extras.size == times.size and every i, extra in extras { 0 <= extra < times[i].size }
}

proof fn extras_are_bounded(extras: [Int], times: [List<Nat>]) {
  require are_extras(extras, times)
  decreases times.size

  claim 0 <= extras.sum() <= most_extras(times)

  if times.size > 0 {
    extras_are_bounded(extras[..times.size - 1], times[..times.size - 1])
  }
}

spec fn total_time(times: [List<Nat>], extras: [Int]) -> Int {
  decreases times.size

  run_times = times.last() else return 0
  extra = extras.last() else return 0
  total_time(times[..times.size - 1], extras[..extras.size - 1])
    + if 0 <= extra < run_times.size { run_times[extra].value() } else { 0 }
}

spec data OtherExtras { extras: List<Int> }

spec fn are_quickest_extras(extras: [Int], times: [List<Nat>]) -> Bool {
  opaque
  every other: OtherExtras {
    if are_extras(other.extras, times) and other.extras.sum() == extras.sum() {
      total_time(times, extras) <= total_time(times, other.extras)
    }
  }
}

proof fn other_extras_are_no_quicker(extras: [Int], times: [List<Nat>], other: OtherExtras) {
  require are_quickest_extras(extras, times),
    are_extras(other.extras, times),
    other.extras.sum() == extras.sum()

  claim total_time(times, extras) <= total_time(times, other.extras)
}

spec fn Share.is_quickest(self, times: [List<Nat>], given: Int) -> Bool {
  are_extras(@extras, times)
    and @extras.sum() == given
    and @time.value() == total_time(times, @extras)
    and are_quickest_extras(@extras, times)
}

// It's one of the shares with one more run, and no other such is quicker.
spec fn Share.extends_best(self, shares: [Share], run_times: [Nat], given: Int) -> Bool {
  @extras.last() is some(own)
    and 0 <= own < run_times.size
    and 0 <= given - own < shares.size
    and @extras == shares[given - own].extras + [own]
    and @time.value() == shares[given - own].time.value() + run_times[own].value()
    and every extra in 0..run_times.size {
      if 0 <= given - extra < shares.size {
        @time.value() <= shares[given - extra].time.value() + run_times[extra].value()
      }
    }
}

proof fn extended_is_quickest(
  share: Share,
  before: [Share],
  times: [List<Nat>],
  given: Int,
  spare: Int,
) {
  require times.size > 0, given <= spare

  spec n = times.size - 1

  require before.size == min(most_extras(times[..n]), spare) + 1
  require every i, earlier in before { earlier.is_quickest(times[..n], i) }
  require share.extends_best(before, times[n], given)

  claim share.is_quickest(times, given)

  prove every other: OtherExtras {
    if are_extras(other.extras, times) and other.extras.sum() == given {
      share.time.value() <= total_time(times, other.extras)
    }
  } by {
    spec rest = given - other.extras[n]
    other_extras_are_no_quicker(before[rest].extras, times[..n], OtherExtras {
      extras: other.extras[..n],
    })
  }
}

proof fn times_add_up(
  counts: [Int],
  extras: [Int],
  times: [List<Nat>],
  runs: [List<Ramp>],
  fewest: [Int],
  spare: Int,
  clock: Int,
) {
  require are_times(times, runs, fewest, spare, clock), are_extras(extras, times)
  require counts.size == runs.size, every i, count in counts { count == fewest[i] + extras[i] }
  decreases runs.size

  claim total_time(times, extras) == least_total(runs, counts, clock)
  claim counts.sum() == fewest.sum() + extras.sum()

  if runs.size > 0 {
    spec n = runs.size - 1
    times_add_up(counts[..n], extras[..n], times[..n], runs[..n], fewest[..n], spare, clock)
  }
}

proof fn extras_give_quickest_counts(
  counts: [Int],
  extras: [Int],
  times: [List<Nat>],
  runs: [List<Ramp>],
  room: Int,
  fewest: [Int],
  clock: Int,
) {
  spec spare = room - fewest.sum()

  require room < ramp_count(runs), are_fewest(fewest, runs, room), is_exact_for_all(clock, runs)
  require are_times(times, runs, fewest, spare, clock), are_extras(extras, times)
  require extras.sum() == spare, are_quickest_extras(extras, times)
  require counts.size == runs.size, every i, count in counts { count == fewest[i] + extras[i] }

  claim is_share(counts, runs, room) and are_quickest(counts, runs, room)

  times_add_up(counts, extras, times, runs, fewest, spare, clock)
  prove every other: OtherCounts {
    if is_share(other.counts, runs, room) and is_exact_for_all(other.clock, runs) {
      least_total(runs, counts, other.clock) <= least_total(runs, other.counts, other.clock)
    }
  } by {
    spec theirs = extras_of(other.counts, fewest)
    share_is_in_range(other.counts, runs, room, fewest)
    times_add_up(other.counts, theirs, times, runs, fewest, spare, clock)
    any_clock_will_do(runs, counts, other.counts, clock, other.clock)
  }
}

proof fn any_clock_will_do(runs: [List<Ramp>], quick: [Int], slow: [Int], ours: Int, theirs: Int) {
  require is_exact_for_all(ours, runs), is_exact_for_all(theirs, runs)
  require least_total(runs, quick, ours) <= least_total(runs, slow, ours)

  claim least_total(runs, quick, theirs) <= least_total(runs, slow, theirs)

  least_total_scales(runs, quick, ours, theirs)
  least_total_scales(runs, slow, ours, theirs)
  least_total_scales(runs, quick, theirs, ours)
  least_total_scales(runs, slow, theirs, ours)
}

proof fn least_total_scales(runs: [List<Ramp>], counts: [Int], clock: Int, factor: Int) {
  require is_exact_for_all(clock, runs), factor > 0
  decreases runs.size

  claim least_total(runs, counts, clock * factor) == least_total(runs, counts, clock) * factor

  if runs.last() is some(run) and counts.last() is some(count) {
    least_total_scales(runs[..runs.size - 1], counts[..counts.size - 1], clock, factor)
    merging.least_ticks_scale(run, clock, factor, count, run.size)
  }
}
