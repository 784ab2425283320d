// A clock with more ticks multiplies every time alike, and rounds it to the same minute.
part of exact_time

pub proof fn pace_scales(rate: Rate, clock: Int, factor: Int) {
  require clock > 0, factor > 0, clock % rate.units == 0

  claim clock * factor % rate.units == 0
  claim pace(rate, clock * factor) == pace(rate, clock) * factor
}

proof fn multiple_stays_exact(rates: [Rate], clock: Int, factor: Int) {
  require has_exact_paces(clock, rates), factor > 0

  claim has_exact_paces(clock * factor, rates)
}

pub proof fn ticks_scale(timed: [Ramp], clock: Int, factor: Int) {
  require is_exact_for(clock, timed), factor > 0
  decreases timed.size

  claim ticks(timed, clock * factor) == ticks(timed, clock) * factor

  if timed.last() is some(last) {
    ticks_scale(timed[..timed.size - 1], clock, factor)
    pace_scales(last.rate, clock, factor)
  }
}

pub proof fn same_time_rounds_alike(time: Int, clock: Int, other_time: Int, other_clock: Int) {
  require clock > 0, other_clock > 0, time * other_clock == other_time * clock

  claim nearest_minute(time, clock) == nearest_minute(other_time, other_clock)

  rounding_scales(time, clock, other_clock)
  rounding_scales(other_time, other_clock, clock)
}

proof fn rounding_scales(time: Int, clock: Int, factor: Int) {
  require clock > 0, factor > 0

  claim nearest_minute(time * factor, clock * factor) == nearest_minute(time, clock)

  spec minutes = nearest_minute(time, clock)
  spec left = 2 * 60 * time + clock - minutes * 2 * clock
  prove 0 <= left < 2 * clock
}

proof fn division_is_unique(time: Int, clock: Int, minutes: Int, left: Int) {
  require 0 <= left < 2 * clock, minutes * (2 * clock) + left == 2 * 60 * time + clock

  claim nearest_minute(time, clock) == minutes
}
