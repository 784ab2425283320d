// Counts time with no rounding, for the decisions that a float could get wrong.
//
// Time is counted in ticks, and a clock is given as its ticks in an hour. A rate's pace is the
// ticks that it takes for each ten-thousandth of a degree, and is exact if the rate divides the
// clock.
part proofs/exact_time

import big { Integer, Nat }
import ./ramps { Ramp }
import ./units { Degrees, Rate }

const minutes_per_hour = 60

// A clock on which each of these rates has an exact pace.
pub fn common_clock(rates: [Rate]) -> Nat {
  claim has_exact_paces(result.value(), rates)

  var clock = Nat.from_u64(1)
  for rate in rates {
    factor = missing_factor(clock, rate.units)
    clock = clock.mul(Nat.from_u64(u64(factor)))
  }

  clock
}

pub fn pace_at(rate: Rate, clock: Nat) -> Nat { divided(clock, rate.units).quotient }
pub fn ticks_over(span: Degrees, at_pace: Nat) -> Nat { at_pace.mul(Nat.from_u64(u64(span.units))) }

// Rounds to the nearest minute, with a half rounded up.
pub fn to_minutes(time: Integer, clock: Integer) -> Int {
  proved require clock.value() > 0

  claim result == nearest_minute(time.value(), clock.value())

  // This adds half a minute and rounds down. Counting in half minutes keeps every number whole.
  half_minutes_per_hour = 2 * minutes_per_hour
  division = time.mul_int(half_minutes_per_hour).add(clock).div_rem_floor(clock.mul_int(2))
    else panic("an hour has ticks")
  proof division_is_unique(
    time.value(),
    clock.value(),
    division.quotient.value(),
    division.remainder.value(),
  )
  division.quotient.to_int() else panic("the slowest schedule takes under 2^63 minutes")
}

// The least that `number` can be multiplied by to become a multiple of `divisor`.
fn missing_factor(number: Nat, divisor: Int) -> Int {
  require divisor > 0

  claim result > 0 and number.value() * result % divisor == 0

  remainder = divided(number, divisor).remainder.to_u64() else panic("it's less than the divisor")
  common = divisor.gcd(Int(remainder))
  divisor / common
}

fn divided(number: Nat, divisor: Int) -> big.NatDivision {
  require divisor > 0

  claim result.quotient.value() == number.value() / divisor
  claim result.remainder.value() == number.value() % divisor

  number.div_rem(Nat.from_u64(u64(divisor))) else panic("the divisor is above zero")
}

// The rest of this file states times for the claims.

// A clock whose ticks in an hour have no limit.
pub spec data AnyClock { ticks: Int }

pub spec fn has_exact_paces(clock: Int, rates: [Rate]) -> Bool {
  clock > 0 and every rate in rates { clock % rate.units == 0 }
}

pub spec fn exact_clock(rates: [Rate]) -> Int {
  decreases rates.size
  claim has_exact_paces(result, rates) by {
    if rates.last() is some(last) {
      multiple_stays_exact(
        rates[..rates.size - 1],
        exact_clock(rates[..rates.size - 1]),
        last.units,
      )
    }
  }

  last = rates.last() else return 1
  exact_clock(rates[..rates.size - 1]) * last.units
}

pub spec fn is_exact_for(clock: Int, timed: [Ramp]) -> Bool {
  clock > 0 and every ramp in timed { clock % ramp.rate.units == 0 }
}

pub spec fn pace(rate: Rate, clock: Int) -> Int { clock / rate.units }

pub spec fn ticks(timed: [Ramp], clock: Int) -> Int {
  timed.sum(ramp => (ramp.top.units - ramp.bottom.units) * pace(ramp.rate, clock))
}

pub spec fn take_no_longer(timed: [Ramp], rival: [Ramp]) -> Bool {
  opaque
  clock = exact_clock((timed + rival).map(ramp => ramp.rate))
  ticks(timed, clock) <= ticks(rival, clock)
}

// This is 60 * time / clock + 1/2 over one denominator, rounded down.
pub spec fn nearest_minute(time: Int, clock: Int) -> Int {
  require clock > 0

  (2 * 60 * time + clock).floor_div(2 * clock)
}
