// Chooses the merges that add the least time.
//
// Taking the cheapest merge again and again can miss the best set, so this uses dynamic
// programming. Times are compared exactly, as whole multiples of one tiny unit.
import big { Nat }
import ./controller { Target }
import ./ramps { Ramp }

// A ramp with its pace, which is the time that it takes for each unit of temperature.
data Paced { ramp: Ramp, pace: Nat }

// One way to merge the first few ramps: where each merged ramp ends, and the time that they take.
data Route { ends: List<Target>, time: Nat }

// It has `count` of the ramps' ends, in order, and finishes with that of ramps[last].
spec fn Route.is_made_of(self, unmerged: [Ramp], count: Int, last: Int) -> Bool {
  @ends.size == count > 0
    and 0 <= last < unmerged.size
    and @ends[count - 1] == unmerged[last].bottom
    and ramps.go_down(unmerged[0].top, @ends)
    and every end in @ends {
      any ramp in unmerged { ramp.bottom == end }
    }
}

// Where the ramps end once they've been merged down to `count`. Of equally quick ways, it takes the
// one whose last ramp starts lowest, and so on upward.
pub fn quickest_ends(unmerged: [Ramp], count: Int) -> List<Target> {
  require 1 <= count <= unmerged.size
  proved require ramps.are_joined(unmerged[0].top, unmerged)

  claim ramps.go_down(unmerged[0].top, result)
  claim result.size == count
  claim every end in result { unmerged.any(ramp => ramp.bottom == end) }
  claim result[count - 1] == unmerged[unmerged.size - 1].bottom

  proof ramps.ramps_descend(unmerged[0].top, unmerged)
  paced = with_paces(unmerged)
  merges = unmerged.size - count

  // routes[m] is the quickest way to make `made` ramps out of the first `made + m`.
  var routes = List.filled_by(merges + 1, m => as_one_ramp(paced[..=m]))
  for made in 1..count {
    invariant every m in 0..=merges { routes[m].is_made_of(unmerged, made, made + m - 1) }

    routes = List.filled_by(merges + 1, m => extended(routes[..=m], paced[made..=made + m]))
  }

  routes[merges].ends
}

// The unit of time is chosen so that every pace is a whole number.
fn with_paces(unmerged: [Ramp]) -> List<Paced> {
  claim result.size == unmerged.size
  claim every i in 0..unmerged.size { result[i].ramp == unmerged[i] }

  var common_multiple = Nat.from_u64(1)
  for ramp in unmerged {
    rate = whole_rate(ramp)
    common_multiple = common_multiple.mul(divided(rate, rate.gcd(common_multiple)))
  }

  unmerged.map(ramp => Paced { ramp, pace: divided(common_multiple, whole_rate(ramp)) })
}

fn whole_rate(ramp: Ramp) -> Nat { Nat.from_u64(u64(ramp.rate.units)) }

fn divided(number: Nat, divisor: Nat) -> Nat {
  division = number.div_rem(divisor) else panic("rates are above zero")
  division.quotient
}

fn as_one_ramp(group: [Paced]) -> Route {
  bottom = group[group.size - 1].ramp.bottom
  slowest = group.min_by(item => item.ramp.rate) else panic("a group has a ramp")
  Route { ends: [bottom], time: cooling_time(group[0].ramp.top, bottom, slowest.pace) }
}

// Adds one merged ramp, which finishes `group`, to whichever route makes the total least.
// routes[i] stops where group[i] starts.
fn extended(routes: [Route], group: [Paced]) -> Route {
  require routes.size == group.size > 0

  claim any route in routes {
    result.ends == route.ends + [group[group.size - 1].ramp.bottom]
  }

  last = group.size - 1
  bottom = group[last].ramp.bottom
  var slowest = last, best = last
  var least_time =
    routes[last].time.add(cooling_time(group[last].ramp.top, bottom, group[last].pace))
  for first in reverse 0..last {
    if group[first].ramp.rate < group[slowest].ramp.rate { slowest = first }
    time = routes[first].time.add(cooling_time(group[first].ramp.top, bottom, group[slowest].pace))
    if time.compare(least_time) < 0 {
      best = first
      least_time = time
    }
  }

  Route { ends: routes[best].ends + [bottom], time: least_time }
}

fn cooling_time(top: Target, bottom: Target, pace: Nat) -> Nat {
  pace.mul(Nat.from_u64(u64((top - bottom).units)))
}
