test "the common clock is the least that every rate divides" {
  expect common_clock([4, 6, 0.0007]) == Nat.from_u64(84_0000)
  expect common_clock([]) == Nat.from_u64(1)
}

test "a pace is for a ten-thousandth of a degree" {
  clock = Nat.from_u64(12_0000)
  expect pace_at(4, clock) == Nat.from_u64(3)
  expect ticks_over(4, pace_at(4, clock)) == clock
}

test "half a minute rounds up, and anything less rounds down" {
  (seconds, minutes) = each((0, 0), (29, 0), (30, 1), (89, 1), (90, 2))
  clock = Nat.from_u64(3600).to_integer()
  expect to_minutes(Nat.from_u64(u64(seconds)).to_integer(), clock) == minutes
}
