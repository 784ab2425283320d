import ./samples { ramps_from }

test "the merge that adds the least time is taken" {
  // The first two would add 2.5 hours, and the last two 17.15.
  expect quickest_ends(ramps_from(500, [(450, 10), (400, 20), (50, 1000)]), 2) == [400, 50]

  // Here the last stage is short, so it's cheap to slow down.
  expect quickest_ends(ramps_from(500, [(450, 10), (400, 20), (390, 1000)]), 2) == [450, 390]
}

test "no merges keep every end, and all of them keep only the last" {
  three = ramps_from(500, [(450, 30), (400, 10), (50, 20)])
  expect quickest_ends(three, 3) == [450, 400, 50]
  expect quickest_ends(three, 1) == [50]
}

test "the best two merges needn't include the cheapest one" {
  // The middle pair adds only 2.5 hours, but with any second merge that comes to 9.25 or more. The
  // two outer pairs add 5 and 3.
  four = ramps_from(500, [(490, 1), (480, 2), (470, 4), (455, 20)])
  expect quickest_ends(four, 3) == [490, 470, 455]
  expect quickest_ends(four, 2) == [480, 455]
}

test "a tie goes to the merge at the higher temperature" {
  expect quickest_ends(ramps_from(30, [(20, 7), (10, 3), (0, 7)]), 2) == [10, 0]
}

test "a difference that's too small for a float still decides" {
  // The two ways differ by one part in 10^26.
  three = ramps_from(1_000_000, [(999_999, 1_000_000), (1, 0.0001), (0, 999_999.9999)])
  expect quickest_ends(three, 2) == [999_999, 0]
}

test "each count has its least time" {
  // The rates are counted in ten-thousandths, so an hour has 200,000 ticks.
  four = ramps_from(500, [(490, 1), (480, 2), (470, 4), (455, 20)])
  clock = exact_time.common_clock(four.map(ramp => ramp.rate))
  expect clock == Nat.from_u64(20_0000)

  // These are 45, 26.25, 20.75 and 18.25 hours.
  times = [900_0000, 525_0000, 415_0000, 365_0000].map(ticks => Nat.from_u64(u64(ticks)))
  expect least_times(four, clock, 1, 4) == times
  expect least_times(four, clock, 2, 3) == times[1..3]
}
