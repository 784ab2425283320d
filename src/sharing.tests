import ./samples { ramps_from }

// Its one merge adds 2.5 hours.
fn cheap() -> List<Ramp> { ramps_from(500, [(450, 10), (400, 20)]) }

// Its best merge adds 2.5 hours too, and its best two add 8.
fn longer() -> List<Ramp> { ramps_from(500, [(490, 1), (480, 2), (470, 4), (455, 20)]) }

test "nothing merges if there's room" {
  expect quickest_counts([cheap(), longer()], each(6, 7, Int.max_value())) == [2, 4]
}

test "every run keeps a ramp" {
  expect quickest_counts([longer(), cheap(), longer()], 3) == [1, 1, 1]
  expect quickest_counts([longer()], 2) == [2]
}

test "the merges go wherever they add the least time" {
  costly = ramps_from(500, [(450, 10), (50, 1000)])
  expect quickest_counts([costly, cheap()], 3) == [2, 1]
  expect quickest_counts([cheap(), costly], 3) == [1, 2]
  expect quickest_counts([longer(), costly, cheap()], 5) == [2, 2, 1]
}

test "the best two merges needn't include the cheapest one" {
  // The pair's merge adds 1.5 hours. The first in the other run adds 2.25, and its second is free.
  pair = ramps_from(500, [(450, 10), (420, 20)])
  three = ramps_from(500, [(455, 10), (410, 20), (365, 10)])
  expect quickest_counts([pair, three], 4) == [1, 3]
  expect quickest_counts([pair, three], 3) == [2, 1]
}

test "in a tie, the later runs keep their ramps" {
  expect quickest_counts([cheap(), longer()], 5) == [1, 4]
  expect quickest_counts([longer(), cheap()], 5) == [3, 2]
  expect quickest_counts([cheap(), cheap(), cheap()], 5) == [1, 2, 2]
}

test "a difference that's too small for a float still decides" {
  // The second run's merge is quicker by one part in 10^26. A tie would go the other way.
  first = ramps_from(1_000_000, [(999_999, 1_000_000), (1, 0.0001)])
  second = ramps_from(999_999, [(1, 0.0001), (0, 999_999.9999)])
  expect quickest_counts([first, second], 3) == [2, 1]
}
