import ./samples { typical }

const coarse = Controller {
  ..typical,
  temperature_step: 5,
  rate_step: 10,
  slowest_rate: 20,
  fastest_rate: 995,
  hold_step: Hold { minutes: 15 },
  longest_hold: Hold { minutes: 100 },
}

test "a rate rounds down, however close the next step is" {
  expect coarse.rate_at_most(39_9999) == 30
  expect coarse.rate_at_most(40_0000) == 40
}

test "a rate over the controller's range becomes its fastest step" {
  expect coarse.rate_at_most(each(995_0000, i128.max_value())) == 990
}

test "a rate under the controller's range is never rounded up to it" {
  expect coarse.rate_at_most(20_0000) == 20
  expect coarse.rate_at_most(each(19_9999, 0)) is none
}

test "a hold rounds up, but not past the longest" {
  expect coarse.hold_at_least(each(1, 15)) == Hold { minutes: 15 }
  expect coarse.hold_at_least(each(76, 90)) == Hold { minutes: 90 }
  expect coarse.hold_at_least(each(91, 100, i128.max_value())) is none
}

test "a temperature rounds either way, and stays if it's on a step" {
  expect (coarse.target_at_most(482.5), coarse.target_at_least(482.5)) == (480, 485)
  expect (coarse.target_at_most(480), coarse.target_at_least(480)) == (480, 480)
}

test "a correction of whole steps moves no real target" {
  kiln = Controller { ..coarse, correction: each(10, -10, -90) }
  expect (kiln.target_at_most(2.5), kiln.target_at_least(2.5)) == (0, 5)
  expect (kiln.target_at_most(482.5), kiln.target_at_least(482.5)) == (480, 485)
}

test "with any other correction, it's the reading that's put on a step" {
  high = Controller { ..coarse, correction: 3 }
  expect (high.target_at_most(482), high.target_at_least(482), high.reading(482)) == (482, 482, 485)
  expect (high.target_at_most(1), high.target_at_least(1)) == (-3, 2)

  low = Controller { ..coarse, correction: -3 }
  expect (low.target_at_most(482), low.target_at_least(482), low.reading(483)) == (478, 483, 480)
}
