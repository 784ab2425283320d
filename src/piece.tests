import ./samples { piece_of }

// The hold in minutes, and the first stage's rate in ten-thousandths of a degree an hour.
fn needs(thickness: Str) -> (i128, i128) {
  sample = piece_of(thickness)
  (sample.needed_minutes(), sample.safe_rate_units(sample.glass.stages[0]))
}

test "the reference thickness needs what the file says" { expect needs("6mm") == (60, 80_0000) }

test "twice the thickness needs four times the hold and a quarter of the rate" {
  expect needs("12mm") == (240, 20_0000)
  expect needs("3mm") == (15, 320_0000)
}

test "a hair over the reference lengthens the hold and slows the rate" {
  expect needs("6.0001mm") == (61, 79_9973)
}

test "the extreme thicknesses don't overflow" {
  expect needs("0.0001mm") == (1, 288_000_000_000_0000)
  expect needs("1000000in") == (1_075_266_666_666_667, 0)
}
