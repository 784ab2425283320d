import ./samples { fired_piece, piece_of }

// The hold in minutes, and the first stage's rate in ten-thousandths of a degree an hour.
fn needs(thickness: Str) -> (i128, i128) {
  sample = piece_of(thickness)
  (sample.needed_minutes(), sample.safe_rate_units(sample.glass.stages[0]))
}

test "the reference thickness needs what the file says" { expect needs("6mm") == (60, 80_0000) }

test "twice the thickness needs four times the hold and a quarter of the rate" {
  expect needs("12mm") == (240, 20_0000)
  expect needs("3mm") == (15, 320_0000)
}

test "a hair over the reference lengthens the hold and slows the rate" {
  expect needs("6.0001mm") == (61, 79_9973)
}

test "the extreme thicknesses don't overflow" {
  expect needs("0.0001mm") == (1, 288_000_000_000_0000)
  expect needs("1000000in") == (1_075_266_666_666_667, 0)
}

// The limit for each stage of a firing that asks for 100 degrees an hour throughout.
fn heating_limits(thickness: Str, reference: Str = "6mm") -> List<i128> {
  stages = ["481.9999", "482", "800"].map(top => "heat to {top} at 100").join("\n")
  sample = fired_piece(thickness, stages, reference: reference)
  sample.heating_stages().map(stage => sample.safe_heating_units(stage))
}

test "only a stage that begins below the annealing temperature is slowed for a thick piece" {
  expect heating_limits("12mm") == [25_0000, 25_0000, 100_0000]
  expect heating_limits("6.0001mm") == [99_9966, 99_9966, 100_0000]
  expect heating_limits("1000000in", "0.0001mm") == [0, 0, 100_0000]
}

test "heating is scaled from the firing's own reference" {
  expect heating_limits("6mm", "3mm") == [25_0000, 25_0000, 100_0000]
  expect heating_limits("12.7mm", "0.5in") == [100_0000, 100_0000, 100_0000]
}

test "a thin piece is heated no faster than the file says" {
  expect heating_limits("3mm") == [100_0000, 100_0000, 100_0000]
  expect heating_limits("0.0001mm", "1000000in") == [100_0000, 100_0000, 100_0000]
}
