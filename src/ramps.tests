import ./samples { piece_of, typical }

// The ramps from 500 degrees on a controller with steps of 10, as "RATE to TARGET".
fn laid_over(stage_lines: [Str]) -> Text {
  stages = piece_of("6mm", stage_lines.map(line => "cool to {line}").join("\n"), "500").glass.stages
  ends = stage_ends(stages, Controller { ..typical, temperature_step: 10 })
  through(500, ends, stages)
    .map(ramp => "{units.rate_text(ramp.rate)} to {units.degrees_text(ramp.bottom)}")
    .join(", ")
}

test "stages that are on the steps keep their boundaries" {
  expect laid_over(["450 at 5", "400 at 5", "20 at 50"]) == "5 to 450, 5 to 400, 50 to 20"
}

test "the slower stage covers a step that two share" {
  expect laid_over(["459 at 5", "400 at 50"]) == "5 to 450, 50 to 400"
  expect laid_over(["451 at 50", "400 at 5"]) == "50 to 460, 5 to 400"
}

test "the last ramp goes past the end of the last stage" {
  expect laid_over(["29 at 5"]) == "5 to 20"
  expect laid_over(["499.9 at 5"]) == "5 to 490"
}

test "a slow stage that's narrower than a step gets the whole step" {
  expect laid_over(["456 at 50", "454 at 5", "400 at 60"]) == "50 to 460, 5 to 450, 60 to 400"
}

test "a fast stage that's narrower than a step speeds nothing up" {
  expect laid_over(["456 at 6", "454 at 50", "400 at 5"]) == "6 to 460, 5 to 450, 5 to 400"
  expect laid_over(["498 at 50", "400 at 5"]) == "5 to 400"
}
