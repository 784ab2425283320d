import ./samples { fired_piece, heating_summary, typical }

fn stages_of(lines: [Str]) -> List<HeatingStage> {
  rounded_stages(fired_piece("6mm", lines.map(line => "heat to {line}").join("\n")), typical)
}

test "rates are rounded down and capped, and targets and holds are left alone" {
  work =
    fired_piece("12mm", "heat to 500.5 at 167 hold 7m\nheat to 600 at 339\nheat to 800 at 5000")
  kiln = Controller { ..typical, rate_step: 10, slowest_rate: 10, fastest_rate: 999 }
  expect heating_summary(rounded_stages(work, kiln))
    == "40 to 500.5 for 0h07m, 330 to 600, 990 to 800"
}

test "a climb ends at each hold, and at the top" {
  hold = each("", " hold 5m")
  stages = stages_of(["100 at 1 hold 1m", "200 at 2", "300 at 3 hold 1m", "500 at 4{hold}"])
  expect climbs(stages).map(climb => climb.size) == [1, 2, 1]
  expect climbs([]) == []
}

test "merged stages take the slower rate, and the later target and hold" {
  stages = stages_of(["100 at 20", "200 at 10 hold 5m", "300 at 30", "500 at 40 hold 10m"])
  expect heating_summary(merged(climbs(stages), [1, 1]))
    == "10 to 200 for 0h05m, 30 to 500 for 0h10m"
  expect merged(climbs(stages), [2, 2]) == stages
}

test "the merge that adds the least time is taken, and in a tie, the earlier one" {
  expect heating_summary(merged([stages_of(["221 at 20", "400 at 10", "599 at 20"])], [2]))
    == "20 to 221, 10 to 599"
  expect heating_summary(merged([stages_of(["221 at 20", "400 at 10", "600 at 20"])], [2]))
    == "10 to 400, 20 to 600"
}
