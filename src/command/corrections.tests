// A controller that reads high or low.
import server/scenarios { CommandResult, run_command, write_file }
import ../samples { firing_file, glass_file }
import ../units
import ./tool { bad_input, bad_option, with_tool }

fn too_large(option: Str, limit: Str) -> CommandResult {
  advice = "Give the difference from the real temperature, not the reading."
  bad_input("{option} can't be more than {limit}. {advice}")
}

test "a controller that reads high has every target raised" with scenarios {
  with_tool(() => {
    expect run_command("19mm fusing.glass --segments 3 --reads-high 10") == CommandResult {
      stdout: """
        Annealing schedule for a piece 19mm thick

        Segment  Rate °C/h  Target °C    Hold  Elapsed
              1       full        492  10h02m   10h02m
              2          8        381       -   23h55m
              3         49         31       -   31h03m

        Temperatures are as the controller reads them, 10°C high.
        Segment 1 is for glass that's already at 492°C or hotter.
        Don't heat cold glass with it.
        Stages were merged at the slower rate to fit 3 segments, which adds 3h00m.

        """,
    }
  })
}

test "one that reads low has a whole firing's targets lowered" with scenarios {
  with_tool(() => {
    expect run_command("12mm fusing.glass --segments 6 --firing full-fuse.firing --reads-low 8")
      == CommandResult {
        stdout: """
          Firing schedule for a piece 12mm thick

          Segment  Rate °C/h  Target °C   Hold  Elapsed
                1         41        142      -    3h09m
                2         55        669  0h30m   13h14m
                3        333        796  0h10m   13h47m
                4       full        474  4h00m   17h47m
                5         20        363      -   23h20m
                6        125         13      -   26h08m

          Temperatures are as the controller reads them, 8°C low.
          Segment 4 is the annealing hold.
          Elapsed leaves out the drop to it.
          Stages were merged at the slower rate to fit 6 segments, which adds 3h24m.
          Merging keeps the glass above 474°C for 2h07m longer, which may change its shape.

          """,
      }
  })
}

test "the notes match the corrected table, and a real 45°C isn't hot" with scenarios {
  with_tool(() => {
    write_file("g.glass", glass_file("cool to 427 at 83\ncool to 371 at 150\ncool to 46 at 500"))
    expect run_command("12mm g.glass --segments 4 --temperature-step 5 --reads-high 10")
      == CommandResult {
        stdout: """
          Annealing schedule for a piece 12mm thick

          Segment  Rate °C/h  Target °C   Hold  Elapsed
                1       full        495  4h00m    4h00m
                2         20        435      -    7h00m
                3         37        380      -    8h29m
                4        125         55      -   11h05m

          Temperatures are as the controller reads them, 10°C high.
          Segment 1 is for glass that's already at 495°C or hotter.
          Don't heat cold glass with it.
          The hold is at 495°C, not 492°C, to fit the controller's steps.
          The last target is 55°C, not 56°C, to fit the controller's steps.

          """,
      }
  })
}

test "a real 130°F is hot, and the start may read below zero" with scenarios {
  with_tool(() => {
    write_file(
      "g.glass",
      glass_file("cool to 700 at 100\ncool to 130 at 900", anneal: "900", scale: "F"),
    )
    write_file("f.firing", firing_file("heat to 900 at 420", start: "10", scale: "F"))
    expect run_command("6mm g.glass --segments 3 --firing f.firing --reads-low 15")
      == CommandResult {
        stdout: """
          Firing schedule for a piece 6mm thick

          Segment  Rate °F/h  Target °F   Hold  Elapsed
                1        420        885  1h00m    3h07m
                2        100        685      -    5h07m
                3        900        115      -    5h45m

          Temperatures are as the controller reads them, 15°F low.
          Segment 1 is the annealing hold.
          The schedule ends at 115°F. Nothing controls the cooling below that.

          """,
      }
  })
}

test "a correction that's off the steps still gives targets that can be entered" with scenarios {
  with_tool(() => {
    expect run_command("12mm fusing.glass --segments 4 --temperature-step 5 --reads-high 7")
      == CommandResult {
        stdout: """
          Annealing schedule for a piece 12mm thick

          Segment  Rate °C/h  Target °C   Hold  Elapsed
                1       full        490  4h00m    4h00m
                2         20        430      -    7h00m
                3         37        375      -    8h29m
                4        125         25      -   11h17m

          Temperatures are as the controller reads them, 7°C high.
          Segment 1 is for glass that's already at 490°C or hotter.
          Don't heat cold glass with it.
          The hold is at 490°C, not 489°C, to fit the controller's steps.
          The last target is 25°C, not 28°C, to fit the controller's steps.

          """,
      }
  })
}

test "zero is the same as no correction" with scenarios {
  option = each("--reads-high 0", "--reads-low 0.0")
  with_tool(() => {
    plain = run_command("12mm fusing.glass --segments 4")
    expect run_command("12mm fusing.glass --segments 4 {option}")
      == CommandResult { stdout: plain.stdout }
  })
}

test "a controller can't read both high and low" with scenarios {
  options = "--reads-high {each(0, 10)} --reads-low {each(0, 10)}"
  with_tool(() => {
    expect run_command("12mm fusing.glass --segments 4 {options}")
      == bad_option("--reads-high and --reads-low can't be given together")
  })
}

test "a correction is written like a temperature in a file, or its option is named" with scenarios {
  option = each("--reads-high", "--reads-low")
  with_tool(() => {
    command = "12mm fusing.glass --segments 4 {option}"
    for degrees in ["10.0000", "010", "+10", "1e1"] {
      expect units.read_temperature(degrees) == 10
      expect run_command("{command} {degrees}") == run_command("{command} 10")
    }

    expect units.read_temperature("-1") is none
    expect run_command("{command} -1") == bad_option("{option} must be at least 0")

    for degrees in ["ten", "10C", "1,5", "0.00001", ""] {
      expect units.read_temperature(degrees) is none
      expect run_command("{command}={degrees}")
        == bad_option("{option} has to be a number with at most 4 decimal places")
    }
  })
}

test "a reading that's given in place of the difference is a mistake" with scenarios {
  with_tool(() => {
    expect run_command("6mm fusing.glass --segments 8 --firing full-fuse.firing --reads-high 492")
      == too_large("--reads-high", "50°C")
  })
}

test "a correction may be exactly 50°C or 90°F either way, and no more" with scenarios {
  option = each("--reads-high", "--reads-low")
  (scale, limit) = each(("C", 50), ("F", 90))
  with_tool(() => {
    write_file("g.glass", glass_file("cool to 100 at 83", scale: scale))
    command = "6mm g.glass --segments 4 {option}"
    expect run_command("{command} {limit}").exit_code == 0
    for degrees in ["{limit}.0001", "1000000", "1000000.0001"] {
      expect run_command("{command} {degrees}") == too_large(option, "{limit}°{scale}")
    }
  })
}

test "the help gives the correction's limit" with scenarios {
  with_tool(() => {
    expect run_command("--help").stdout.contains("It can't be more than 50°C or 90°F.")
  })
}

test "too large a correction comes in place of a refusal, but after a mistake in a file"
    with scenarios {
  with_tool(() => {
    expect run_command("12mm fusing.glass --segments {each(1, 4)} --reads-low 50.5")
      == too_large("--reads-low", "50°C")

    write_file("x", "\nscale K")
    for files in ["x", "fusing.glass --firing x"] {
      expect run_command("12mm {files} --segments 8 --reads-high 492")
        == bad_input("x:2: the scale must be C or F")
    }
  })
}
