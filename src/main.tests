// These tests run the real main on a simulated machine.
import server/scenarios { CommandResult, run_command, start_command, write_file }
import ./samples { firing_file, glass_file }

const example_glass: [u8] = embed "../examples/fusing.glass"
const example_firing: [u8] = embed "../examples/full-fuse.firing"

fn with_tool(scene: fn()) {
  scenarios.run(main, autostart: false, () => {
    write_file("fusing.glass", example_glass)
    write_file("full-fuse.firing", example_firing)
    scene()
  })
}

fn bad_input(message: Str) -> CommandResult {
  CommandResult { exit_code: 2, stderr: "anneal: {message}\n" }
}

fn bad_option(message: Str) -> CommandResult { bad_input("{message} (see --help)") }

test "prints a schedule" with scenarios {
  with_tool(() => {
    expect run_command("19mm fusing.glass --segments 3") == CommandResult {
      stdout: """
        Annealing schedule for a piece 19mm thick

        Segment  Rate °C/h  Target °C    Hold  Elapsed
              1       full        482  10h02m   10h02m
              2          8        371       -   23h55m
              3         49         21       -   31h03m

        Segment 1 is for glass that's already at 482°C or hotter.
        Don't heat cold glass with it.
        Stages were merged at the slower rate to fit 3 segments, which adds 3h00m.

        """,
    }
  })
}

test "each option reaches the schedule, in the file's own degrees" with scenarios {
  with_tool(() => {
    write_file(
      "f.glass",
      glass_file(
        "cool to 803 at 150\ncool to 72 at 900",
        anneal: "901",
        scale: "F",
        reference: "0.25in",
      ),
    )
    options = "--temperature-step 5 --rate-step 0.1 --fastest-rate 99.95 --hold-step 25m"
    expect run_command("0.75in f.glass --segments 8 {options}").stdout.lines()[2..6].join("\n")
      == """
        Segment  Rate °F/h  Target °F   Hold  Elapsed
              1       full        905  9h10m    9h10m
              2       16.6        800      -   15h30m
              3       99.9         70      -   22h48m
        """
  })
}

test "a coarse step that moves the first and last targets is noted" with scenarios {
  with_tool(() => {
    expect run_command("18mm fusing.glass --segments 8 --temperature-step 25") == CommandResult {
      stdout: """
        Annealing schedule for a piece 18mm thick

        Segment  Rate °C/h  Target °C   Hold  Elapsed
              1       full        500  9h00m    9h00m
              2          9        425      -   17h20m
              3         16        350      -   22h01m
              4         55          0      -   28h23m

        Segment 1 is for glass that's already at 500°C or hotter.
        Don't heat cold glass with it.
        The hold is at 500°C, not 482°C, to fit the controller's steps.
        The last target is 0°C, not 21°C, to fit the controller's steps.

        """,
    }
  })
}

test "a file that has lost its last stages is noted as ending hot" with scenarios {
  with_tool(() => {
    write_file("g.glass", glass_file("cool to 427 at 83"))
    expect run_command("18mm g.glass --segments 8") == CommandResult {
      stdout: """
        Annealing schedule for a piece 18mm thick

        Segment  Rate °C/h  Target °C   Hold  Elapsed
              1       full        482  9h00m    9h00m
              2          9        427      -   15h07m

        Segment 1 is for glass that's already at 482°C or hotter.
        Don't heat cold glass with it.
        The schedule ends at 427°C. Nothing controls the cooling below that.

        """,
    }
  })
}

test "a piece that's thinner than the reference is noted" with scenarios {
  with_tool(() => {
    expect run_command("3mm fusing.glass --segments 8") == CommandResult {
      stdout: """
        Annealing schedule for a piece 3mm thick

        Segment  Rate °C/h  Target °C   Hold  Elapsed
              1       full        482  0h15m    0h15m
              2        332        427      -    0h25m
              3        600        371      -    0h31m
              4       2000         21      -    0h41m

        Segment 1 is for glass that's already at 482°C or hotter.
        Don't heat cold glass with it.
        This piece is thinner than the 6mm reference. Check that the figures scale down.

        """,
    }
  })
}

test "6.35mm isn't thinner than 0.25in, and 122°F isn't hot" with scenarios {
  with_tool(() => {
    write_file(
      "g.glass",
      glass_file(
        "cool to 800 at 150\ncool to 700 at 270\ncool to 122 at 900",
        anneal: "900",
        scale: "F",
        reference: "0.25in",
      ),
    )
    expect run_command("6.35mm g.glass --segments 4") == CommandResult {
      stdout: """
        Annealing schedule for a piece 6.35mm thick

        Segment  Rate °F/h  Target °F   Hold  Elapsed
              1       full        900  1h00m    1h00m
              2        150        800      -    1h40m
              3        270        700      -    2h02m
              4        900        122      -    2h41m

        Segment 1 is for glass that's already at 900°F or hotter.
        Don't heat cold glass with it.

        """,
    }
  })
}

test "all four notes follow the one about merging, in order and in the file's units"
    with scenarios {
  with_tool(() => {
    write_file(
      "g.glass",
      glass_file(
        "cool to 800 at 150\ncool to 700 at 270\ncool to 128 at 900",
        anneal: "901",
        scale: "F",
        reference: "0.25in",
      ),
    )
    expect run_command("5mm g.glass --segments 3 --temperature-step 5") == CommandResult {
      stdout: """
        Annealing schedule for a piece 5mm thick

        Segment  Rate °F/h  Target °F   Hold  Elapsed
              1       full        905  0h38m    0h38m
              2        241        700      -    1h29m
              3       1451        125      -    1h53m

        Segment 1 is for glass that's already at 905°F or hotter.
        Don't heat cold glass with it.
        Stages were merged at the slower rate to fit 3 segments, which adds 0h11m.
        The hold is at 905°F, not 901°F, to fit the controller's steps.
        The last target is 125°F, not 128°F, to fit the controller's steps.
        The schedule ends at 125°F. Nothing controls the cooling below that.
        This piece is thinner than the 0.25in reference. Check that the figures scale down.

        """,
    }
  })
}

test "a refusal explains itself, and prints no schedule" with scenarios {
  with_tool(() => {
    expect run_command("19mm fusing.glass --segments 8 --slowest-rate 10 --longest-hold 10h")
      == CommandResult {
        exit_code: 1,
        stderr: """
          anneal: this controller can't safely anneal a piece 19mm thick:
          - Its longest hold is 10h00m, but the piece needs 10h02m.
          - Its slowest rate is 10°C/h, but from 482 to 427°C the piece needs 8.277°C/h or slower.

          """,
      }
  })
}

test "steps are 1, and the limits are 9999 an hour and 99h59m, unless they're given"
    with scenarios {
  with_tool(() => {
    expect run_command("1.2mm fusing.glass --segments 8").stdout.lines()[3..7].join("\n") == """
            1       full        482  0h03m    0h03m
            2       2075        427      -    0h05m
            3       3750        371      -    0h05m
            4       9999         21      -    0h08m
      """
    expect run_command("60mm fusing.glass --segments 8").stderr
      .contains("Its longest hold is 99h59m, but the piece needs 100h00m.")
  })
}

test "targets are whole degrees unless a step is given, and a last target of 50°C isn't hot"
    with scenarios {
  with_tool(() => {
    write_file("g.glass", glass_file("cool to 427 at 83\ncool to 50.6 at 150", anneal: "482.3"))
    expect run_command("6mm g.glass --segments 4") == CommandResult {
      stdout: """
        Annealing schedule for a piece 6mm thick

        Segment  Rate °C/h  Target °C   Hold  Elapsed
              1       full        483  1h00m    1h00m
              2         83        427      -    1h40m
              3        150         50      -    4h11m

        Segment 1 is for glass that's already at 483°C or hotter.
        Don't heat cold glass with it.
        The hold is at 483°C, not 482.3°C, to fit the controller's steps.
        The last target is 50°C, not 50.6°C, to fit the controller's steps.

        """,
    }
  })
}

test "the slowest rate is one step unless it's given" with scenarios {
  with_tool(() => {
    expect run_command("19mm fusing.glass --segments 8 --rate-step 9").stderr
      .contains("slowest rate is 9°C/h")
  })
}

test "a bad command line is refused" with scenarios {
  with_tool(() => {
    expect run_command("19 fusing.glass --segments 3")
      == bad_option("THICKNESS must be {units.thickness_form}")
    expect run_command("19mm fusing.glass") == bad_option("--segments is needed")
    expect run_command("19mm fusing.glass --segments 0")
      == bad_option("--segments must be at least 1")

    valid = "19mm fusing.glass --segments 3"
    expect run_command("{valid} --hold-step 5")
      == bad_option("--hold-step must be {units.hold_form}")
    expect run_command("{valid} --rate-step 2 --slowest-rate 3")
      == bad_option("--slowest-rate has to be a multiple of --rate-step")
    expect run_command("{valid} --rate-step 5 --fastest-rate 4")
      == bad_option("--fastest-rate is below the slowest rate")
  })
}

test "a bad glass file is refused" with scenarios {
  with_tool(() => {
    expect run_command("6mm x --segments 3") == bad_input("\"x\": no such file or folder")
    write_file("x", "")
    expect run_command("6mm x --segments 3") == bad_input("x: a line like `scale C` is missing")
    write_file("x", "\nscale K")
    expect run_command("6mm x --segments 3") == bad_input("x:2: the scale must be C or F")
  })
}

test "a hold with a decimal point is a mistake, in the file or in an option" with scenarios {
  hold = each("1.30h", "1.5h", "9.5h", "90.0m")
  advice = "must be a whole number of minutes from 1m to 10000h, written like 90m, 2h or 1h30m; "
    + "a hold takes no decimal point"
  with_tool(() => {
    write_file("x", glass_file("cool to 21 at 83", hold: hold))
    expect run_command("6mm x --segments 4") == bad_input("x:4: the hold {advice}")
    for option in ["--hold-step", "--longest-hold"] {
      expect run_command("6mm fusing.glass --segments 4 {option} {hold}")
        == bad_option("{option} {advice}")
    }
  })
}

test "a schedule that can't be written doesn't end in success" with scenarios {
  with_tool(() => {
    process = start_command("6mm fusing.glass --segments 3")
    process.close_output()
    expect process.wait_for_exit(1m) == 3
  })
}

test "prints a whole firing" with scenarios {
  with_tool(() => {
    expect run_command("12mm fusing.glass --segments 8 --firing full-fuse.firing")
      == CommandResult {
        stdout: """
          Firing schedule for a piece 12mm thick

          Segment  Rate °C/h  Target °C   Hold  Elapsed
                1         41        150      -    3h09m
                2         55        538      -   10h12m
                3        333        677  0h30m   11h07m
                4        333        804  0h10m   11h40m
                5       full        482  4h00m   15h40m
                6         20        427      -   18h25m
                7         37        371      -   19h56m
                8        125         21      -   22h44m

          Segment 5 is the annealing hold.
          Elapsed leaves out the drop to it.

          """,
      }
  })
}

test "heating and cooling stages merge together to fit" with scenarios {
  with_tool(() => {
    expect run_command("12mm fusing.glass --segments 6 --firing full-fuse.firing")
      == CommandResult {
        stdout: """
          Firing schedule for a piece 12mm thick

          Segment  Rate °C/h  Target °C   Hold  Elapsed
                1         41        150      -    3h09m
                2         55        677  0h30m   13h14m
                3        333        804  0h10m   13h47m
                4       full        482  4h00m   17h47m
                5         20        371      -   23h20m
                6        125         21      -   26h08m

          Segment 4 is the annealing hold.
          Elapsed leaves out the drop to it.
          Stages were merged at the slower rate to fit 6 segments, which adds 3h24m.
          Merging keeps the glass above 482°C for 2h07m longer, which may change its shape.

          """,
      }
  })
}

test "in a tie, the cooling keeps its segments, and the earlier heating stages merge"
    with scenarios {
  with_tool(() => {
    write_file(
      "g.glass",
      glass_file("cool to 420 at 60\ncool to 360 at 120\ncool to 20 at 400", anneal: "480"),
    )
    write_file(
      "f.firing",
      firing_file(
        "heat to 140 at 120\nheat to 260 at 240\nheat to 500 at 120\nheat to 800 at 600 hold 10m",
        start: "20",
      ),
    )
    expect run_command("6mm g.glass --segments 7 --firing f.firing") == CommandResult {
      stdout: """
        Firing schedule for a piece 6mm thick

        Segment  Rate °C/h  Target °C   Hold  Elapsed
              1        120        260      -    2h00m
              2        120        500      -    4h00m
              3        600        800  0h10m    4h40m
              4       full        480  1h00m    5h40m
              5         60        420      -    6h40m
              6        120        360      -    7h10m
              7        400         20      -    8h01m

        Segment 4 is the annealing hold.
        Elapsed leaves out the drop to it.
        Stages were merged at the slower rate to fit 7 segments, which adds 0h30m.

        """,
    }
  })
}

test "a thin piece is heated as written, up to the fastest rate" with scenarios {
  with_tool(() => {
    write_file(
      "g.glass",
      glass_file("cool to 700 at 100\ncool to 70 at 900", anneal: "900", scale: "F"),
    )
    write_file(
      "f.firing",
      firing_file(
        "heat to 900 at 400\nheat to 1225 at 600 hold 45m\nheat to 1490 at 9999 hold 10m",
        start: "68",
        scale: "F",
        reference: "0.25in",
      ),
    )
    expect run_command("3mm g.glass --segments 9 --fastest-rate 999 --firing f.firing")
      == CommandResult {
        stdout: """
          Firing schedule for a piece 3mm thick

          Segment  Rate °F/h  Target °F   Hold  Elapsed
                1        400        900      -    2h05m
                2        600       1225  0h45m    3h22m
                3        999       1490  0h10m    3h48m
                4       full        900  0h15m    4h03m
                5        400        700      -    4h33m
                6        999         70      -    5h11m

          Segment 4 is the annealing hold.
          Elapsed leaves out the drop to it.
          This piece is thinner than the 6mm reference. Check that the figures scale down.

          """,
      }
  })
}

test "cold beads are heated straight to the annealing hold" with scenarios {
  with_tool(() => {
    write_file("f.firing", firing_file("heat to 485 at 220", reference: "10mm"))
    expect run_command("12mm fusing.glass --segments 2 --temperature-step 5 --firing f.firing")
      == CommandResult {
        stdout: """
          Firing schedule for a piece 12mm thick

          Segment  Rate °C/h  Target °C   Hold  Elapsed
                1        152        485  4h00m    7h03m
                2         20         20      -   30h18m

          Segment 1 is the annealing hold.
          Stages were merged at the slower rate to fit 2 segments, which adds 15h58m.
          The hold is at 485°C, not 482°C, to fit the controller's steps.
          The last target is 20°C, not 21°C, to fit the controller's steps.

          """,
      }
  })
}

fn refused(thickness: Str, reason: Str) -> CommandResult {
  CommandResult {
    exit_code: 1,
    stderr: "anneal: this controller can't safely fire a piece {thickness} thick:\n- {reason}\n",
  }
}

test "a firing that doesn't fit is refused, with the segments that it needs" with scenarios {
  with_tool(() => {
    reason = "but the firing needs 4 segments, even with every merge."
    expect run_command("12mm fusing.glass --segments 3 --firing full-fuse.firing")
      == refused("12mm", "It takes only 3 segments, {reason}")
    expect run_command("12mm fusing.glass --segments 1 --firing full-fuse.firing")
      == refused("12mm", "It takes only 1 segment, {reason}")
  })
}

test "a heating target is never rounded" with scenarios {
  with_tool(() => {
    write_file("x", firing_file("heat to 540 at 222\nheat to 804 at 333 hold 10m"))
    expect run_command("6mm fusing.glass --segments 8 --temperature-step 5 --firing x")
      == refused("6mm", "Its targets are multiples of 5°C, but the firing heats to 804°C.")
  })
}

test "a bad firing file is named, with the line if there is one" with scenarios {
  with_tool(() => {
    command = "6mm fusing.glass --segments 8 --firing f.firing"
    expect run_command(command) == bad_input("\"f.firing\": no such file or folder")
    write_file("f.firing", "")
    expect run_command(command) == bad_input("f.firing: a line like `scale C` is missing")
    write_file("f.firing", "\nscale F")
    expect run_command(command)
      == bad_input("f.firing:2: the scale must be C, as in the glass file")
    write_file("f.firing", firing_file("heat to 480 at 222"))
    expect run_command(command) == bad_input(
      "f.firing:4: the last stage has to end at or above 482, the annealing temperature"
    )
  })
}

test "a controller that reads high has every target raised" with scenarios {
  with_tool(() => {
    expect run_command("19mm fusing.glass --segments 3 --reads-high 10") == CommandResult {
      stdout: """
        Annealing schedule for a piece 19mm thick

        Segment  Rate °C/h  Target °C    Hold  Elapsed
              1       full        492  10h02m   10h02m
              2          8        381       -   23h55m
              3         49         31       -   31h03m

        Temperatures are as the controller reads them, 10°C high.
        Segment 1 is for glass that's already at 492°C or hotter.
        Don't heat cold glass with it.
        Stages were merged at the slower rate to fit 3 segments, which adds 3h00m.

        """,
    }
  })
}

test "one that reads low has a whole firing's targets lowered" with scenarios {
  with_tool(() => {
    expect run_command("12mm fusing.glass --segments 6 --firing full-fuse.firing --reads-low 8")
      == CommandResult {
        stdout: """
          Firing schedule for a piece 12mm thick

          Segment  Rate °C/h  Target °C   Hold  Elapsed
                1         41        142      -    3h09m
                2         55        669  0h30m   13h14m
                3        333        796  0h10m   13h47m
                4       full        474  4h00m   17h47m
                5         20        363      -   23h20m
                6        125         13      -   26h08m

          Temperatures are as the controller reads them, 8°C low.
          Segment 4 is the annealing hold.
          Elapsed leaves out the drop to it.
          Stages were merged at the slower rate to fit 6 segments, which adds 3h24m.
          Merging keeps the glass above 474°C for 2h07m longer, which may change its shape.

          """,
      }
  })
}

test "the notes match the corrected table, and a real 45°C isn't hot" with scenarios {
  with_tool(() => {
    write_file("g.glass", glass_file("cool to 427 at 83\ncool to 371 at 150\ncool to 46 at 500"))
    expect run_command("12mm g.glass --segments 4 --temperature-step 5 --reads-high 10")
      == CommandResult {
        stdout: """
          Annealing schedule for a piece 12mm thick

          Segment  Rate °C/h  Target °C   Hold  Elapsed
                1       full        495  4h00m    4h00m
                2         20        435      -    7h00m
                3         37        380      -    8h29m
                4        125         55      -   11h05m

          Temperatures are as the controller reads them, 10°C high.
          Segment 1 is for glass that's already at 495°C or hotter.
          Don't heat cold glass with it.
          The hold is at 495°C, not 492°C, to fit the controller's steps.
          The last target is 55°C, not 56°C, to fit the controller's steps.

          """,
      }
  })
}

test "a real 130°F is hot, and the start may read below zero" with scenarios {
  with_tool(() => {
    write_file(
      "g.glass",
      glass_file("cool to 700 at 100\ncool to 130 at 900", anneal: "900", scale: "F"),
    )
    write_file("f.firing", firing_file("heat to 900 at 420", start: "10", scale: "F"))
    expect run_command("6mm g.glass --segments 3 --firing f.firing --reads-low 15")
      == CommandResult {
        stdout: """
          Firing schedule for a piece 6mm thick

          Segment  Rate °F/h  Target °F   Hold  Elapsed
                1        420        885  1h00m    3h07m
                2        100        685      -    5h07m
                3        900        115      -    5h45m

          Temperatures are as the controller reads them, 15°F low.
          Segment 1 is the annealing hold.
          The schedule ends at 115°F. Nothing controls the cooling below that.

          """,
      }
  })
}

test "a correction that's off the steps still gives targets that can be entered" with scenarios {
  with_tool(() => {
    expect run_command("12mm fusing.glass --segments 4 --temperature-step 5 --reads-high 7")
      == CommandResult {
        stdout: """
          Annealing schedule for a piece 12mm thick

          Segment  Rate °C/h  Target °C   Hold  Elapsed
                1       full        490  4h00m    4h00m
                2         20        430      -    7h00m
                3         37        375      -    8h29m
                4        125         25      -   11h17m

          Temperatures are as the controller reads them, 7°C high.
          Segment 1 is for glass that's already at 490°C or hotter.
          Don't heat cold glass with it.
          The hold is at 490°C, not 489°C, to fit the controller's steps.
          The last target is 25°C, not 28°C, to fit the controller's steps.

          """,
      }
  })
}

test "zero is the same as no correction" with scenarios {
  option = each("--reads-high 0", "--reads-low 0.0")
  with_tool(() => {
    plain = run_command("12mm fusing.glass --segments 4")
    expect run_command("12mm fusing.glass --segments 4 {option}")
      == CommandResult { stdout: plain.stdout }
  })
}

test "a target that would fall below zero is refused" with scenarios {
  with_tool(() => {
    expect run_command("12mm fusing.glass --segments 4 --reads-low 22") == CommandResult {
      exit_code: 1,
      stderr: """
        anneal: this controller can't safely anneal a piece 12mm thick:
        - It reads 22°C low, so the target for 21°C would be below zero.

        """,
    }
  })
}

test "a controller can't read both high and low" with scenarios {
  options = "--reads-high {each(0, 10)} --reads-low {each(0, 10)}"
  with_tool(() => {
    expect run_command("12mm fusing.glass --segments 4 {options}")
      == bad_option("--reads-high and --reads-low can't be given together")
  })
}

test "a correction is written like a temperature in a file, or its option is named" with scenarios {
  option = each("--reads-high", "--reads-low")
  with_tool(() => {
    command = "12mm fusing.glass --segments 4 {option}"
    for degrees in ["10.0000", "010", "+10", "1e1"] {
      expect units.read_temperature(degrees) == 10
      expect run_command("{command} {degrees}") == run_command("{command} 10")
    }

    expect units.read_temperature("-1") is none
    expect run_command("{command} -1") == bad_option("{option} must be at least 0")

    for degrees in ["ten", "10C", "1,5", "0.00001", ""] {
      expect units.read_temperature(degrees) is none
      expect run_command("{command}={degrees}")
        == bad_option("{option} has to be a number with at most 4 decimal places")
    }
  })
}

fn too_large(option: Str, limit: Str) -> CommandResult {
  advice = "Give the difference from the real temperature, not the reading."
  bad_input("{option} can't be more than {limit}. {advice}")
}

test "a reading that's given in place of the difference is a mistake" with scenarios {
  with_tool(() => {
    expect run_command("6mm fusing.glass --segments 8 --firing full-fuse.firing --reads-high 492")
      == too_large("--reads-high", "50°C")
  })
}

test "a correction may be exactly 50°C or 90°F either way, and no more" with scenarios {
  option = each("--reads-high", "--reads-low")
  (scale, limit) = each(("C", 50), ("F", 90))
  with_tool(() => {
    write_file("g.glass", glass_file("cool to 100 at 83", scale: scale))
    command = "6mm g.glass --segments 4 {option}"
    expect run_command("{command} {limit}").exit_code == 0
    for degrees in ["{limit}.0001", "1000000", "1000000.0001"] {
      expect run_command("{command} {degrees}") == too_large(option, "{limit}°{scale}")
    }
  })
}

test "the help gives the correction's limit" with scenarios {
  with_tool(() => {
    expect run_command("--help").stdout.contains("It can't be more than 50°C or 90°F.")
  })
}

test "too large a correction comes in place of a refusal, but after a mistake in a file"
    with scenarios {
  with_tool(() => {
    expect run_command("12mm fusing.glass --segments {each(1, 4)} --reads-low 50.5")
      == too_large("--reads-low", "50°C")

    write_file("x", "\nscale K")
    for files in ["x", "fusing.glass --firing x"] {
      expect run_command("12mm {files} --segments 8 --reads-high 492")
        == bad_input("x:2: the scale must be C or F")
    }
  })
}

test "a firing that starts hot says so" with scenarios {
  with_tool(() => {
    write_file("f.firing", firing_file("heat to 804 at 333 hold 10m", start: "482"))
    expect run_command("50mm fusing.glass --segments 6 --firing f.firing") == CommandResult {
      stdout: """
        Firing schedule for a piece 50mm thick

        Segment  Rate °C/h  Target °C    Hold  Elapsed
              1        333        804   0h10m    1h08m
              2       full        482  69h27m   70h35m
              3          1        427       -  125h35m
              4          2        371       -  153h35m
              5          7         21       -  203h35m

        Segment 1 is for glass that's already at 482°C or hotter.
        Don't heat cold glass with it.
        Segment 2 is the annealing hold.
        Elapsed leaves out the drop to it.

        """,
    }
  })
}

test "a merge that keeps the glass hot for hours says so" with scenarios {
  with_tool(() => {
    expect run_command("25mm fusing.glass --segments 5 --firing full-fuse.firing")
      == CommandResult {
        stdout: """
          Firing schedule for a piece 25mm thick

          Segment  Rate °C/h  Target °C    Hold  Elapsed
                1          9        677   0h30m   73h23m
                2        333        804   0h10m   73h56m
                3       full        482  17h22m   91h18m
                4          4        371       -  119h03m
                5         28         21       -  131h33m

          Segment 3 is the annealing hold.
          Elapsed leaves out the drop to it.
          Stages were merged at the slower rate to fit 5 segments, which adds 32h48m.
          Merging keeps the glass above 482°C for 16h35m longer, which may change its shape.

          """,
      }
  })
}

test "15 minutes longer is noted, and so is a start at 60°C, as the controller reads them"
    with scenarios {
  with_tool(() => {
    write_file("g.glass", glass_file("cool to 360 at 60\ncool to 20 at 400", anneal: "480"))
    write_file(
      "f.firing",
      firing_file("heat to 540 at 240\nheat to 660 at 480 hold 10m", start: "60"),
    )
    expect run_command("6mm g.glass --segments 4 --firing f.firing --reads-high 50")
      == CommandResult {
        stdout: """
          Firing schedule for a piece 6mm thick

          Segment  Rate °C/h  Target °C   Hold  Elapsed
                1        240        710  0h10m    2h40m
                2       full        530  1h00m    3h40m
                3         60        410      -    5h40m
                4        400         70      -    6h31m

          Temperatures are as the controller reads them, 50°C high.
          Segment 1 is for glass that's already at 110°C or hotter.
          Don't heat cold glass with it.
          Segment 2 is the annealing hold.
          Elapsed leaves out the drop to it.
          Stages were merged at the slower rate to fit 4 segments, which adds 0h15m.
          Merging keeps the glass above 530°C for 0h15m longer, which may change its shape.

          """,
      }
  })
}

test "14 minutes longer isn't noted, and nor is a start at 122°F" with scenarios {
  with_tool(() => {
    write_file(
      "g.glass",
      glass_file("cool to 700 at 100\ncool to 100 at 600", anneal: "900", scale: "F"),
    )
    write_file(
      "f.firing",
      firing_file("heat to 1000 at 300\nheat to 1140 at 600 hold 10m", start: "122", scale: "F"),
    )
    expect run_command("6mm g.glass --segments 4 --firing f.firing --reads-low 90")
      == CommandResult {
        stdout: """
          Firing schedule for a piece 6mm thick

          Segment  Rate °F/h  Target °F   Hold  Elapsed
                1        300       1050  0h10m    3h34m
                2       full        810  1h00m    4h34m
                3        100        610      -    6h34m
                4        600         10      -    7h34m

          Temperatures are as the controller reads them, 90°F low.
          Segment 2 is the annealing hold.
          Elapsed leaves out the drop to it.
          Stages were merged at the slower rate to fit 4 segments, which adds 0h14m.

          """,
      }
  })
}

test "an option that's given twice is a mistake, and neither value is ignored" with scenarios {
  (option, first, second) = each(
    ("--reads-high", "3", "5"),
    ("--longest-hold", "1.30h", "5h"),
    ("--firing", "missing.firing", "full-fuse.firing"),
  )
  with_tool(() => {
    expect run_command("6mm fusing.glass --segments 8 {option} {first} {option} {second}")
      == bad_option("{option} was given twice")
  })
}

// The options come from the help, so that any which is added later is tried too.
test "no option can be given twice, even with the same value" with scenarios {
  with_tool(() => {
    help = run_command("--help").stdout
    lines = help.lines().filter(line => line.starts_with("  --"))
    expect lines.size >= 10
    for line in lines {
      words = line.words().list()
      option = words[0]
      value = match words[1] {
        "FILE" => "full-fuse.firing"
        "TIME" => "10m"
        else => "8"
      }

      needed = if option == "--segments" { "" } else { " --segments 8" }
      once = "{option} {value} 6mm fusing.glass{needed}"
      expect run_command(once).exit_code != 2
      for again in ["{option} {value}", "{option}={value}"] {
        expect run_command("{once} {again}") == bad_option("{option} was given twice")
      }
    }
  })
}
