// The command line: what each option does, its default, and what makes it a mistake.
import server/scenarios { CommandResult, run_command, write_file }
import ../samples { glass_file }
import ../units
import ./tool { bad_option, with_tool }

test "each option reaches the schedule, in the file's own degrees" with scenarios {
  with_tool(() => {
    write_file(
      "f.glass",
      glass_file(
        "cool to 803 at 150\ncool to 72 at 900",
        anneal: "901",
        scale: "F",
        reference: "0.25in",
      ),
    )
    options = "--temperature-step 5 --rate-step 0.1 --fastest-rate 99.95 --hold-step 25m"
    expect run_command("0.75in f.glass --segments 8 {options}").stdout.lines()[2..6].join("\n")
      == """
        Segment  Rate °F/h  Target °F   Hold  Elapsed
              1       full        905  9h10m    9h10m
              2       16.6        800      -   15h30m
              3       99.9         70      -   22h48m
        """
  })
}

test "a piece in inches is scaled from a reference in millimeters, to the given steps"
    with scenarios {
  with_tool(() => {
    expect run_command("0.75in fusing.glass --segments 8 --rate-step 0.1 --hold-step 5m")
      == CommandResult {
        stdout: """
          Annealing schedule for a piece 0.75in thick

          Segment  Rate °C/h  Target °C    Hold  Elapsed
                1       full        482  10h05m   10h05m
                2        8.2        427       -   16h47m
                3       14.8        371       -   20h34m
                4       49.6         21       -   27h38m

          Segment 1 is for glass that's already at 482°C or hotter.
          Don't heat cold glass with it.

          """,
      }
  })
}

test "steps are 1, and the limits are 9999 an hour and 99h59m, unless they're given"
    with scenarios {
  with_tool(() => {
    expect run_command("1.2mm fusing.glass --segments 8").stdout.lines()[3..7].join("\n") == """
            1       full        482  0h03m    0h03m
            2       2075        427      -    0h05m
            3       3750        371      -    0h05m
            4       9999         21      -    0h08m
      """
    expect run_command("60mm fusing.glass --segments 8").stderr
      .contains("Its longest hold is 99h59m, but the piece needs 100h00m.")
  })
}

test "targets are whole degrees unless a step is given, and a last target of 50°C isn't hot"
    with scenarios {
  with_tool(() => {
    write_file("g.glass", glass_file("cool to 427 at 83\ncool to 50.6 at 150", anneal: "482.3"))
    expect run_command("6mm g.glass --segments 4") == CommandResult {
      stdout: """
        Annealing schedule for a piece 6mm thick

        Segment  Rate °C/h  Target °C   Hold  Elapsed
              1       full        483  1h00m    1h00m
              2         83        427      -    1h40m
              3        150         50      -    4h11m

        Segment 1 is for glass that's already at 483°C or hotter.
        Don't heat cold glass with it.
        The hold is at 483°C, not 482.3°C, to fit the controller's steps.
        The last target is 50°C, not 50.6°C, to fit the controller's steps.

        """,
    }
  })
}

test "the slowest rate is one step unless it's given" with scenarios {
  with_tool(() => {
    expect run_command("19mm fusing.glass --segments 8 --rate-step 9").stderr
      .contains("slowest rate is 9°C/h")
  })
}

test "a bad command line is refused" with scenarios {
  with_tool(() => {
    expect run_command("19 fusing.glass --segments 3")
      == bad_option("THICKNESS must be {units.thickness_form}")
    expect run_command("19mm fusing.glass") == bad_option("--segments is needed")
    expect run_command("19mm fusing.glass --segments 0")
      == bad_option("--segments must be at least 1")

    valid = "19mm fusing.glass --segments 3"
    expect run_command("{valid} --hold-step 5")
      == bad_option("--hold-step must be {units.hold_form}")
    expect run_command("{valid} --rate-step 2 --slowest-rate 3")
      == bad_option("--slowest-rate has to be a multiple of --rate-step")
    expect run_command("{valid} --rate-step 5 --fastest-rate 4")
      == bad_option("--fastest-rate is below the slowest rate")
  })
}

test "an option that's given twice is a mistake, and neither value is ignored" with scenarios {
  (option, first, second) = each(
    ("--reads-high", "3", "5"),
    ("--longest-hold", "1.30h", "5h"),
    ("--firing", "missing.firing", "full-fuse.firing"),
  )
  with_tool(() => {
    expect run_command("6mm fusing.glass --segments 8 {option} {first} {option} {second}")
      == bad_option("{option} was given twice")
  })
}

// The options come from the help, so that any which is added later is tried too.
test "no option can be given twice, even with the same value" with scenarios {
  with_tool(() => {
    help = run_command("--help").stdout
    lines = help.lines().filter(line => line.starts_with("  --"))
    expect lines.size >= 10
    for line in lines {
      words = line.words().list()
      option = words[0]
      value = match words[1] {
        "FILE" => "full-fuse.firing"
        "TIME" => "10m"
        else => "8"
      }

      needed = if option == "--segments" { "" } else { " --segments 8" }
      once = "{option} {value} 6mm fusing.glass{needed}"
      expect run_command(once).exit_code != 2
      for again in ["{option} {value}", "{option}={value}"] {
        expect run_command("{once} {again}") == bad_option("{option} was given twice")
      }
    }
  })
}
