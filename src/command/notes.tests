// The notes under the table.
import server/scenarios { CommandResult, run_command, write_file }
import ../samples { firing_file, glass_file }
import ./tool { with_tool }

test "a firing that starts hot says so" with scenarios {
  with_tool(() => {
    write_file("f.firing", firing_file("heat to 804 at 333 hold 10m", start: "482"))
    expect run_command("50mm fusing.glass --segments 6 --firing f.firing") == CommandResult {
      stdout: """
        Firing schedule for a piece 50mm thick

        Segment  Rate °C/h  Target °C    Hold  Elapsed
              1        333        804   0h10m    1h08m
              2       full        482  69h27m   70h35m
              3          1        427       -  125h35m
              4          2        371       -  153h35m
              5          7         21       -  203h35m

        Segment 1 is for glass that's already at 482°C or hotter.
        Don't heat cold glass with it.
        Segment 2 is the annealing hold.
        Elapsed leaves out the drop to it.

        """,
    }
  })
}

test "a merge that keeps the glass hot for hours says so" with scenarios {
  with_tool(() => {
    expect run_command("25mm fusing.glass --segments 5 --firing full-fuse.firing")
      == CommandResult {
        stdout: """
          Firing schedule for a piece 25mm thick

          Segment  Rate °C/h  Target °C    Hold  Elapsed
                1          9        677   0h30m   73h23m
                2        333        804   0h10m   73h56m
                3       full        482  17h22m   91h18m
                4          4        371       -  119h03m
                5         28         21       -  131h33m

          Segment 3 is the annealing hold.
          Elapsed leaves out the drop to it.
          Stages were merged at the slower rate to fit 5 segments, which adds 32h48m.
          Merging keeps the glass above 482°C for 16h35m longer, which may change its shape.

          """,
      }
  })
}

test "15 minutes longer is noted, and so is a start at 60°C, as the controller reads them"
    with scenarios {
  with_tool(() => {
    write_file("g.glass", glass_file("cool to 360 at 60\ncool to 20 at 400", anneal: "480"))
    write_file(
      "f.firing",
      firing_file("heat to 540 at 240\nheat to 660 at 480 hold 10m", start: "60"),
    )
    expect run_command("6mm g.glass --segments 4 --firing f.firing --reads-high 50")
      == CommandResult {
        stdout: """
          Firing schedule for a piece 6mm thick

          Segment  Rate °C/h  Target °C   Hold  Elapsed
                1        240        710  0h10m    2h40m
                2       full        530  1h00m    3h40m
                3         60        410      -    5h40m
                4        400         70      -    6h31m

          Temperatures are as the controller reads them, 50°C high.
          Segment 1 is for glass that's already at 110°C or hotter.
          Don't heat cold glass with it.
          Segment 2 is the annealing hold.
          Elapsed leaves out the drop to it.
          Stages were merged at the slower rate to fit 4 segments, which adds 0h15m.
          Merging keeps the glass above 530°C for 0h15m longer, which may change its shape.

          """,
      }
  })
}

test "14 minutes longer isn't noted, and nor is a start at 122°F" with scenarios {
  with_tool(() => {
    write_file(
      "g.glass",
      glass_file("cool to 700 at 100\ncool to 100 at 600", anneal: "900", scale: "F"),
    )
    write_file(
      "f.firing",
      firing_file("heat to 1000 at 300\nheat to 1140 at 600 hold 10m", start: "122", scale: "F"),
    )
    expect run_command("6mm g.glass --segments 4 --firing f.firing --reads-low 90")
      == CommandResult {
        stdout: """
          Firing schedule for a piece 6mm thick

          Segment  Rate °F/h  Target °F   Hold  Elapsed
                1        300       1050  0h10m    3h34m
                2       full        810  1h00m    4h34m
                3        100        610      -    6h34m
                4        600         10      -    7h34m

          Temperatures are as the controller reads them, 90°F low.
          Segment 2 is the annealing hold.
          Elapsed leaves out the drop to it.
          Stages were merged at the slower rate to fit 4 segments, which adds 0h14m.

          """,
      }
  })
}

test "a cooling merge isn't noted as keeping the glass hot, even from a hold that's rounded up"
    with scenarios {
  with_tool(() => {
    write_file("g.glass", glass_file("cool to 450 at 300\ncool to 400 at 30\ncool to 25 at 375"))
    write_file("f.firing", firing_file("heat to 800 at 310 hold 10m", start: "25"))
    expect run_command("6mm g.glass --segments 4 --temperature-step 25 --firing f.firing")
      == CommandResult {
        stdout: """
          Firing schedule for a piece 6mm thick

          Segment  Rate °C/h  Target °C   Hold  Elapsed
                1        310        800  0h10m    2h40m
                2       full        500  1h00m    3h40m
                3         30        400      -    7h00m
                4        375         25      -    8h00m

          Segment 2 is the annealing hold.
          Elapsed leaves out the drop to it.
          Stages were merged at the slower rate to fit 4 segments, which adds 1h30m.
          The hold is at 500°C, not 482°C, to fit the controller's steps.

          """,
      }
  })
}

test "a coarse step that moves the first and last targets is noted" with scenarios {
  with_tool(() => {
    expect run_command("18mm fusing.glass --segments 8 --temperature-step 25") == CommandResult {
      stdout: """
        Annealing schedule for a piece 18mm thick

        Segment  Rate °C/h  Target °C   Hold  Elapsed
              1       full        500  9h00m    9h00m
              2          9        425      -   17h20m
              3         16        350      -   22h01m
              4         55          0      -   28h23m

        Segment 1 is for glass that's already at 500°C or hotter.
        Don't heat cold glass with it.
        The hold is at 500°C, not 482°C, to fit the controller's steps.
        The last target is 0°C, not 21°C, to fit the controller's steps.

        """,
    }
  })
}

test "a file that has lost its last stages is noted as ending hot" with scenarios {
  with_tool(() => {
    write_file("g.glass", glass_file("cool to 427 at 83"))
    expect run_command("18mm g.glass --segments 8") == CommandResult {
      stdout: """
        Annealing schedule for a piece 18mm thick

        Segment  Rate °C/h  Target °C   Hold  Elapsed
              1       full        482  9h00m    9h00m
              2          9        427      -   15h07m

        Segment 1 is for glass that's already at 482°C or hotter.
        Don't heat cold glass with it.
        The schedule ends at 427°C. Nothing controls the cooling below that.

        """,
    }
  })
}

test "a piece that's thinner than the reference is noted" with scenarios {
  with_tool(() => {
    expect run_command("3mm fusing.glass --segments 8") == CommandResult {
      stdout: """
        Annealing schedule for a piece 3mm thick

        Segment  Rate °C/h  Target °C   Hold  Elapsed
              1       full        482  0h15m    0h15m
              2        332        427      -    0h25m
              3        600        371      -    0h31m
              4       2000         21      -    0h41m

        Segment 1 is for glass that's already at 482°C or hotter.
        Don't heat cold glass with it.
        This piece is thinner than the 6mm reference. Check that the figures scale down.

        """,
    }
  })
}

test "6.35mm isn't thinner than 0.25in, and 122°F isn't hot" with scenarios {
  with_tool(() => {
    write_file(
      "g.glass",
      glass_file(
        "cool to 800 at 150\ncool to 700 at 270\ncool to 122 at 900",
        anneal: "900",
        scale: "F",
        reference: "0.25in",
      ),
    )
    expect run_command("6.35mm g.glass --segments 4") == CommandResult {
      stdout: """
        Annealing schedule for a piece 6.35mm thick

        Segment  Rate °F/h  Target °F   Hold  Elapsed
              1       full        900  1h00m    1h00m
              2        150        800      -    1h40m
              3        270        700      -    2h02m
              4        900        122      -    2h41m

        Segment 1 is for glass that's already at 900°F or hotter.
        Don't heat cold glass with it.

        """,
    }
  })
}

test "all four notes follow the one about merging, in order and in the file's units"
    with scenarios {
  with_tool(() => {
    write_file(
      "g.glass",
      glass_file(
        "cool to 800 at 150\ncool to 700 at 270\ncool to 128 at 900",
        anneal: "901",
        scale: "F",
        reference: "0.25in",
      ),
    )
    expect run_command("5mm g.glass --segments 3 --temperature-step 5") == CommandResult {
      stdout: """
        Annealing schedule for a piece 5mm thick

        Segment  Rate °F/h  Target °F   Hold  Elapsed
              1       full        905  0h38m    0h38m
              2        241        700      -    1h29m
              3       1451        125      -    1h53m

        Segment 1 is for glass that's already at 905°F or hotter.
        Don't heat cold glass with it.
        Stages were merged at the slower rate to fit 3 segments, which adds 0h11m.
        The hold is at 905°F, not 901°F, to fit the controller's steps.
        The last target is 125°F, not 128°F, to fit the controller's steps.
        The schedule ends at 125°F. Nothing controls the cooling below that.
        This piece is thinner than the 0.25in reference. Check that the figures scale down.

        """,
    }
  })
}
