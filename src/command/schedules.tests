// The schedules that the command prints.
import server/scenarios { CommandResult, run_command, start_command, write_file }
import ../samples { firing_file, glass_file }
import ./tool { with_tool }

test "prints a schedule" with scenarios {
  with_tool(() => {
    expect run_command("19mm fusing.glass --segments 3") == CommandResult {
      stdout: """
        Annealing schedule for a piece 19mm thick

        Segment  Rate °C/h  Target °C    Hold  Elapsed
              1       full        482  10h02m   10h02m
              2          8        371       -   23h55m
              3         49         21       -   31h03m

        Segment 1 is for glass that's already at 482°C or hotter.
        Don't heat cold glass with it.
        Stages were merged at the slower rate to fit 3 segments, which adds 3h00m.

        """,
    }
  })
}

test "a slow stage that's narrower than a step gets the whole step, and no note" with scenarios {
  with_tool(() => {
    write_file(
      "g.glass",
      glass_file("cool to 456 at 50\ncool to 454 at 5\ncool to 20 at 60", anneal: "500"),
    )
    expect run_command("6mm g.glass --segments 4 --temperature-step 10") == CommandResult {
      stdout: """
        Annealing schedule for a piece 6mm thick

        Segment  Rate °C/h  Target °C   Hold  Elapsed
              1       full        500  1h00m    1h00m
              2         50        460      -    1h48m
              3          5        450      -    3h48m
              4         60         20      -   10h58m

        Segment 1 is for glass that's already at 500°C or hotter.
        Don't heat cold glass with it.

        """,
    }
  })
}

test "prints a whole firing" with scenarios {
  with_tool(() => {
    expect run_command("12mm fusing.glass --segments 8 --firing full-fuse.firing")
      == CommandResult {
        stdout: """
          Firing schedule for a piece 12mm thick

          Segment  Rate °C/h  Target °C   Hold  Elapsed
                1         41        150      -    3h09m
                2         55        538      -   10h12m
                3        333        677  0h30m   11h07m
                4        333        804  0h10m   11h40m
                5       full        482  4h00m   15h40m
                6         20        427      -   18h25m
                7         37        371      -   19h56m
                8        125         21      -   22h44m

          Segment 5 is the annealing hold.
          Elapsed leaves out the drop to it.

          """,
      }
  })
}

test "heating and cooling stages merge together to fit" with scenarios {
  with_tool(() => {
    expect run_command("12mm fusing.glass --segments 6 --firing full-fuse.firing")
      == CommandResult {
        stdout: """
          Firing schedule for a piece 12mm thick

          Segment  Rate °C/h  Target °C   Hold  Elapsed
                1         41        150      -    3h09m
                2         55        677  0h30m   13h14m
                3        333        804  0h10m   13h47m
                4       full        482  4h00m   17h47m
                5         20        371      -   23h20m
                6        125         21      -   26h08m

          Segment 4 is the annealing hold.
          Elapsed leaves out the drop to it.
          Stages were merged at the slower rate to fit 6 segments, which adds 3h24m.
          Merging keeps the glass above 482°C for 2h07m longer, which may change its shape.

          """,
      }
  })
}

test "in a tie, the cooling keeps its segments, and the earlier heating stages merge"
    with scenarios {
  with_tool(() => {
    write_file(
      "g.glass",
      glass_file("cool to 420 at 60\ncool to 360 at 120\ncool to 20 at 400", anneal: "480"),
    )
    write_file(
      "f.firing",
      firing_file(
        "heat to 140 at 120\nheat to 260 at 240\nheat to 500 at 120\nheat to 800 at 600 hold 10m",
        start: "20",
      ),
    )
    expect run_command("6mm g.glass --segments 7 --firing f.firing") == CommandResult {
      stdout: """
        Firing schedule for a piece 6mm thick

        Segment  Rate °C/h  Target °C   Hold  Elapsed
              1        120        260      -    2h00m
              2        120        500      -    4h00m
              3        600        800  0h10m    4h40m
              4       full        480  1h00m    5h40m
              5         60        420      -    6h40m
              6        120        360      -    7h10m
              7        400         20      -    8h01m

        Segment 4 is the annealing hold.
        Elapsed leaves out the drop to it.
        Stages were merged at the slower rate to fit 7 segments, which adds 0h30m.

        """,
    }
  })
}

test "a thin piece is heated as written, up to the fastest rate" with scenarios {
  with_tool(() => {
    write_file(
      "g.glass",
      glass_file("cool to 700 at 100\ncool to 70 at 900", anneal: "900", scale: "F"),
    )
    write_file(
      "f.firing",
      firing_file(
        "heat to 900 at 400\nheat to 1225 at 600 hold 45m\nheat to 1490 at 9999 hold 10m",
        start: "68",
        scale: "F",
        reference: "0.25in",
      ),
    )
    expect run_command("3mm g.glass --segments 9 --fastest-rate 999 --firing f.firing")
      == CommandResult {
        stdout: """
          Firing schedule for a piece 3mm thick

          Segment  Rate °F/h  Target °F   Hold  Elapsed
                1        400        900      -    2h05m
                2        600       1225  0h45m    3h22m
                3        999       1490  0h10m    3h48m
                4       full        900  0h15m    4h03m
                5        400        700      -    4h33m
                6        999         70      -    5h11m

          Segment 4 is the annealing hold.
          Elapsed leaves out the drop to it.
          This piece is thinner than the 6mm reference. Check that the figures scale down.

          """,
      }
  })
}

test "cold beads are heated straight to the annealing hold" with scenarios {
  with_tool(() => {
    write_file("f.firing", firing_file("heat to 485 at 220", reference: "10mm"))
    expect run_command("12mm fusing.glass --segments 2 --temperature-step 5 --firing f.firing")
      == CommandResult {
        stdout: """
          Firing schedule for a piece 12mm thick

          Segment  Rate °C/h  Target °C   Hold  Elapsed
                1        152        485  4h00m    7h03m
                2         20         20      -   30h18m

          Segment 1 is the annealing hold.
          Stages were merged at the slower rate to fit 2 segments, which adds 15h58m.
          The hold is at 485°C, not 482°C, to fit the controller's steps.
          The last target is 20°C, not 21°C, to fit the controller's steps.

          """,
      }
  })
}

test "a firing's own hold at the annealing temperature is followed by the annealing hold"
    with scenarios {
  with_tool(() => {
    write_file("f.firing", firing_file("heat to 482 at 230 hold 5m", start: "22"))
    expect run_command("6mm fusing.glass --segments 5 --firing f.firing") == CommandResult {
      stdout: """
        Firing schedule for a piece 6mm thick

        Segment  Rate °C/h  Target °C   Hold  Elapsed
              1        230        482  0h05m    2h05m
              2       full        482  1h00m    3h05m
              3         83        427      -    3h45m
              4        150        371      -    4h07m
              5        500         21      -    4h49m

        Segment 2 is the annealing hold.
        Elapsed leaves out the drop to it.

        """,
    }
  })
}

test "a schedule that can't be written doesn't end in success" with scenarios {
  with_tool(() => {
    process = start_command("6mm fusing.glass --segments 3")
    process.close_output()
    expect process.wait_for_exit(1m) == 3
  })
}
