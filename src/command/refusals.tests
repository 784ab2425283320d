// What the command says when the controller can't run a safe schedule.
import server/scenarios { CommandResult, run_command, write_file }
import ../samples { firing_file }
import ./tool { with_tool }

fn refused(verb: Str, thickness: Str, reason: Str) -> CommandResult {
  CommandResult {
    exit_code: 1,
    stderr: "anneal: this controller can't safely {verb} a piece {thickness} thick:\n- {reason}\n",
  }
}

test "a refusal explains itself, and prints no schedule" with scenarios {
  with_tool(() => {
    expect run_command("19mm fusing.glass --segments 8 --slowest-rate 10 --longest-hold 10h")
      == CommandResult {
        exit_code: 1,
        stderr: """
          anneal: this controller can't safely anneal a piece 19mm thick:
          - Its longest hold is 10h00m, but the piece needs 10h02m.
          - Its slowest rate is 10°C/h, but from 482 to 427°C the piece needs 8.277°C/h or slower.

          """,
      }
  })
}

test "one limit is enough for a refusal, and no other is named" with scenarios {
  with_tool(() => {
    expect run_command("19mm fusing.glass --segments 8 --slowest-rate 10") == refused(
      "anneal",
      "19mm",
      "Its slowest rate is 10°C/h, but from 482 to 427°C the piece needs 8.277°C/h or slower.",
    )
    expect run_command("19mm fusing.glass --segments 8 --longest-hold 600m")
      == refused("anneal", "19mm", "Its longest hold is 10h00m, but the piece needs 10h02m.")
  })
}

test "a firing that doesn't fit is refused, with the segments that it needs" with scenarios {
  with_tool(() => {
    reason = "but the firing needs 4 segments, even with every merge."
    expect run_command("12mm fusing.glass --segments 3 --firing full-fuse.firing")
      == refused("fire", "12mm", "It takes only 3 segments, {reason}")
    expect run_command("12mm fusing.glass --segments 1 --firing full-fuse.firing")
      == refused("fire", "12mm", "It takes only 1 segment, {reason}")
  })
}

test "a heating target is never rounded" with scenarios {
  with_tool(() => {
    write_file("x", firing_file("heat to 540 at 222\nheat to 804 at 333 hold 10m"))
    expect run_command("6mm fusing.glass --segments 8 --temperature-step 5 --firing x")
      == refused("fire", "6mm", "Its targets are multiples of 5°C, but the firing heats to 804°C.")
  })
}

test "a target that would fall below zero is refused" with scenarios {
  with_tool(() => {
    expect run_command("12mm fusing.glass --segments 4 --reads-low 22") == CommandResult {
      exit_code: 1,
      stderr: """
        anneal: this controller can't safely anneal a piece 12mm thick:
        - It reads 22°C low, so the target for 21°C would be below zero.

        """,
    }
  })
}

test "a heating target below zero is refused, though a merge would leave it out" with scenarios {
  with_tool(() => {
    write_file("f.firing", firing_file("heat to 10 at 222\nheat to 804 at 222", start: "5"))
    expect run_command("6mm fusing.glass --segments 3 --firing f.firing --reads-low 15")
      == refused("fire", "6mm", "It reads 15°C low, so the target for 10°C would be below zero.")
  })
}
