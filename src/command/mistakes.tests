// Mistakes in the user's files.
import server/scenarios { run_command, write_file }
import ../samples { firing_file, glass_file }
import ./tool { bad_input, bad_option, with_tool }

test "a bad glass file is refused" with scenarios {
  with_tool(() => {
    expect run_command("6mm x --segments 3") == bad_input("\"x\": no such file or folder")
    write_file("x", "")
    expect run_command("6mm x --segments 3") == bad_input("x: a line like `scale C` is missing")
    write_file("x", "\nscale K")
    expect run_command("6mm x --segments 3") == bad_input("x:2: the scale must be C or F")
  })
}

test "a bad firing file is named, with the line if there is one" with scenarios {
  with_tool(() => {
    command = "6mm fusing.glass --segments 8 --firing f.firing"
    expect run_command(command) == bad_input("\"f.firing\": no such file or folder")
    write_file("f.firing", "")
    expect run_command(command) == bad_input("f.firing: a line like `scale C` is missing")
    write_file("f.firing", "\nscale F")
    expect run_command(command)
      == bad_input("f.firing:2: the scale must be C, as in the glass file")
    write_file("f.firing", firing_file("heat to 480 at 222"))
    expect run_command(command) == bad_input(
      "f.firing:4: the last stage has to end at or above 482, the annealing temperature"
    )
  })
}

test "a hold with a decimal point is a mistake, in the file or in an option" with scenarios {
  hold = each("1.30h", "1.5h", "9.5h", "90.0m")
  advice = "must be a whole number of minutes from 1m to 10000h, written like 90m, 2h or 1h30m; "
    + "a hold takes no decimal point"
  with_tool(() => {
    write_file("x", glass_file("cool to 21 at 83", hold: hold))
    expect run_command("6mm x --segments 4") == bad_input("x:4: the hold {advice}")
    for option in ["--hold-step", "--longest-hold"] {
      expect run_command("6mm fusing.glass --segments 4 {option} {hold}")
        == bad_option("{option} {advice}")
    }
  })
}
