// The tests in this folder run the real main on a simulated machine, which has the example files.
import server/scenarios { CommandResult, write_file }
import ../main

const example_glass: [u8] = embed "../../examples/fusing.glass"
const example_firing: [u8] = embed "../../examples/full-fuse.firing"

pub fn with_tool(scene: fn()) {
  scenarios.run(main.main, autostart: false, () => {
    write_file("fusing.glass", example_glass)
    write_file("full-fuse.firing", example_firing)
    scene()
  })
}

pub fn bad_input(message: Str) -> CommandResult {
  CommandResult { exit_code: 2, stderr: "anneal: {message}\n" }
}

pub fn bad_option(message: Str) -> CommandResult { bad_input("{message} (see --help)") }
