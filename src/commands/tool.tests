// Runs the real main on a simulated machine, for the tests in this folder.
import json
import server/scenarios { CommandResult, run_command }
import ../corridor { Corridor }
import ../main
import ./corridors { two_lights_json }

// The machine has examples/two-lights.json as in.json.
pub fn with_tool(scene: fn()) {
  scenarios.run(main.main, autostart: false, files: [("in.json", two_lights_json)], scene)
}

// Runs a command with the corridor's JSON as its standard input.
pub fn run_on(corridor: Corridor, command: Str) -> CommandResult {
  run_command(command, input: json.encode(corridor))
}

pub fn printed(text: Str) -> CommandResult { CommandResult { stdout: "{text}\n" } }

pub fn refused(exit_code: u8, message: Str) -> CommandResult {
  CommandResult { exit_code, stderr: "green-lights: {message}\n" }
}
