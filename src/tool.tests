// Runs the real main on a simulated machine, for tests that need no mail service.
import server/scenarios { CommandResult, run_command }
import ./main

with scenarios

pub fn run_tool(command: Str, input: Str) -> CommandResult {
  var ended = CommandResult {}
  scenarios.run(main.main, autostart: false, () => { ended = run_command(command, input: input) })
  ended
}
