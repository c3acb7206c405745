// Runs the real main on a simulated machine, for main.tests and the main_*.tests files.
import server/scenarios { CommandResult, run_command }
import ./main

// Each run gets a new machine, which has these files.
pub fn run_tool(arguments: Str, input: Str = "", files: [(Str, [u8])] = []) -> CommandResult {
  var ended = CommandResult {}
  scenarios.run(main.main, autostart: false, files: files, () => {
    ended = run_command(arguments, input: input)
  })

  ended
}

// How a run ends if it prints this message and nothing else.
pub fn error_exit(exit_code: u8, message: Str) -> CommandResult {
  CommandResult { exit_code, stderr: "fieldgroups: {message}\n" }
}
