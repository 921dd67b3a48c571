// Helpers for the tests that run the real main on a simulated machine.
import server/scenarios { CommandResult, run_command }
import ./main

pub fn play(scene: fn()) { scenarios.run(main.main, autostart: false, scene) }

// Runs a command that has to succeed, and returns what it printed.
pub fn run(command: Str, input: Str = "") -> Text {
  result = run_command(command, input: input)
  expect result.stderr == "" and result.exit_code == 0
  result.stdout
}

pub fn failure(exit_code: Int, message: Str) -> CommandResult {
  CommandResult { exit_code, stderr: "rewind: {message}\n" }
}

// Returns edits that set the rows from item-FROM up to item-TO to values of the largest size, so
// that a few rows make many pages.
pub fn large_rows(from: Int, to: Int, fill: Str) -> Text {
  var lines = ""
  for i in from..to { lines.add("set item-{i.zero_pad(3)} {fill.repeat(1000)}\n") }
  lines
}
