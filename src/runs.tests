// Helpers that run the real main on a simulated machine, whose files a test writes first.
// Those that take a text write it to p.dts, and give that as the last layer.
import server/scenarios { CommandResult, run_command, write_file }
import ./helpers { on_one_line }
import ./main

pub fn with_tool(scene: fn()) { scenarios.run(main.main, autostart: false, scene) }

// Returns what a run gives if it stops with this error.
pub fn failure(stderr: Str) -> CommandResult {
  CommandResult { exit_code: 2, stderr: stderr + "\n" }
}

// Returns the tree that a clean run prints, on one line.
pub fn printed_tree(arguments: Str) -> Text {
  outcome = run_command("--only tree {arguments}")
  expect outcome.stderr == "" and outcome.exit_code == 0
  on_one_line(outcome.stdout)
}

pub fn run_on(text: Str, options: Str = "") -> CommandResult {
  write_file("p.dts", text)
  run_command("--only tree {options} p.dts")
}

pub fn tree_of(text: Str, options: Str = "") -> Text {
  write_file("p.dts", text)
  printed_tree("{options} p.dts")
}

// Returns all that's on standard error, from a run that has to stop at an error.
pub fn error_in(text: Str, options: Str = "") -> Text {
  outcome = run_on(text, options)
  expect outcome.exit_code == 2 and outcome.stdout == ""
  outcome.stderr.trim_end()
}

// Returns what's inside the root, after these lines.
pub fn root_of(lines: Str, contents: Str) -> Text {
  tree_of("{lines}\n/ \{ {contents} };").trim_prefix("/ \{ ").trim_suffix(" };")
}
