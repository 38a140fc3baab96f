// Helpers that run the real main on a simulated machine, with one source in p.dts.
import server/scenarios { CommandResult, run_command, write_file }
import ./main

pub fn with_tool(scene: fn()) { scenarios.run(main.main, autostart: false, scene) }

pub fn run_on(text: Str, options: Str = "") -> CommandResult {
  write_file("p.dts", text)
  run_command("--only tree {options} p.dts")
}

// Returns the printed tree on one line, without its header.
pub fn tree_of(text: Str, options: Str = "") -> Text {
  outcome = run_on(text, options)
  expect outcome.stderr == "" and outcome.exit_code == 0
  outcome.stdout.words().list()[1..].join(" ")
}

pub fn error_in(text: Str, options: Str = "") -> Text {
  outcome = run_on(text, options)
  expect outcome.exit_code == 2 and outcome.stdout == ""
  outcome.stderr.trim_end()
}

// Returns what's inside the root, after these lines.
pub fn root_of(lines: Str, contents: Str) -> Text {
  tree_of("{lines}\n/ \{ {contents} };").trim_prefix("/ \{ ").trim_suffix(" };")
}
