// These tests run the real main on a simulated machine.
import server/scenarios { CommandResult, run_command, write_file }
import ./main

fn with_tool(scene: fn()) { scenarios.run(main.main, autostart: false, scene) }

fn run_on(text: Str, options: Str) -> CommandResult {
  write_file("p.dts", text)
  run_command("--only tree {options} p.dts")
}

// Returns the printed tree on one line, without its header.
fn tree_of(text: Str, options: Str = "") -> Text {
  outcome = run_on(text, options)
  expect outcome.stderr == "" and outcome.exit_code == 0
  outcome.stdout.words().list()[1..].join(" ")
}

fn error_in(text: Str, options: Str = "") -> Text {
  outcome = run_on(text, options)
  expect outcome.exit_code == 2 and outcome.stdout == ""
  outcome.stderr.trim_end()
}

test "an include is found wherever the parser sees one, and nowhere else" with scenarios {
  with_tool(() => {
    write_file("a", "a;")
    write_file("b", "b;")
    expect tree_of(
      `/ { /* #include "x" */ p = "/include/ \"x\"", <'"'>; #include"a"#include < b > };`,
      "-I .",
    ) == `/ { p = "/include/ \"x\"", <0x22>; a; b; };`
    expect tree_of(`/ { *n { include {}; }; }; &{/*n/include/} { /include/ /* c */ "a" };`)
      == `/ { *n { include { a; }; }; };`
  })
}

test "an include that fails doesn't come before an earlier mistake" with scenarios {
  with_tool(() => {
    expect error_in(`&x {}; /include/ "missing"`)
      == "p.dts:1:1: error: &x doesn't refer to any node"
    expect error_in(`/ { /delete-node/ a; }; /include/ "missing" &x {};`)
      == "p.dts:1:5: warning: / has no child 'a' to delete\n"
        + `p.dts:1:25: error: can't find "missing"`
    expect error_in(`/include/ "missing" / { a = <1> };`)
      == "p.dts:1:33: error: expected ';', but found '}'"
  })
}
