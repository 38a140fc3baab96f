// These tests run the real main on a simulated machine.
import server/scenarios { CommandResult, run_command, write_file }

fn with_tool(scene: fn()) { scenarios.run(main, autostart: false, scene) }

fn failure(stderr: Str) -> CommandResult { CommandResult { exit_code: 2, stderr: stderr + "\n" } }

test "files are applied in the order that they're given" with scenarios {
  with_tool(() => {
    write_file("base.dts", `/ { model = "base"; };`)
    write_file("plus.dts", `/ { model = "plus"; };`)
    expect run_command("base.dts plus.dts")
      == CommandResult { stdout: "/dts-v1/;\n\n/ \{\n\tmodel = \"plus\";\n};\n" }
  })
}

test "a reference to a deleted node names both files, and nothing else is printed" with scenarios {
  with_tool(() => {
    write_file("base.dts", `/ { clk: osc {}; uart { clocks = <&clk>; }; };`)
    write_file("lite.dts", "\n  /delete-node/ &clk;")
    expect run_command("base.dts lite.dts") == failure(
      "base.dts:1:35: error: &clk refers to a deleted node, in 'clocks' of /uart\n"
        + "lite.dts:2:3: note: /osc was deleted here"
    )
  })
}

test "a warning doesn't change the exit code" with scenarios {
  with_tool(() => {
    write_file("a.dts", `/ { /delete-node/ x; };`)
    outcome = run_command("a.dts")
    expect outcome.exit_code == 0
    expect outcome.stderr == "a.dts:1:5: warning: / has no child 'x' to delete\n"
  })
}

test "bad input and bad arguments exit with 2" with scenarios {
  with_tool(() => {
    write_file("short.dts", `/ {`)
    write_file("deep.dts", `/ {` + `a{`.repeat(600))
    write_file("latin.dts", [0xe9])
    expect run_command("short.dts")
      == failure("short.dts:1:4: error: expected '}', but found the end of the file")
    expect run_command("deep.dts") == failure("deep.dts:1:1003: error: this is nested too deeply")
    expect run_command("latin.dts") == failure(`dtcombine: "latin.dts": it isn't UTF-8 text`)
    expect run_command("none.dts") == failure(`dtcombine: "none.dts": no such file or folder`)
    expect run_command("").exit_code == 2
  })
}
