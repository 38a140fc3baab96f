// The command as a whole: its arguments, what it prints where, and its exit code.
import server/scenarios { CommandResult, run_command, write_file }
import ./helpers { one_cell }
import ./runs { failure, with_tool }

test "files are applied in the order that they're given" with scenarios {
  with_tool(() => {
    write_file("base.dts", `/ { model = "base"; };`)
    write_file("plus.dts", `/ { model = "plus"; };`)
    expect run_command("--only tree base.dts plus.dts")
      == CommandResult { stdout: "/dts-v1/;\n\n/ \{\n\tmodel = \"plus\";\n};\n" }
  })
}

test "a reference to a deleted node names both files, and nothing else is printed" with scenarios {
  with_tool(() => {
    write_file("base.dts", `/ { clk: osc {}; uart { clocks = <&clk>; }; };`)
    write_file("lite.dts", "\n  /delete-node/ &clk;")
    expect run_command("base.dts lite.dts") == failure(
      "base.dts:1:35: error: &clk refers to a deleted node, in 'clocks' of /uart\n"
        + "lite.dts:2:3: note: /osc was deleted here"
    )
  })
}

test "every bad reference is printed" with scenarios {
  with_tool(() => {
    write_file("a.dts", "/ \{ x: a \{};\np = <&x>;\nq = &y; };\n/delete-node/ &x;")
    expect run_command("a.dts") == failure(
      "a.dts:2:6: error: &x refers to a deleted node, in 'p' of /\n"
        + "a.dts:4:1: note: /a was deleted here\n"
        + "a.dts:3:5: error: &y doesn't refer to any node, in 'q' of /"
    )
  })
}

test "a warning doesn't change the exit code" with scenarios {
  with_tool(() => {
    write_file("a.dts", `/ { /delete-node/ x; };`)
    outcome = run_command("a.dts")
    expect outcome.exit_code == 0
    expect outcome.stderr == "a.dts:1:5: warning: / has no child 'x' to delete\n"
  })
}

test "a warning about an address is printed, and doesn't change the exit code" with scenarios {
  with_tool(() => {
    write_file("a.dts", `/ { a { status = "okey"; }; };`)
    expect run_command("--only overlaps a.dts") == CommandResult {
      stdout: "Overlaps: none\n",
      stderr: "a.dts:1:9: warning: /a: its status isn't a known one, so it counts as disabled\n",
    }
  })
}

test "bad input and bad arguments exit with 2" with scenarios {
  with_tool(() => {
    write_file("short.dts", `/ {`)
    write_file("deep.dts", `/ {` + `a{`.repeat(600))
    write_file("latin.dts", [0xe9])
    expect run_command("short.dts")
      == failure("short.dts:1:4: error: expected '}', but found the end of the file")
    expect run_command("deep.dts") == failure("deep.dts:1:1003: error: this is nested too deeply")
    expect run_command("latin.dts") == failure(`dtcombine: "latin.dts": it isn't UTF-8 text`)
    expect run_command("none.dts") == failure(`dtcombine: "none.dts": no such file or folder`)
    expect run_command("").exit_code == 2
  })
}

const crowded_board = """
  / \{ {one_cell}
    rom \{ reg = <0 0x1000>; };
    ram: ram \{ reg = <0xf00 0x1000>; };
    i2c \{ #address-cells = <1>; #size-cells = <0>; rtc \{ reg = <0x68>; status = "disabled"; }; };
  };
  """

test "the tree, the map and the overlaps are printed in turn" with scenarios {
  map = """
    Address map of the processor
      0x00000000-0x00000fff  /rom  a.dts:2
      0x00000f00-0x00001eff  /ram  a.dts:3

    Address map of bus /i2c
      0x00000068-0x00000068  /i2c/rtc  a.dts:4  disabled

    """
  overlaps = """
    Overlaps: 1

    Overlap at 0x00000f00-0x00000fff of the processor
      0x00000000-0x00000fff  /rom  a.dts:2
      0x00000f00-0x00001eff  /ram  a.dts:3

    """

  with_tool(() => {
    write_file("a.dts", crowded_board)
    source = run_command("a.dts --only tree")
    expect source.exit_code == 1 and source.stdout.starts_with("/dts-v1/;")
    expect run_command("a.dts --only map") == CommandResult { exit_code: 1, stdout: map }
    expect run_command("a.dts --only overlaps") == CommandResult { exit_code: 1, stdout: overlaps }
    expect run_command("a.dts")
      == CommandResult { exit_code: 1, stdout: "{source.stdout}\n{map}\n{overlaps}" }
  })
}

test "a layer that moves, disables or deletes a device ends its overlap" with scenarios {
  layer =
    each(`&ram { reg = <0x1000 1>; };`, `&ram { status = "disabled"; };`, "/delete-node/ &ram;")
  with_tool(() => {
    write_file("a.dts", crowded_board + layer)
    expect run_command("a.dts --only overlaps") == CommandResult { stdout: "Overlaps: none\n" }
  })
}

test "an address that can't be read is an error, and not a clean map" with scenarios {
  with_tool(() => {
    write_file("a.dts", crowded_board + "\n&ram \{ reg = <0 0 4>; };")
    expect run_command("a.dts")
      == failure("a.dts:6:8: error: /ram: 'reg' has 3 cells, but each entry takes 1 + 1")
  })
}
