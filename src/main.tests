// These tests run the real main on a simulated machine.
import server/scenarios { CommandResult, run_command, write_file }
import ./helpers { one_cell }
import ./runs { failure, printed_tree, with_tool }

test "files are applied in the order that they're given" with scenarios {
  with_tool(() => {
    write_file("base.dts", `/ { model = "base"; };`)
    write_file("plus.dts", `/ { model = "plus"; };`)
    expect run_command("--only tree base.dts plus.dts")
      == CommandResult { stdout: "/dts-v1/;\n\n/ \{\n\tmodel = \"plus\";\n};\n" }
  })
}

test "a reference to a deleted node names both files, and nothing else is printed" with scenarios {
  with_tool(() => {
    write_file("base.dts", `/ { clk: osc {}; uart { clocks = <&clk>; }; };`)
    write_file("lite.dts", "\n  /delete-node/ &clk;")
    expect run_command("base.dts lite.dts") == failure(
      "base.dts:1:35: error: &clk refers to a deleted node, in 'clocks' of /uart\n"
        + "lite.dts:2:3: note: /osc was deleted here"
    )
  })
}

test "every bad reference is printed" with scenarios {
  with_tool(() => {
    write_file("a.dts", "/ \{ x: a \{};\np = <&x>;\nq = &y; };\n/delete-node/ &x;")
    expect run_command("a.dts") == failure(
      "a.dts:2:6: error: &x refers to a deleted node, in 'p' of /\n"
        + "a.dts:4:1: note: /a was deleted here\n"
        + "a.dts:3:5: error: &y doesn't refer to any node, in 'q' of /"
    )
  })
}

test "a warning doesn't change the exit code" with scenarios {
  with_tool(() => {
    write_file("a.dts", `/ { /delete-node/ x; };`)
    outcome = run_command("a.dts")
    expect outcome.exit_code == 0
    expect outcome.stderr == "a.dts:1:5: warning: / has no child 'x' to delete\n"
  })
}

test "a console whose alias was never defined gets a warning" with scenarios {
  console = each("stdout-path", "stdin-path", "linux,stdout-path")
  with_tool(() => {
    write_file("base.dts", `/ { u: u@0 {}; aliases { serial0 = &u; }; };`)
    write_file("console.dts", "/ \{ chosen \{ {console} = \"serial0:115200\"; }; };")
    stdout = "Overlaps: none\n"
    expect run_command("--only overlaps base.dts console.dts") == CommandResult { stdout }
    expect run_command("--only overlaps console.dts") == CommandResult {
      stdout,
      stderr: "console.dts:1:14: warning: there's no alias 'serial0', for '{console}' of /chosen\n",
    }
  })
}

const console_board = """
  /dts-v1/;
  / \{
  \t#address-cells = <1>;
  \t#size-cells = <1>;
  \taliases \{ serial0 = &uart0; };
  \tchosen \{ stdout-path = "serial0:115200"; };
  \tuart0: serial@1000 \{ reg = <0x1000 0x100>; };
  \tuart1: serial@2000 \{ reg = <0x2000 0x100>; };
  };
  """

// Each layer is on a line of its own, after the line that includes the board.
fn run_on_console_board(layers: [Str]) -> CommandResult {
  write_file("board.dtsi", console_board)
  write_file("p.dts", "/include/ \"board.dtsi\"\n" + layers.join("\n"))
  run_command("--only map p.dts")
}

const lost_console =
  "board.dtsi:6:11: error: 'serial0' refers to a deleted alias, in 'stdout-path' of /chosen\n"

const delete_alias = `&{/aliases} { /delete-property/ serial0; };`

test "a console doesn't outlive its alias and its UART" with scenarios {
  with_tool(() => {
    expect run_on_console_board(["/delete-node/ &uart0;", delete_alias]) == failure(
      lost_console
        + "p.dts:3:15: note: the alias 'serial0' was deleted here\n"
        + "p.dts:2:1: note: /serial@1000 was deleted here"
    )
  })
}

test "a console doesn't outlive /aliases, even if its UART is still there" with scenarios {
  later = each("", `/ { aliases { serial1 = &uart1; }; };`)
  with_tool(() => {
    expect run_on_console_board([`/delete-node/ &{/aliases};`, later])
      == failure(lost_console + "p.dts:2:1: note: the alias 'serial0' was deleted here")
  })
}

test "a console's deleted alias is listed with the other bad references" with scenarios {
  with_tool(() => {
    expect run_on_console_board([delete_alias, `/ { p = &x; }; &uart1 { q = &y; };`]) == failure(
      "p.dts:3:9: error: &x doesn't refer to any node, in 'p' of /\n"
        + lost_console
        + "p.dts:2:15: note: the alias 'serial0' was deleted here\n"
        + "p.dts:3:29: error: &y doesn't refer to any node, in 'q' of /serial@2000"
    )
  })
}

test "a later layer can define the alias again, or change or delete the console" with scenarios {
  mend = each(
    `&{/aliases} { serial0 = &uart1; };`,
    `&{/chosen} { stdout-path = "/serial@2000"; };`,
    `&{/chosen} { /delete-property/ stdout-path; };`,
  )
  keyboard = `&{/chosen} { stdin-path = "keyboard"; };`
  with_tool(() => {
    expect run_on_console_board(["/delete-node/ &uart0;", delete_alias, mend, keyboard])
      == CommandResult {
        stdout: "Address map of the processor\n"
          + "  0x00002000-0x000020ff  /serial@2000  board.dtsi:8\n",
        stderr: "p.dts:5:14: warning: there's no alias 'keyboard', for 'stdin-path' of /chosen\n",
      }
  })
}

test "a console that's a path, or is below an alias that's there, gets no warning" with scenarios {
  chosen = "chosen \{ stdout-path = \"{each("/soc/u:9600", "bus/u:9600")}\"; };"
  with_tool(() => {
    write_file("a.dts", `/ { soc { u {}; }; aliases { bus = "/soc"; };` + chosen + "};")
    expect run_command("--only overlaps a.dts") == CommandResult { stdout: "Overlaps: none\n" }
  })
}

test "a warning about an address is printed, and doesn't change the exit code" with scenarios {
  with_tool(() => {
    write_file("a.dts", `/ { a { status = "okey"; }; };`)
    expect run_command("--only overlaps a.dts") == CommandResult {
      stdout: "Overlaps: none\n",
      stderr: "a.dts:1:9: warning: /a: its status isn't a known one, so it counts as disabled\n",
    }
  })
}

test "bad input and bad arguments exit with 2" with scenarios {
  with_tool(() => {
    write_file("short.dts", `/ {`)
    write_file("deep.dts", `/ {` + `a{`.repeat(600))
    write_file("latin.dts", [0xe9])
    expect run_command("short.dts")
      == failure("short.dts:1:4: error: expected '}', but found the end of the file")
    expect run_command("deep.dts") == failure("deep.dts:1:1003: error: this is nested too deeply")
    expect run_command("latin.dts") == failure(`dtcombine: "latin.dts": it isn't UTF-8 text`)
    expect run_command("none.dts") == failure(`dtcombine: "none.dts": no such file or folder`)
    expect run_command("").exit_code == 2
  })
}

fn nothing_to_check(file: Str) -> CommandResult {
  failure("{file}:1:1: error: there's nothing to check, since no file of this run opens a node")
}

test "a source with nothing in it is an error" with scenarios {
  text =
    each("", "/dts-v1/;\n", "/dts-v1/;\n// Nothing else was written.\n/memreserve/ 0 0x1000;\n")
  with_tool(() => {
    write_file("lamp.pp", text)
    expect run_command("lamp.pp") == nothing_to_check("lamp.pp")
  })
}

test "an empty layer or include is fine in a run that opens a node" with scenarios {
  with_tool(() => {
    write_file("none.dts", "")
    write_file("root.dts", "/include/ \"none.dts\"\n/ \{ };\n")
    expect run_command("--only overlaps none.dts root.dts none.dts")
      == CommandResult { stdout: "Overlaps: none\n" }
  })
}

table Piece | text: Str           | opens_node: Bool {
  header    | `/dts-v1/;`         | false
  comment   | `/* / { }; */`      | false
  reserve   | `/memreserve/ 0 1;` | false
  root      | `/ { };`            | true
  path      | `&{/} { };`         | true
}

// A piece goes in one of two layers, or in a file that the layer includes, one or two levels down.
type Layer = first | second
type Depth = Int where 0 <= it <= 2
type Pieces = List<(Piece, Layer, Depth)> where it.size <= 4

test "a run passes just if one of its files opens a node" (pieces: Pieces) with scenarios {
  with_tool(() => {
    for layer in Layer.all {
      for depth in 0..=2 {
        own = pieces.filter(each => each.1 == layer and each.2 == depth).map(each => each.0.text)
        include: Text = if depth < 2 { "/include/ \"{layer.name}{depth + 1}\"" } else { "" }
        write_file("{layer.name}{depth}", own.join("\n") + include)
      }
    }

    expect run_command("--only overlaps first0 second0")
      == if pieces.any(each => each.0.opens_node) {
        CommandResult { stdout: "Overlaps: none\n" }
      } else {
        nothing_to_check("first0")
      }
  })
}

test "a byte order mark is skipped, and doesn't move the places in messages" with scenarios {
  with_tool(() => {
    write_file("top.dts", "\u{feff}/ \{ /include/ \"part.dtsi\" };")
    write_file("part.dtsi", "\u{feff}flag;")
    expect printed_tree("top.dts") == `/ { flag; };`

    write_file("part.dtsi", "\u{feff}p = <1>\n};")
    expect run_command("top.dts") == failure("part.dtsi:2:1: error: expected ';', but found '}'")
  })
}

test "a character that can't be seen is named by its number" with scenarios {
  with_tool(() => {
    write_file("joined.dts", "/ \{};\n\u{feff}/ \{};")
    expect run_command("joined.dts") == failure(
      `joined.dts:2:1: error: expected '/ {', '&label {' or a directive, but found U+FEFF`
    )
  })
}

const crowded_board = """
  / \{ {one_cell}
    rom \{ reg = <0 0x1000>; };
    ram: ram \{ reg = <0xf00 0x1000>; };
    i2c \{ #address-cells = <1>; #size-cells = <0>; rtc \{ reg = <0x68>; status = "disabled"; }; };
  };
  """

test "the tree, the map and the overlaps are printed in turn" with scenarios {
  map = """
    Address map of the processor
      0x00000000-0x00000fff  /rom  a.dts:2
      0x00000f00-0x00001eff  /ram  a.dts:3

    Address map of bus /i2c
      0x00000068-0x00000068  /i2c/rtc  a.dts:4  disabled

    """
  overlaps = """
    Overlaps: 1

    Overlap at 0x00000f00-0x00000fff of the processor
      0x00000000-0x00000fff  /rom  a.dts:2
      0x00000f00-0x00001eff  /ram  a.dts:3

    """

  with_tool(() => {
    write_file("a.dts", crowded_board)
    source = run_command("a.dts --only tree")
    expect source.exit_code == 1 and source.stdout.starts_with("/dts-v1/;")
    expect run_command("a.dts --only map") == CommandResult { exit_code: 1, stdout: map }
    expect run_command("a.dts --only overlaps") == CommandResult { exit_code: 1, stdout: overlaps }
    expect run_command("a.dts")
      == CommandResult { exit_code: 1, stdout: "{source.stdout}\n{map}\n{overlaps}" }
  })
}

test "a layer that moves, disables or deletes a device ends its overlap" with scenarios {
  layer =
    each(`&ram { reg = <0x1000 1>; };`, `&ram { status = "disabled"; };`, "/delete-node/ &ram;")
  with_tool(() => {
    write_file("a.dts", crowded_board + layer)
    expect run_command("a.dts --only overlaps") == CommandResult { stdout: "Overlaps: none\n" }
  })
}

test "an address that can't be read is an error, and not a clean map" with scenarios {
  with_tool(() => {
    write_file("a.dts", crowded_board + "\n&ram \{ reg = <0 0 4>; };")
    expect run_command("a.dts")
      == failure("a.dts:6:8: error: /ram: 'reg' has 3 cells, but each entry takes 1 + 1")
  })
}

fn overlap_count(contents: Str, options: Str = "") -> Int {
  write_file("a.dts", "/ \{ {one_cell} {contents} };")
  outcome = run_command("a.dts --only overlaps {options}")
  count = outcome.stdout.count("Overlap at")
  expect outcome.stderr == "" and outcome.exit_code == if count == 0 { 0 } else { 1 }
  count
}

fn bus(name: Str, contents: Str) -> Text { "{name} \{ {one_cell} ranges; {contents} };" }

test "--allow-nested excuses only a device that's wholly inside an ancestor" with scenarios {
  with_tool(() => {
    nested = bus("block", "reg = <0 16>;" + bus("inner", `part { reg = <8 8>; };`))
    expect overlap_count(nested) == 1
    expect overlap_count(nested, "--allow-nested") == 0
    expect overlap_count(nested + `other { reg = <0 1>; };`, "--allow-nested") == 1
    expect overlap_count(bus("block", `reg = <0 16>; part { reg = <8 9>; };`), "--allow-nested")
      == 1
  })
}

test "--allow-nested doesn't mind how the ancestor's reg is split into entries" with scenarios {
  with_tool(() => {
    part = `part { reg = <4 8>; };`
    for reg in ["<0 16>", "<0 8>, <8 8>", "<8 8>, <0 8>", "<0 16>, <6 2>"] {
      expect overlap_count(bus("block", "reg = {reg}; {part}"), "--allow-nested") == 0
    }

    expect overlap_count(bus("block", "reg = <0 8>, <9 8>; {part}"), "--allow-nested") == 2
  })
}

test "reserved memory may lie in memory, but not in a device or another reservation"
    with scenarios {
  memory = `memory { device_type = "memory"; reg = <0 64>; };`
  with_tool(() => {
    expect overlap_count(memory + bus("reserved-memory", `log { reg = <8 8>; };`)) == 0
    expect overlap_count(bus("reserved-memory", `log { reg = <0 8>; };`) + memory) == 0
    expect overlap_count(memory + bus("soc", `log { reg = <8 8>; };`)) == 1
    expect overlap_count(
      `uart { reg = <0 64>; };` + bus("reserved-memory", `log { reg = <8 8>; };`)
    ) == 1
    expect overlap_count(memory + bus("reserved-memory", `a { reg = <8 8>; }; b { reg = <9 1>; };`))
      == 1
    expect overlap_count(bus("reserved-memory", memory + `log { reg = <8 8>; };`)) == 1
  })
}
