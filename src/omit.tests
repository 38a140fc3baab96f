import server/scenarios { CommandResult, run_command, write_file }
import ./helpers { merged }
import ./runs { error_in, run_on, tree_of, with_tool }

fn paths_kept(text: Str) -> List<Text> {
  kept = without_disabled(merged(text).tree)
  kept.live_nodes().map(id => kept.path(id))
}

test "a disabled node takes all that's below it, and the rest keep their order" {
  expect paths_kept(
    `/ { z {}; a { status = "disabled"; b { status = "okay"; c {}; }; }; d { status = "ok"; }; };`
  ) == ["/", "/z", "/d"]
}

test "any status but okay or ok disables" {
  status = each(`= "reserved"`, `= "fail-1"`, `= "okey"`, `= "okay", "ok"`, `= <1>`, `= ""`, "")
  expect paths_kept("/ \{ a \{ b \{ status {status}; }; }; };") == ["/", "/a"]
}

test "a disabled root stays, and its children go" {
  expect paths_kept(`/ { status = "disabled"; a { status = "okay"; b {}; }; c {}; };`) == ["/"]
}

const option = "--omit-disabled"

const board = """
  /dts-v1/;
  / \{
  \t#address-cells = <1>;
  \t#size-cells = <1>;
  \tuart: serial@1000 \{ reg = <0x1000 0x100>; status = "disabled"; };
  \tdimmer: pwm-controller@2000 \{ reg = <0x2000 0x100>; };
  \tgpio@3000 \{ reg = <0x3000 0x100>; };
  };

  """

const product = """
  /include/ "board.dtsi"
  &uart \{ status = "okay"; };
  &dimmer \{ status = "disabled"; };

  """

test "the last layer decides what's left out, and the map's columns fit the rest" with scenarios {
  stdout = """
    /dts-v1/;

    / \{
    \t#address-cells = <1>;
    \t#size-cells = <1>;

    \tuart: serial@1000 \{
    \t\treg = <0x1000 0x100>;
    \t\tstatus = "okay";
    \t};

    \tgpio@3000 \{
    \t\treg = <0x3000 0x100>;
    \t};
    };

    Address map of the processor
      0x00001000-0x000010ff  /serial@1000  board.dtsi:5
      0x00003000-0x000030ff  /gpio@3000    board.dtsi:7

    Overlaps: none

    """
  with_tool(() => {
    write_file("board.dtsi", board)
    write_file("p.dts", product)
    expect run_command("--omit-disabled p.dts") == CommandResult { stdout }
  })
}

test "without the option, a disabled row is still there" with scenarios {
  stdout = """
    Address map of the processor
      0x00001000-0x000010ff  /serial@1000          board.dtsi:5
      0x00002000-0x000020ff  /pwm-controller@2000  board.dtsi:6  disabled
      0x00003000-0x000030ff  /gpio@3000            board.dtsi:7

    """
  with_tool(() => {
    write_file("board.dtsi", board)
    write_file("p.dts", product)
    expect run_command("--only map p.dts") == CommandResult { stdout }
  })
}

test "a disabled bus takes its okay child, and an enabled node stays without any" with scenarios {
  text = """
    / \{
    \t#address-cells = <1>;
    \t#size-cells = <1>;
    \ti2c@1000 \{
    \t\t#address-cells = <1>;
    \t\t#size-cells = <0>;
    \t\treg = <0x1000 0x100>;
    \t\tstatus = "disabled";
    \t\tsensor@48 \{ reg = <0x48>; status = "okay"; };
    \t};
    \tleds \{
    \t\tred \{ status = "disabled"; };
    \t};
    };

    """
  stdout = """
    /dts-v1/;

    / \{
    \t#address-cells = <1>;
    \t#size-cells = <1>;

    \tleds \{
    \t};
    };

    Address map: empty

    Overlaps: none

    """
  with_tool(() => {
    write_file("p.dts", text)
    expect run_command("--omit-disabled p.dts") == CommandResult { stdout }
  })
}

test "a reserved or misspelled status counts, and a deleted one doesn't" with scenarios {
  text = """
    / \{
    \ta \{ status = "reserved"; };
    \tb \{ status = "ok"; };
    \tc \{ status = "okey"; };
    \td \{ status = "disabled"; speed = <9>; };
    };
    &\{/d} \{ /delete-property/ status; };

    """
  with_tool(() => {
    expect run_on(text, option) == CommandResult {
      stdout: "/dts-v1/;\n\n/ \{\n\tb \{\n\t\tstatus = \"ok\";\n\t};\n\n"
        + "\td \{\n\t\tspeed = <9>;\n\t};\n};\n",
      stderr: "p.dts:4:6: warning: /c: its status isn't a known one, so it counts as disabled\n",
    }
  })
}

test "two devices still overlap when a row between them is left out" with scenarios {
  text = """
    / \{
    \t#address-cells = <1>;
    \t#size-cells = <1>;
    \tsoc \{
    \t\t#address-cells = <1>;
    \t\t#size-cells = <1>;
    \t\tranges = <0 0x40000000 0x10000>;
    \t\ta@0 \{ reg = <0 0x200>; };
    \t\tspare@80 \{ reg = <0x80 0x200>; status = "disabled"; };
    \t\tb@100 \{ reg = <0x100 0x200>; };
    \t};
    };

    """
  rows = "  0x40000000-0x400001ff  /soc/a@0    p.dts:8\n"
    + "  0x40000100-0x400002ff  /soc/b@100  p.dts:10\n"
  with_tool(() => {
    write_file("p.dts", text)
    expect run_command("--omit-disabled --only map p.dts")
      == CommandResult { exit_code: 1, stdout: "Address map of the processor\n{rows}" }
    expect run_command("--omit-disabled --only overlaps p.dts") == CommandResult {
      exit_code: 1,
      stdout: "Overlaps: 1\n\nOverlap at 0x40000100-0x400001ff of the processor\n{rows}",
    }
  })
}

test "a node that -D enables in a later layer is printed whole" with scenarios {
  with_tool(() => {
    write_file(
      "p.dts",
      "/ \{\n\tradio: radio \{ status = \"disabled\"; antenna \{ }; };\n\trelay: relay \{ };\n};\n",
    )
    write_file(
      "q.dts",
      "#ifdef RADIO\n&radio \{ status = \"okay\"; };\n&relay \{ status = \"disabled\"; };\n#endif\n",
    )
    expect run_command("--omit-disabled -D RADIO --only tree p.dts q.dts") == CommandResult {
      stdout: "/dts-v1/;\n\n/ \{\n\tradio: radio \{\n\t\tstatus = \"okay\";\n\n"
        + "\t\tantenna \{\n\t\t};\n\t};\n};\n",
    }
  })
}

test "a disabled root keeps its properties and the reservations" with scenarios {
  start = "/dts-v1/;\n/memreserve/ 0x1000 0x100;\n"
  root = "/ \{\n\tmodel = \"spare\";\n\tstatus = \"disabled\";\n"
  with_tool(() => {
    expect run_on("{start}{root}\ta \{ status = \"okay\"; };\n};\n", option)
      == CommandResult { stdout: "{start}\n{root}};\n" }
  })
}

test "an error in a node that would be left out is still given" with scenarios {
  with_tool(() => {
    write_file(
      "p.dts",
      "/ \{\n\ta \{\n\t\tstatus = \"disabled\";\n\t\tspeed = <1>;\n\t\tspeed = <2>;\n\t};\n};\n",
    )
    expect run_command("--omit-disabled p.dts") == CommandResult {
      exit_code: 2,
      stderr: "p.dts:5:3: error: 'speed' is defined twice in one block\n"
        + "p.dts:4:3: note: it was first defined here\n",
    }

    expect error_in(`/ { a { status = "disabled"; p = <&x>; }; };`, option)
      == "p.dts:1:35: error: &x doesn't refer to any node, in 'p' of /a"
  })
}

test "the option is in --help, and takes no value" with scenarios {
  with_tool(() => {
    expect run_command("--help").stdout.contains("--omit-disabled  ")
    expect error_in(`/ {};`, "--omit-disabled=1").contains("doesn't take a value")
  })
}

fn refusal(at: Str, message: Str) -> Text {
  "p.dts:{at}: error: --omit-disabled deletes the disabled nodes, so {message}\n"
}

// The bus is disabled on the second line, and what follows this is on the third.
const uart_on_disabled_bus = "/ \{ bus: bus \{ uart: uart@0 \{ status = \"okay\"; }; }; };\n&bus \{ status = \"disabled\"; };\n"

test "a reference to a node that's left out is refused, with both places" with scenarios {
  (value, column, reference) = each(
    ("<&uart>", 14, "&uart"),
    ("&uart", 13, "&uart"),
    ("<&\{/bus/uart@0}>", 14, "&\{/bus/uart@0}"),
  )
  with_tool(() => {
    expect error_in(uart_on_disabled_bus + "/ \{ a \{ p = {value}; }; };", option)
      == refusal("3:{column}", "{reference} refers to a deleted node, in 'p' of /a")
        + "p.dts:2:8: note: /bus/uart@0 was deleted here"
  })
}

test "so is a path in a string, but only where it counts as a reference" with scenarios {
  path = each("/bus/uart@0", "/bus/uart")
  holder = each("aliases", "chosen")
  with_tool(() => {
    expect error_in(uart_on_disabled_bus + "/ \{ {holder} \{\np = \"{path}\"; }; };", option)
      == refusal("4:1", "&\{{path}} refers to a deleted node, in 'p' of /{holder}")
        + "p.dts:2:8: note: /bus/uart@0 was deleted here"
    expect tree_of(uart_on_disabled_bus + "/ \{ p = \"{path}\"; };", option)
      == "/ \{ p = \"{path}\"; };"
  })
}

test "a short path may stay while it still matches a node" with scenarios {
  with_tool(() => {
    expect tree_of(`/ { u@0 { status = "disabled"; }; u@1 {}; aliases { p = "/u"; }; };`, option)
      == `/ { u@1 { }; aliases { p = "/u"; }; };`
  })
}

test "a console doesn't outlive an /aliases that's left out" with scenarios {
  text = """
    / \{ u: u \{}; aliases \{ serial0 = &u; }; chosen \{
    stdout-path = "serial0:115200"; }; };
    &\{/aliases} \{ status = "disabled"; };
    """
  with_tool(() => {
    expect error_in(text, option)
      == refusal("2:1", "'serial0' refers to a deleted alias, in 'stdout-path' of /chosen")
        + "p.dts:3:15: note: the alias 'serial0' was deleted here"
  })
}

test "a disabled root can refer to itself, but not to a child" with scenarios {
  with_tool(() => {
    expect tree_of(`top: / { status = "disabled"; p = &top; a {}; };`, option)
      == `top: / { status = "disabled"; p = &top; };`
    expect error_in(`/ { status = "disabled"; p = &a; a: a {}; };`, option)
      == refusal("1:30", "&a refers to a deleted node, in 'p' of /")
        + "p.dts:1:5: note: /a was deleted here"
  })
}

test "nodes that are left out may refer to each other, and to those that stay" with scenarios {
  with_tool(() => {
    expect tree_of(uart_on_disabled_bus + `/ { a: a {}; }; &uart { p = <&bus &a>; };`, option)
      == `/ { a: a { }; };`
  })
}

test "a refusal hides no warning or overlap, and only a tree is refused" with scenarios {
  text = """
    / \{ #address-cells = <1>; #size-cells = <1>;
    a \{ reg = <0 2>; p = <&c>; };
    b \{ reg = <1 2>; q = <&c>; };
    c: c \{ status = "okey"; }; };
    """
  warning = "p.dts:4:8: warning: /c: its status isn't a known one, so it counts as disabled\n"
  note = "p.dts:4:8: note: /c was deleted here\n"
  rows = "  0x00000000-0x00000001  /a  p.dts:2\n  0x00000001-0x00000002  /b  p.dts:3\n"
  overlaps = "Overlaps: 1\n\nOverlap at 0x00000001-0x00000001 of the processor\n{rows}"
  with_tool(() => {
    write_file("p.dts", text)
    expect run_command("--omit-disabled p.dts") == CommandResult {
      exit_code: 2,
      stderr: warning
        + refusal("2:23", "&c refers to a deleted node, in 'p' of /a")
        + note
        + refusal("3:23", "&c refers to a deleted node, in 'q' of /b")
        + note
        + overlaps,
    }

    expect run_command("--omit-disabled --only map p.dts") == CommandResult {
      exit_code: 1,
      stdout: "Address map of the processor\n{rows}",
      stderr: warning,
    }

    expect run_command("--omit-disabled --only overlaps p.dts")
      == CommandResult { exit_code: 1, stdout: overlaps, stderr: warning }
  })
}

test "an alias of a disabled node refuses the tree, and the overlaps follow" with scenarios {
  text = """
    / \{
    \t#address-cells = <1>;
    \t#size-cells = <1>;
    \taliases \{ serial0 = &uart; };
    \tuart: serial \{ status = "disabled"; };
    \ta \{ reg = <0 4>; };
    \tb \{ reg = <2 4>; };
    };
    """
  rest = """
    p.dts:5:17: note: /serial was deleted here
    Overlaps: 1

    Overlap at 0x00000002-0x00000003 of the processor
      0x00000000-0x00000003  /a  p.dts:6
      0x00000002-0x00000005  /b  p.dts:7

    """
  stderr = refusal("4:22", "&uart refers to a deleted node, in 'serial0' of /aliases") + rest
  with_tool(() => {
    write_file("p.dts", text)
    expect run_command("--omit-disabled p.dts") == CommandResult { exit_code: 2, stderr }
  })
}

test "an error in an address comes before a refusal" with scenarios {
  with_tool(() => {
    expect error_in(uart_on_disabled_bus + `/ { p = &uart; #size-cells = <1 1>; };`, option)
      == "p.dts:3:16: error: /: '#size-cells' must be one cell"
  })
}
