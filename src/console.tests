// A console whose alias is missing or was deleted.
import server/scenarios { CommandResult, run_command, write_file }
import ./helpers { reference_errors }
import ./runs { failure, with_tool }

test "a console whose alias was never defined gets a warning" with scenarios {
  console = each("stdout-path", "stdin-path", "linux,stdout-path")
  with_tool(() => {
    write_file("base.dts", `/ { u: u@0 {}; aliases { serial0 = &u; }; };`)
    write_file("console.dts", "/ \{ chosen \{ {console} = \"serial0:115200\"; }; };")
    stdout = "Overlaps: none\n"
    expect run_command("--only overlaps base.dts console.dts") == CommandResult { stdout }
    expect run_command("--only overlaps console.dts") == CommandResult {
      stdout,
      stderr: "console.dts:1:14: warning: there's no alias 'serial0', for '{console}' of /chosen\n",
    }
  })
}

const console_board = """
  /dts-v1/;
  / \{
  \t#address-cells = <1>;
  \t#size-cells = <1>;
  \taliases \{ serial0 = &uart0; };
  \tchosen \{ stdout-path = "serial0:115200"; };
  \tuart0: serial@1000 \{ reg = <0x1000 0x100>; };
  \tuart1: serial@2000 \{ reg = <0x2000 0x100>; };
  };
  """

// Each layer is on a line of its own, after the line that includes the board.
fn run_on_console_board(layers: [Str]) -> CommandResult {
  write_file("board.dtsi", console_board)
  write_file("p.dts", "/include/ \"board.dtsi\"\n" + layers.join("\n"))
  run_command("--only map p.dts")
}

const lost_console =
  "board.dtsi:6:11: error: 'serial0' refers to a deleted alias, in 'stdout-path' of /chosen\n"

const delete_alias = `&{/aliases} { /delete-property/ serial0; };`

test "a console doesn't outlive its alias and its UART" with scenarios {
  with_tool(() => {
    expect run_on_console_board(["/delete-node/ &uart0;", delete_alias]) == failure(
      lost_console
        + "p.dts:3:15: note: the alias 'serial0' was deleted here\n"
        + "p.dts:2:1: note: /serial@1000 was deleted here"
    )
  })
}

test "a console doesn't outlive /aliases, even if its UART is still there" with scenarios {
  later = each("", `/ { aliases { serial1 = &uart1; }; };`)
  with_tool(() => {
    expect run_on_console_board([`/delete-node/ &{/aliases};`, later])
      == failure(lost_console + "p.dts:2:1: note: the alias 'serial0' was deleted here")
  })
}

test "a console's deleted alias is listed with the other bad references" with scenarios {
  with_tool(() => {
    expect run_on_console_board([delete_alias, `/ { p = &x; }; &uart1 { q = &y; };`]) == failure(
      "p.dts:3:9: error: &x doesn't refer to any node, in 'p' of /\n"
        + lost_console
        + "p.dts:2:15: note: the alias 'serial0' was deleted here\n"
        + "p.dts:3:29: error: &y doesn't refer to any node, in 'q' of /serial@2000"
    )
  })
}

test "a later layer can define the alias again, or change or delete the console" with scenarios {
  mend = each(
    `&{/aliases} { serial0 = &uart1; };`,
    `&{/chosen} { stdout-path = "/serial@2000"; };`,
    `&{/chosen} { /delete-property/ stdout-path; };`,
  )
  keyboard = `&{/chosen} { stdin-path = "keyboard"; };`
  with_tool(() => {
    expect run_on_console_board(["/delete-node/ &uart0;", delete_alias, mend, keyboard])
      == CommandResult {
        stdout: "Address map of the processor\n"
          + "  0x00002000-0x000020ff  /serial@2000  board.dtsi:8\n",
        stderr: "p.dts:5:14: warning: there's no alias 'keyboard', for 'stdin-path' of /chosen\n",
      }
  })
}

test "a console that's a path, or is below an alias that's there, gets no warning" with scenarios {
  choice = "chosen \{ stdout-path = \"{each("/soc/u:9600", "bus/u:9600")}\"; };"
  with_tool(() => {
    write_file("a.dts", `/ { soc { u {}; }; aliases { bus = "/soc"; };` + choice + "};")
    expect run_command("--only overlaps a.dts") == CommandResult { stdout: "Overlaps: none\n" }
  })
}

const chosen = `/ { chosen { stdout-path = "s0:9600"; }; };`
const delete_aliases = `/delete-node/ &{/aliases};`

test "a deleted alias's node is only blamed if the alias would be refused for its deletion" {
  (value, layer) = each(
    ("&gpio", `/delete-node/ &gpio; / { gpio: new {}; };`),
    ("&gpio", `/delete-node/ &gpio; / { gpio: one {}; gpio: two {}; };`),
    (`"/soc/u"`, `/ { soc { u@0 {}; u@1 {}; /delete-node/ u@0; }; };`),
    (`"bus/gpio"`, "/delete-node/ &gpio;"),
    ("&typo", ""),
  )
  expect reference_errors([chosen, "/ \{ aliases \{ s0 = {value}; }; };", delete_aliases, layer])[0]
    == "test.dts:2:14: error: 's0' refers to a deleted alias, in 'stdout-path' of /chosen\n"
      + "test.dts:4:1: note: the alias 's0' was deleted here"
}

test "only a console in /chosen refers to an alias, and by its whole name" {
  layers: List<Str> = [`/ { aliases { s0 = &led; }; };`, delete_aliases]
  expect reference_errors(layers + [`/ { chosen { stdin-path = "/led", "s0"; }; };`]).size == 1

  property = each(
    `stdout-path = "s0";`,
    `bus { chosen { stdout-path = "s0"; }; };`,
    `chosen { p = "s0"; };`,
    `chosen { stdout-path = "s", "s00", "/s0", ":s0", ""; };`,
    `chosen { stdout-path = "s1"; }; bus { aliases { s1 = &led; /delete-property/ s1; }; };`,
  )
  expect reference_errors(layers + ["/ \{ {property} };"]).is_empty()
}

test "a console doesn't outlive a node that's below its alias" with scenarios {
  board = """
    / \{
    \taliases \{ bus = "/soc"; };
    \tchosen \{ stdout-path = "bus/serial:115200"; };
    \tsoc \{ uart: serial@1000 \{ }; };
    };
    """
  with_tool(() => {
    write_file("board.dts", board)
    write_file("p.dts", "/delete-node/ &uart;\n")
    expect run_command("board.dts p.dts") == failure(
      "board.dts:3:11: error: &\{/soc/serial} refers to a deleted node, in 'stdout-path' of /chosen\n"
        + "p.dts:1:1: note: /soc/serial@1000 was deleted here"
    )
  })
}
