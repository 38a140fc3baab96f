// Whenever a default cell count places a device, there's a warning.
import server/scenarios { CommandResult, run_command, write_file }
import ./runs { with_tool }

test "a ranges that's read with its parent's default count gets a warning" with scenarios {
  with_tool(() => {
    write_file(
      "p.dts",
      """
        / \{
        \t#address-cells = <2>;
        \t#size-cells = <1>;
        \tmemory@40000000 \{ reg = <0 0x40000000 0x1000>; };
        \tsoc \{
        \t\tranges;
        \t\tbus \{
        \t\t\t#address-cells = <1>;
        \t\t\t#size-cells = <1>;
        \t\t\tranges = <0 0x40000000 0x1000>, <0x1000 0x50000000 0x1000>,
        \t\t\t\t<0x2000 0x60000000 0x1000>, <0x3000 0x70000000 0x1000>;
        \t\t\tuart@0 \{ reg = <0 4>; };
        \t\t};
        \t};
        };

        """,
    )
    expect run_command("--only overlaps p.dts") == CommandResult {
      stdout: "Overlaps: none\n",
      stderr: "p.dts:10:4: warning: /soc/bus: /soc has no '#address-cells', "
        + "so 'ranges' is read with the default\n",
    }
  })
}

type Count = Int where 1 <= it <= 2
type Ranges = missing | empty | no_cells | windows
data Bus { address: Count?, size: Count?, ranges: Ranges, has_reg: Bool, is_disabled: Bool }

// The first is the root, and each other is inside the one before it.
type Chain = List<Bus> where 1 <= it.size <= 4

fn path_of(depth: Int) -> Text {
  if depth == 0 { "/" } else { "/b".repeat(depth) }
}

// Twelve cells make whole entries of a reg under any of these counts, and sixty of a ranges.
fn cells(count: Int) -> Text { List.filled_by(count, at => "{at * at + 1}").join(" ") }

// Each bus has three lines. Its reg is on the second, and its ranges on the third.
fn source_of(chain: Chain) -> Text {
  var text = ""
  for depth, bus in chain {
    text.add(if depth == 0 { "/ \{" } else { "b \{" })
    if bus.address is some(count) { text.add("#address-cells = <{count}>;") }
    if bus.size is some(count) { text.add("#size-cells = <{count}>;") }
    if bus.is_disabled { text.add(`status = "disabled";`) }
    text.add(if bus.has_reg { "\nreg = <{cells(12)}>;\n" } else { "\n\n" })
    text.add(match bus.ranges {
      :missing => "\n"
      :empty => "ranges;\n"
      :no_cells => "ranges = <>, [];\n"
      :windows => "ranges = <{cells(60)}>;\n"
    })
  }

  text + "};".repeat(chain.size)
}

fn run_chain(chain: Chain) -> CommandResult {
  write_file("p.dts", source_of(chain))
  outcome = run_command("--only map p.dts")
  expect outcome.exit_code != 2
  outcome
}

// Whether there's a warning that the bus at this depth lacks the count.
fn tells_of(outcome: CommandResult, depth: Int, name: Str) -> Bool {
  outcome.stderr.contains(": {path_of(depth)} has no '{name}'")
    or outcome.stderr.contains(": {path_of(depth + 1)}: its parent has no '{name}'")
}

test "if writing a missing count could change the map, there's a warning about it" (chain: Chain)
    with scenarios {
  with_tool(() => {
    outcome = run_chain(chain)
    for depth, bus in chain {
      for (name, written) in [
        ("#address-cells", Bus { ..bus, address: bus.address else 1 }),
        ("#size-cells", Bus { ..bus, size: bus.size else 2 }),
      ] {
        var changed = copy chain
        changed[depth] = written
        expect run_chain(changed).stdout == outcome.stdout or tells_of(outcome, depth, name)
      }
    }
  })
}

test "a ranges gets a warning for just the missing counts that it's read with" (chain: Chain)
    with scenarios {
  var expected = List<Text>()
  for depth, bus in chain {
    if depth == 0 or bus.ranges != :windows { continue }
    for (count, owner, name) in [
      (bus.address, depth, "#address-cells"),
      (bus.size, depth, "#size-cells"),
      (chain[depth - 1].address, depth - 1, "#address-cells"),
    ] {
      if count is none {
        message = "{path_of(owner)} has no '{name}', so 'ranges' is read with the default"
        expected.push("p.dts:{3 * depth + 3}:1: warning: {path_of(depth)}: {message}")
      }
    }
  }

  with_tool(() => {
    stderr = run_chain(chain).stderr
    expect stderr.lines().filter(line => line.contains("'ranges'")).join("\n")
      == expected.join("\n")
  })
}
