// The overlaps that are excused: reserved memory, and nested devices with --allow-nested.
import server/scenarios { CommandResult, run_command, write_file }
import ./helpers { one_cell }
import ./runs { with_tool }

fn overlap_count(contents: Str, options: Str = "") -> Int {
  write_file("a.dts", "/ \{ {one_cell} {contents} };")
  outcome = run_command("a.dts --only overlaps {options}")
  count = outcome.stdout.count("Overlap at")
  expect outcome.stderr == "" and outcome.exit_code == if count == 0 { 0 } else { 1 }
  count
}

fn bus(name: Str, contents: Str) -> Text { "{name} \{ {one_cell} ranges; {contents} };" }

test "--allow-nested excuses only a device that's wholly inside an ancestor" with scenarios {
  with_tool(() => {
    nested = bus("block", "reg = <0 16>;" + bus("inner", `part { reg = <8 8>; };`))
    expect overlap_count(nested) == 1
    expect overlap_count(nested, "--allow-nested") == 0
    expect overlap_count(nested + `other { reg = <0 1>; };`, "--allow-nested") == 1
    expect overlap_count(bus("block", `reg = <0 16>; part { reg = <8 9>; };`), "--allow-nested")
      == 1
  })
}

test "--allow-nested doesn't mind how the ancestor's reg is split into entries" with scenarios {
  with_tool(() => {
    part = `part { reg = <4 8>; };`
    for reg in ["<0 16>", "<0 8>, <8 8>", "<8 8>, <0 8>", "<0 16>, <6 2>"] {
      expect overlap_count(bus("block", "reg = {reg}; {part}"), "--allow-nested") == 0
    }

    expect overlap_count(bus("block", "reg = <0 8>, <9 8>; {part}"), "--allow-nested") == 2
  })
}

test "reserved memory may lie in memory, but not in a device or another reservation"
    with scenarios {
  memory = `memory { device_type = "memory"; reg = <0 64>; };`
  with_tool(() => {
    expect overlap_count(memory + bus("reserved-memory", `log { reg = <8 8>; };`)) == 0
    expect overlap_count(bus("reserved-memory", `log { reg = <0 8>; };`) + memory) == 0
    expect overlap_count(memory + bus("soc", `log { reg = <8 8>; };`)) == 1
    expect overlap_count(
      `uart { reg = <0 64>; };` + bus("reserved-memory", `log { reg = <8 8>; };`)
    ) == 1
    expect overlap_count(memory + bus("reserved-memory", `a { reg = <8 8>; }; b { reg = <9 1>; };`))
      == 1
    expect overlap_count(bus("reserved-memory", memory + `log { reg = <8 8>; };`)) == 1
  })
}

test "--allow-nested leaves just the overlap of a device that sticks out" with scenarios {
  text = """
    / \{
    \t#address-cells = <1>;
    \t#size-cells = <1>;
    \tblock@1000 \{
    \t\t#address-cells = <1>;
    \t\t#size-cells = <1>;
    \t\treg = <0x1000 0x80>, <0x1080 0x80>;
    \t\tranges = <0 0x1000 0x1000>;
    \t\tinside@70 \{ reg = <0x70 0x20>; };
    \t\tedge@f0 \{ reg = <0xf0 0x20>; };
    \t};
    };
    """
  stdout = """
    Overlaps: 1

    Overlap at 0x000010f0-0x000010ff of the processor
      0x00001080-0x000010ff  /block@1000          p.dts:7
      0x000010f0-0x0000110f  /block@1000/edge@f0  p.dts:10

    """
  with_tool(() => {
    write_file("p.dts", text)
    expect run_command("--allow-nested --only overlaps p.dts")
      == CommandResult { exit_code: 1, stdout }
  })
}
