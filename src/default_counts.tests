// Whenever a default cell count places a device, there's a warning.
import server/scenarios { CommandResult, run_command, write_file }
import ./runs { with_tool }

test "a ranges that's read with its parent's default count gets a warning" with scenarios {
  with_tool(() => {
    write_file(
      "p.dts",
      """
        / \{
        \t#address-cells = <2>;
        \t#size-cells = <1>;
        \tmemory@40000000 \{ reg = <0 0x40000000 0x1000>; };
        \tsoc \{
        \t\tranges;
        \t\tbus \{
        \t\t\t#address-cells = <1>;
        \t\t\t#size-cells = <1>;
        \t\t\tranges = <0 0x40000000 0x1000>, <0x1000 0x50000000 0x1000>,
        \t\t\t\t<0x2000 0x60000000 0x1000>, <0x3000 0x70000000 0x1000>;
        \t\t\tuart@0 \{ reg = <0 4>; };
        \t\t};
        \t};
        };

        """,
    )
    expect run_command("--only overlaps p.dts") == CommandResult {
      stdout: "Overlaps: none\n",
      stderr: "p.dts:10:4: warning: /soc/bus: /soc has no '#address-cells', "
        + "so 'ranges' is read with the default\n",
    }
  })
}
