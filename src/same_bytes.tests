// A value means what its bytes do, however they're written.
import server/scenarios { CommandResult, run_command, write_file }
import ./runs { with_tool }

test "a status that's written as bytes enables its device, and is printed as written"
    with scenarios {
  stdout = """
    /dts-v1/;

    / \{
    \t#address-cells = <1>;
    \t#size-cells = <1>;

    \ta \{
    \t\treg = <0 4>;
    \t};

    \tb \{
    \t\treg = <0 4>;
    \t\tstatus = [6f 6b 61 79 00];
    \t};
    };

    Address map of the processor
      0x00000000-0x00000003  /a  board.dts:4
      0x00000000-0x00000003  /b  p.dts:2

    Overlaps: 1

    Overlap at 0x00000000-0x00000003 of the processor
      0x00000000-0x00000003  /a  board.dts:4
      0x00000000-0x00000003  /b  p.dts:2

    """
  stderr = "p.dts:3:19: warning: /c: its status isn't a known one, so it counts as disabled\n"
  with_tool(() => {
    write_file(
      "board.dts",
      "/ \{\n\t#address-cells = <1>;\n\t#size-cells = <1>;\n\ta \{ reg = <0 4>; };\n};\n",
    )
    write_file(
      "p.dts",
      """
        / \{
        \tb \{ reg = <0 4>; status = [6f 6b 61 79 00]; };
        \tc \{ reg = <0 4>; status = [6f 6b 61 79]; };
        };

        """,
    )
    expect run_command("--omit-disabled board.dts p.dts")
      == CommandResult { exit_code: 1, stdout, stderr }
  })
}

test "memory whose device_type is written as bytes may hold a reservation" with scenarios {
  with_tool(() => {
    write_file(
      "p.dts",
      """
        / \{
        \t#address-cells = <1>;
        \t#size-cells = <1>;
        \tmemory@0 \{ device_type = [6d 65 6d 6f 72 79 00]; reg = <0 0x100>; };
        \treserved-memory \{
        \t\t#address-cells = <1>;
        \t\t#size-cells = <1>;
        \t\tranges;
        \t\tlog@0 \{ reg = <0 0x10>; };
        \t};
        };

        """,
    )
    expect run_command("--only overlaps p.dts") == CommandResult { stdout: "Overlaps: none\n" }
  })
}
