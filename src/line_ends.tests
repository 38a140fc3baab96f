// A line may end in LF, CRLF or a lone CR.
import server/scenarios { CommandResult, run_command, write_file }
import ./runs { root_of, with_tool }

test "a layer whose lines end in a lone CR is read, and its rows have their lines" with scenarios {
  (layer, line) = each(
    ("#define AT 0\r/ \{ b \{ reg = <AT 4>; }; };\r", 2),
    ("// lamp\r/ \{ b \{ reg = <0 4>; }; };\r", 2),
    ("// lamp\r#define AT \\\r\t0\r\n/ \{\r\tb \{ reg = <AT 4>; };\r};\r", 5),
  )
  stdout = """
    Overlaps: 1

    Overlap at 0x00000000-0x00000003 of the processor
      0x00000000-0x00000003  /a  board.dts:4
      0x00000000-0x00000003  /b  lamp.dts:{line}

    """
  with_tool(() => {
    write_file(
      "board.dts",
      "/ \{\n\t#address-cells = <1>;\n\t#size-cells = <1>;\n\ta \{ reg = <0 4>; };\n};\n",
    )
    write_file("lamp.dts", layer)
    expect run_command("--only overlaps board.dts lamp.dts")
      == CommandResult { exit_code: 1, stdout }
  })
}

test "a string keeps the bytes of its line ends" with scenarios {
  with_tool(() => {
    expect root_of("", "p = \"a\rb\r\nc\n#else\r\";") == `p = "a\x0db\x0d\x0ac\x0a#else\x0d";`
  })
}
