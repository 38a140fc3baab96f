// Byte order marks, and other characters that can't be seen.
import server/scenarios { run_command, write_file }
import ./runs { failure, printed_tree, with_tool }

test "a byte order mark is skipped, and doesn't move the places in messages" with scenarios {
  with_tool(() => {
    write_file("top.dts", "\u{feff}/ \{ /include/ \"part.dtsi\" };")
    write_file("part.dtsi", "\u{feff}flag;")
    expect printed_tree("top.dts") == `/ { flag; };`

    write_file("part.dtsi", "\u{feff}p = <1>\n};")
    expect run_command("top.dts") == failure("part.dtsi:2:1: error: expected ';', but found '}'")
  })
}

test "a character that can't be seen is named by its number" with scenarios {
  with_tool(() => {
    write_file("joined.dts", "/ \{};\n\u{feff}/ \{};")
    expect run_command("joined.dts") == failure(
      `joined.dts:2:1: error: expected '/ {', '&label {' or a directive, but found U+FEFF`
    )
  })
}
