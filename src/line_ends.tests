// A line may end in LF, CRLF or a lone CR.
import server/scenarios { CommandResult, run_command, write_file }
import ./helpers { one_device_board }
import ./runs { root_of, with_tool }

test "a layer whose lines end in a lone CR is read, and its rows have their lines" with scenarios {
  (layer, line) = each(
    ("#define AT 0\r/ \{ b \{ reg = <AT 4>; }; };\r", 2),
    ("// lamp\r/ \{ b \{ reg = <0 4>; }; };\r", 2),
    ("// lamp\r#define AT \\\r\t0\r\n/ \{\r\tb \{ reg = <AT 4>; };\r};\r", 5),
  )
  stdout = """
    Overlaps: 1

    Overlap at 0x00000000-0x00000003 of the processor
      0x00000000-0x00000003  /a  board.dts:4
      0x00000000-0x00000003  /b  lamp.dts:{line}

    """
  with_tool(() => {
    write_file("board.dts", one_device_board)
    write_file("lamp.dts", layer)
    expect run_command("--only overlaps board.dts lamp.dts")
      == CommandResult { exit_code: 1, stdout }
  })
}

test "a string keeps the bytes of its line ends" with scenarios {
  with_tool(() => {
    expect root_of("", "p = \"a\rb\r\nc\n#else\r\";") == `p = "a\x0db\x0d\x0ac\x0a#else\x0d";`
  })
}

table LineEnd | text: Str {
  lf          | "\n"
  crlf        | "\r\n"
  cr          | "\r"
}

// These are all the things that a line's end can close, continue or lie within. Each goes inside
// the root's braces.
table Piece       | text: Str {
  empty_line      | ""
  comment         | "// c"
  trailing        | "/delete-node/ missing; // c \\"
  long_comment    | "/* c\n#error\n*/"
  string          | "label = \"a\n#error\n\"; /delete-property/ label;"
  defined         | "#undef AT\n#define AT 4 // c"
  continued       | "#undef AT\n#def\\\nine AT \\ \n\\\n 8"
  continued_empty | "#undef AT\n#define AT 12 \\\n"
  commented       | "#undef AT /*\n*/ left over"
  after_statement | "/delete-property/ missing;\n#ifdef NO\n#error\n#endif"
  skipped_quotes  | "#if 0\nit's\n#elif 0\n\"a\\\n#else\n/delete-node/ missing;\n#endif"
  skipped_paths   | "#if 0\n&\{/a\n#include <a\n#endif"
  included        | "#include \"part\" // C:\\"
  long_include    | "#include \\\n\"part\""
  arguments       | "#define F(a) a\nF(/delete-node/ // c\nmissing;)"
}

table Ending   | text: Str {
  closed       | "};"
  bad_syntax   | "p = <1>\n};"
  error        | "#error it's\n};"
  open_quote   | "#define Q \"a\n}; \""
  open_include | "#include <part\n};"
}

// Ends the text's lines in each of these ways in turn.
fn with_ends(text: Str, ends: [LineEnd]) -> Text {
  var written = ""
  for index, line in text.lines() {
    end = ends[index % ends.size]
    written.add(line)

    // An LF straight after a CR would be part of that line end.
    written.add(if end == :lf and written.ends_with("\r") { "\r" } else { end.text })
  }

  written
}

fn run_with_ends(pieces: [Piece], ending: Ending, ends: [LineEnd]) -> CommandResult {
  // A device after each piece shows whether its next line was read, and at what place.
  var text = "/ \{\n#address-cells = <1>;\n#size-cells = <1>;\n"
  for index, piece in pieces {
    text.add("{piece.text}\nd{index} \{ reg = <\n#ifdef AT\nAT\n#else\n0\n#endif\n6>; };\n")
  }

  write_file("part", with_ends("// c\npart \{\nreg = <0 1>; };", ends))
  write_file("p.dts", with_ends(text + ending.text, ends))
  run_command("p.dts")
}

type Pieces = List<Piece> where it.size <= 12

test "how the lines end changes nothing that's printed" (
  pieces: Pieces,
  ending: Ending,
  first: LineEnd,
  others: List<LineEnd>,
) with scenarios {
  with_tool(() => {
    for each in [Ending.closed, ending] {
      expected = run_with_ends(pieces, each, [:lf])
      expect (expected.exit_code == 2) == (each != :closed)
      for ends in [[first] + others, [LineEnd.cr], [LineEnd.crlf]] {
        expect run_with_ends(pieces, each, ends) == expected
      }
    }
  })
}
