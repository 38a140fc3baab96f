// An include's <name> is all that stands before the first '>' on its line.
import server/scenarios { write_file }
import ./runs { error_in, tree_of, with_tool }

test "a name in brackets may have a space, or a letter outside ASCII" with scenarios {
  with_tool(() => {
    write_file("inc/küche.dtsi", "/ \{ kitchen; };\n")
    write_file("inc/my board.dtsi", "/ \{ board; };\n")
    expect tree_of("#include <küche.dtsi>\n/include/ < my board.dtsi >\n", "-I inc")
      == `/ { kitchen; board; };`
  })
}

test "an empty name is an error" with scenarios {
  include = each("#include", "/include/", "# include")
  with_tool(() => {
    expect error_in("/ \{};\n{include} <{each("", " \t")}>", "-I .")
      == "p.dts:2:1: error: this include's name is empty"
  })
}

test "a name with no '>' on its line is an error, and not what comes after it" with scenarios {
  include = each("#include ", "/include/", "# include")
  rest = each("", "\n>", "\r>", " /*\n*/>", "\n#ifndef BASE\n#error no base\n#endif\n>")
  with_tool(() => {
    write_file("a", "#define BASE\n")
    expect error_in("/ \{};\n{include} <a{rest}", "-I .")
      == "p.dts:2:11: error: this '<' has no '>' on its line"
  })
}

test "a macro's arguments may make up a name, but can't hide the end of its line" with scenarios {
  with_tool(() => {
    write_file("my board2.dtsi", `/ { found; };`)
    expect tree_of("#define I(a, n) /include/ <a board ## n.dtsi>\nI(my, 2)", "-I .")
      == `/ { found; };`
    expect error_in("#define F(x) x\nF(/include/ <my\nboard2.dtsi>)", "-I .").lines()[0]
      == "p.dts:2:1: error: this '<' has no '>' on its line"
  })
}

// These are the things that mean something elsewhere in a source. M is a macro.
table Piece  | text: Str {
  letter     | "a"
  accented   | "ü"
  wide_space | "\u{a0}"
  space      | " "
  tab        | "\t"
  number     | "1"
  macro      | " M "
  comment    | "/*"
  ended      | "*/"
  slashes    | "//"
  quote      | "\""
  apostrophe | "'"
  backslash  | "\\"
  less       | "<"
  equals     | "="
  ampersand  | "&"
  brace      | "\{"
  include    | "/include/"
}

// The name goes between the two texts.
table Way     | before: Str                     | after: Str {
  hash        | "#include <"                    | ">"
  slashes     | "/include/<"                    | "> // >"
  next_line   | "/include/ // c\n<"             | ">"
  spaced      | "#  include /* c */ <"          | ">"
  continued   | "#include \\\n<"                | "\\\n>"
  commented   | "# /*\n*/ include /*\n*/ <"     | ">"
  in_body     | "#define ALL /include/ <"       | ">\nALL"
  in_argument | "#define F(x) x\nF(/include/ <" | ">)"
}

type Pieces = List<Piece> where it.size <= 8

test "any name that works in quotes works in brackets, however the include is written" (
  pieces: Pieces,
  first: Piece,
  is_padded: Bool,
) with scenarios {
  start = if first.text.trim().is_empty() or first.text.has('/') { "a" } else { first.text.trim() }
  name = "{start}{pieces.map(piece => piece.text).join("")}z"
  padding = if is_padded { " \t" } else { "" }
  with_tool(() => {
    write_file("inc/{name.split('/').filter(part => part != "").join("/")}", "/ \{ found; };")
    escaped = name.replace(`\`, `\\`).replace(`"`, `\"`)
    expect tree_of("#include \"{escaped}\"", "-I inc") == `/ { found; };`

    // What follows shows that the name has ended, and has left no comment or quote open.
    for way in Way.all {
      include = "{way.before}{padding}{name}{padding}{way.after}"
      expect tree_of("#define M m\n{include}\n/ \{ M = <1>; };", "-I inc")
        == `/ { found; m = <1>; };`
    }
  })
}
