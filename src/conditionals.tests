import server/scenarios { write_file }
import ./runs { error_in, root_of, run_on, with_tool }

test "a branch is chosen by whether a macro is defined, even within a value" with scenarios {
  value = "p = <1\n#ifdef A\n2\n#ifndef B\n3\n#else\n4\n#endif\n#else\n5\n#endif\n>;"
  with_tool(() => {
    expect root_of("#define A", value) == "p = <1 2 3>;"
    expect root_of("#define A\n#define B()", value) == "p = <1 2 4>;"
    expect root_of("#define A\n#undef A", value) == "p = <1 5>;"
  })
}

test "skipped lines needn't be valid, and do nothing" with scenarios {
  skipped = each(
    "} it's \" /* not source",
    "#define p q",
    "#undef V",
    "#include \"missing\"\n# include <missing>\n/include/ \"missing\"",
    "/delete-node/ a;",
    "#error no\n#pragma other\n#define\nV(",
    "#ifdef\n#else\nq;\n#endif",
    "/*\n#else\n*/ \"/*\" #else",
    "#define C \\\n#else",
  )
  with_tool(() => {
    expect root_of("#define V() 1", "a \{};\n#ifdef NO\n{skipped}\n#endif\np = <V()>;")
      == `p = <1>; a { };`
  })
}

test "a node that's only opened in skipped lines leaves nothing to check" with scenarios {
  with_tool(() => {
    expect error_in("#ifdef NO\n/ \{};\n#endif").contains("there's nothing to check")
  })
}

test "a conditional must end in the file where it began" with scenarios {
  with_tool(() => {
    write_file(
      "board.dtsi",
      "/ \{ };\n\n#{each("ifndef", "ifdef")} NO\n#else\n/ \{ radio \{ }; };\n",
    )
    expect error_in("#include \"board.dtsi\"\n#endif\n")
      == "board.dtsi:3:1: error: this conditional has no #endif in its file"
  })
}

test "a stray #elif, #else or #endif is an error" with scenarios {
  word = each("#elif", "#else", "#endif")
  with_tool(() => {
    write_file("a", " {word}")
    expect error_in("#ifndef NO\n#include \"a\"\n#endif")
      == "a:1:2: error: this {word} has no #if in its file"
    if word != "#endif" {
      expect error_in("#ifdef NO\n#ifdef NO\n#else\n{word}\n#endif\n#endif")
        == "p.dts:4:1: error: this {word} comes after an #else\np.dts:3:1: note: the #else is here"
    }
  })
}

test "a comment or a quote that hides an #endif is the error" with scenarios {
  with_tool(() => {
    expect error_in("#{each("ifdef", "ifndef")} NO\n /*\n#endif")
      == "p.dts:2:2: error: this comment is never closed"
    expect error_in("#ifndef NO\n/ \{ p = \"a; };\n#endif")
      == "p.dts:2:9: error: this quote is never closed"
  })
}

test "what's left over after a conditional's directive is a warning, unless it's skipped"
    with scenarios {
  with_tool(() => {
    expect run_on("#ifdef A B\n#ifdef C D\n#else E\n#endif F\n#else G\n/ \{};\n#endif H").stderr
        .lines()
      == [
        "p.dts:1:10: warning: the rest of this #ifdef is ignored",
        "p.dts:5:7: warning: the rest of this #else is ignored",
        "p.dts:7:8: warning: the rest of this #endif is ignored",
      ]
  })
}

test "#error shows its text" with scenarios {
  with_tool(() => {
    expect error_in("#define REV 3\n/ \{};\n # error REV \\\n  isn't made")
      == "p.dts:3:2: error: #error REV isn't made"
    expect error_in("#error") == "p.dts:1:1: error: #error"
  })
}

test "a path that's begun in skipped lines ends with them" with scenarios {
  with_tool(() => {
    expect root_of("", "\n#ifdef NO\n&\{\n#endif\n/*\n#error\n*/ p;") == "p;"
  })
}
