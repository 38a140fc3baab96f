import server/scenarios { write_file }
import ./runs { error_in, run_on, tree_of, with_tool }

test "an include is found wherever the parser sees one, and nowhere else" with scenarios {
  with_tool(() => {
    write_file("a", "a;")
    write_file("b", "b;")
    expect tree_of(
      `/ { /* #include "x" */ p = "/include/ \"x\"", <'"'>; #include"a"#include < b > };`,
      "-I .",
    ) == `/ { p = "/include/ \"x\"", <0x22>; a; b; };`
    expect tree_of(`/ { *n { include {}; }; }; &{/*n/include/} { /include/ /* c */ "a" };`)
      == `/ { *n { include { a; }; }; };`
  })
}

test "an include that fails doesn't come before an earlier mistake" with scenarios {
  with_tool(() => {
    expect error_in(`&x {}; /include/ "missing"`)
      == "p.dts:1:1: error: &x doesn't refer to any node"
    expect error_in(`/ { /delete-node/ a; }; /include/ "missing" &x {};`)
      == "p.dts:1:5: warning: / has no child 'a' to delete\n"
        + `p.dts:1:25: error: can't find "missing"`
    expect error_in(`/include/ "missing" / { a = <1> };`)
      == "p.dts:1:33: error: expected ';', but found '}'"
  })
}

test "a macro lasts into and out of both kinds of include, and through later layers"
    with scenarios {
  include = each("/include/", "#include", "#  include", "#include \\\n")
  with_tool(() => {
    write_file("A", "#define B (A + 1)\n/ \{ a = <A>; };")
    write_file("first.dts", "#define A 1\n{include} <A>\n/ \{ b = <B>; };")
    expect tree_of(`/ { c = <B>; };`, "-I . first.dts") == `/ { a = <1>; b = <2>; c = <2>; };`
  })
}

test "an include's name isn't expanded in an argument either" with scenarios {
  with_tool(() => {
    write_file("a.h", "a;")
    expect tree_of("#define h x\n#define ROOT(all) / \{ all };\nROOT(/include/ <a.h>)", "-I .")
      == `/ { a; };`
  })
}

test "a macro may give an include, but not an include's name" with scenarios {
  with_tool(() => {
    write_file("a.h", "#define A a;")
    expect tree_of("#define ALL /include/ \"a.h\" A\n/ \{ ALL };") == `/ { a; };`
    expect error_in("#define NAME \"a.h\"\n#include NAME")
      == `p.dts:2:10: error: expected '"', but found 'N'`
    expect error_in("#define I include\n/I/ \"a.h\"")
      == "p.dts:2:1: error: an include can't be made of pieces"
  })
}

test "a file is applied twice, unless its guard or #pragma once stops that" with scenarios {
  (before, after, tree) = each(
    ("", "", `/ { a; };`),
    ("#ifndef A\n#define A\n", "#endif", `/ { };`),
    ("#pragma once\n", "", `/ { };`),
    ("#ifdef NO\n#pragma once\n#endif\n", "", `/ { a; };`),
  )
  with_tool(() => {
    write_file("sub/a", "{before}/ \{ a; };\n{after}")
    layers = "#include \"sub/a\"\n/ \{ /delete-property/ a; };"
    expect tree_of("{layers} /include/ \"sub/../sub/a\"") == tree

    write_file("first.dts", layers)
    expect tree_of("", "first.dts sub/a") == tree
  })
}

test "guards and #pragma once end a cycle, and macros last through layers" with scenarios {
  with_tool(() => {
    write_file(
      "a.dtsi",
      "#pragma once\n#include \"b.dtsi\"\n#define SPEED 1\n/ \{ dimmer: dimmer \{ }; };\n",
    )
    write_file(
      "b.dtsi",
      """
        #ifndef B
        #define B
        #include "a.dtsi"
        #include "b.dtsi"
        #define relay relay
        / \{ relay \{ }; };
        #endif
        """,
    )
    write_file(
      "first.dts",
      """
        #include "a.dtsi"
        /delete-node/ &dimmer;
        /include/ "a.dtsi"
        / \{ first = <SPEED>; };
        #define SPEED 2
        """,
    )
    extra = "/ \{ second = <SPEED>; };\n#undef SPEED\n#ifndef SPEED\n/ \{ SPEED; };\n#endif\n"
    outcome = run_on(extra, "first.dts")
    expect outcome.exit_code == 0
    expect outcome.stdout
      == "/dts-v1/;\n\n/ \{\n\tfirst = <1>;\n\tsecond = <2>;\n\tSPEED;\n\n\trelay \{\n\t};\n};\n"
    expect outcome.stderr.lines() == [
      "first.dts:5:1: warning: 'SPEED' is redefined",
      "a.dtsi:3:1: note: it was defined differently here",
    ]
  })
}

test "one file's guard or #pragma once ends a cycle through others" with scenarios {
  (before, after) = each(("#ifndef A\n#define A", "#endif"), ("#pragma once", ""))
  with_tool(() => {
    write_file("a", "{before}\n#include \"p.dts\"\n/ \{ a; };\n{after}")
    expect tree_of("#include \"a\"\n/ \{ p; };") == `/ { p; a; };`
  })
}

test "an endless cycle is an error, even if it keeps changing the macros" with scenarios {
  lines = each("#define A 1\n#define A 1", "#define A\n#undef A", "#ifdef NO\n#endif")
  with_tool(() => {
    expect error_in("{lines}\n#include \"p.dts\"\n#include \"p.dts\"")
      == `p.dts:3:1: error: "p.dts" ends up including itself`
  })
}

test "any other #pragma is an error" with scenarios {
  with_tool(() => {
    expect error_in(each("#pragma", "#pragma pack"))
      == "p.dts:1:1: error: no #pragma is supported but #pragma once"
  })
}

test "a missing header is the error, and not the macros that it would have defined" with scenarios {
  rest = each(
    `/ { p = <BASE>; };`,
    `/ { RELAY(1) };`,
    `/ { BUS /* c */ };`,
    `ALL`,
    "#ifndef BASE\n#error no base\n#endif",
    "#ifndef BASE\n/ \{ p = <1> };\n#endif",
  )
  with_tool(() => {
    write_file("board.dtsi", "#include <mem.h>")
    write_file("part.dtsi", "#include <mem.h>\np = <BASE>;")
    expect error_in("#include <mem.h>\n{rest}") == `p.dts:1:1: error: can't find "mem.h"`
    expect error_in("#include \"board.dtsi\"\n{rest}")
      == `board.dtsi:1:1: error: can't find "mem.h"`
    expect error_in(`/ { /include/ "part.dtsi" };`) == `part.dtsi:1:1: error: can't find "mem.h"`
    expect error_in("/ \{ p = q; };\n#include <mem.h>")
      == "p.dts:1:9: error: expected a value, but found 'q'"
  })
}

test "an #include may be followed by anything" with scenarios {
  with_tool(() => {
    expect error_in("# include -") == `p.dts:1:11: error: expected '"', but found '-'`
    expect tree_of("#define I #include\n/ \{ I-a; };") == `/ { #include-a; };`
  })
}

test "without macros, a comment after an #include ends with its line" with scenarios {
  with_tool(() => {
    write_file("a", `/ { a; };`)
    expect tree_of("#include \"a\" // C:\\\n/ \{ p; };") == `/ { a; p; };`
  })
}

test "without macros, a syntax error still comes before a cycle" with scenarios {
  with_tool(() => {
    expect error_in(`/include/ "p.dts" / { p = q; };`)
      == "p.dts:1:27: error: expected a value, but found 'q'"
  })
}
