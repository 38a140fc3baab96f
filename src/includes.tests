// Finding and applying included files, and ending cycles of them.
import server/scenarios { run_command, write_file }
import ./runs { error_in, failure, printed_tree, run_on, tree_of, with_tool }

test "an include is found beside its includer, at the top or inside a node" with scenarios {
  with_tool(() => {
    write_file(
      "common/board.dtsi",
      `/dts-v1/; / { a: a { p = <1>; /include/ "pins.dtsi" r = <1>; }; };`,
    )
    write_file("common/pins.dtsi", `p = <2>; q = <2>; r = <2>;`)
    write_file("products/hub.dts", "#include \"../common/board.dtsi\"\n&a \{ q = <3>; };")
    expect printed_tree("products/hub.dts") == `/ { a: a { p = <2>; q = <3>; r = <1>; }; };`
  })
}

test "include folders are searched in order, after the includer's own" with scenarios {
  with_tool(() => {
    for folder in ["own", "one", "two"] { write_file("{folder}/x.dtsi", "/ \{ {folder}; };") }
    write_file("two/y.dtsi", `/ { y; };`)
    write_file("own/quoted.dts", `/include/ "x.dtsi" /include/ "y.dtsi"`)
    write_file("own/angled.dts", `#include <x.dtsi>`)
    expect printed_tree("-I one -I two/ own/quoted.dts") == `/ { own; y; };`
    expect printed_tree("-I one -I two own/angled.dts") == `/ { one; };`
  })
}

test "a bad include is an error at its place" with scenarios {
  with_tool(() => {
    write_file("missing.dts", ` /include/ "x"`)
    expect run_command("missing.dts") == failure(`missing.dts:1:2: error: can't find "x"`)

    write_file("sub/brace.dtsi", "p; };")
    write_file("folder.dts", `/include/ "sub"`)
    expect run_command("folder.dts").stderr
      .starts_with(`folder.dts:1:1: error: can't include "sub"`)

    write_file("brace.dts", `/ { /include/ "sub/brace.dtsi" };`)
    expect run_command("brace.dts")
      == failure("sub/brace.dtsi:1:4: error: expected a property or a node, but found '}'")
  })
}

test "a file may be included twice, but not by itself" with scenarios {
  with_tool(() => {
    write_file("flag.dtsi", "flag;")
    write_file("twice.dts", `/ { a { /include/ "flag.dtsi" }; /include/ "flag.dtsi" };`)
    expect printed_tree("twice.dts") == `/ { flag; a { flag; }; };`

    write_file("a.dts", `/include/ "sub/b.dtsi"`)
    write_file("sub/b.dtsi", `/include/ "../a.dts"`)
    expect run_command("a.dts")
      == failure(`sub/b.dtsi:1:1: error: "sub/../a.dts" ends up including itself`)
  })
}

test "includes that nest too deeply are an error, and don't overflow the stack" with scenarios {
  with_tool(() => {
    write_file("a.dts", `/ { /include/ "0" };`)
    for at in 0..400 {
      write_file("{at}", `a {`.repeat(490) + "/include/ \"{at + 1}\"" + "};".repeat(490))
    }

    expect run_command("a.dts")
      == failure("0:1:1471: error: what this includes is nested too deeply")

    for at in 0..600 { write_file("{at}", "/include/ \"{at + 1}\"") }
    expect run_command("0") == failure("499:1:1: error: what this includes is nested too deeply")
  })
}

test "an include is found wherever the parser sees one, and nowhere else" with scenarios {
  with_tool(() => {
    write_file("a", "a;")
    write_file("b", "b;")
    expect tree_of(
      `/ { /* #include "x" */ p = "/include/ \"x\"", <'"'>; #include"a"#include < b > };`,
      "-I .",
    ) == `/ { p = "/include/ \"x\"", <0x22>; a; b; };`
    expect tree_of(`/ { *n { include {}; }; }; &{/*n/include/} { /include/ /* c */ "a" };`)
      == `/ { *n { include { a; }; }; };`
  })
}

test "a macro lasts into and out of both kinds of include, and through later layers"
    with scenarios {
  include = each("/include/", "#include", "#  include", "#include \\\n")
  with_tool(() => {
    write_file("A", "#define B (A + 1)\n/ \{ a = <A>; };")
    write_file("first.dts", "#define A 1\n{include} <A>\n/ \{ b = <B>; };")
    expect tree_of(`/ { c = <B>; };`, "-I . first.dts") == `/ { a = <1>; b = <2>; c = <2>; };`
  })
}

test "an include's name isn't expanded in an argument either" with scenarios {
  with_tool(() => {
    write_file("a.h", "a;")
    expect tree_of("#define h x\n#define ROOT(all) / \{ all };\nROOT(/include/ <a.h>)", "-I .")
      == `/ { a; };`
  })
}

test "a macro may give an include, but not an include's name" with scenarios {
  with_tool(() => {
    write_file("a.h", "#define A a;")
    expect tree_of("#define ALL /include/ \"a.h\" A\n/ \{ ALL };") == `/ { a; };`
    expect error_in("#define NAME \"a.h\"\n#include NAME")
      == `p.dts:2:10: error: expected '"', but found 'N'`
    expect error_in("#define I include\n/I/ \"a.h\"")
      == "p.dts:2:1: error: an include can't be made of pieces"
  })
}

test "a file is applied twice, unless its guard or #pragma once stops that" with scenarios {
  (before, after, tree) = each(
    ("", "", `/ { a; };`),
    ("#ifndef A\n#define A\n", "#endif", `/ { };`),
    ("#pragma once\n", "", `/ { };`),
    ("#ifdef NO\n#pragma once\n#endif\n", "", `/ { a; };`),
  )
  with_tool(() => {
    write_file("sub/a", "{before}/ \{ a; };\n{after}")
    layers = "#include \"sub/a\"\n/ \{ /delete-property/ a; };"
    expect tree_of("{layers} /include/ \"sub/../sub/a\"") == tree

    write_file("first.dts", layers)
    expect tree_of("", "first.dts sub/a") == tree
  })
}

test "guards and #pragma once end a cycle, and macros last through layers" with scenarios {
  with_tool(() => {
    write_file(
      "a.dtsi",
      "#pragma once\n#include \"b.dtsi\"\n#define SPEED 1\n/ \{ dimmer: dimmer \{ }; };\n",
    )
    write_file(
      "b.dtsi",
      """
        #ifndef B
        #define B
        #include "a.dtsi"
        #include "b.dtsi"
        #define relay relay
        / \{ relay \{ }; };
        #endif
        """,
    )
    write_file(
      "first.dts",
      """
        #include "a.dtsi"
        /delete-node/ &dimmer;
        /include/ "a.dtsi"
        / \{ first = <SPEED>; };
        #define SPEED 2
        """,
    )
    extra = "/ \{ second = <SPEED>; };\n#undef SPEED\n#ifndef SPEED\n/ \{ SPEED; };\n#endif\n"
    outcome = run_on(extra, "first.dts")
    expect outcome.exit_code == 0
    expect outcome.stdout
      == "/dts-v1/;\n\n/ \{\n\tfirst = <1>;\n\tsecond = <2>;\n\tSPEED;\n\n\trelay \{\n\t};\n};\n"
    expect outcome.stderr.lines() == [
      "first.dts:5:1: warning: 'SPEED' is redefined",
      "a.dtsi:3:1: note: it was defined differently here",
    ]
  })
}

test "one file's guard or #pragma once ends a cycle through others" with scenarios {
  (before, after) = each(("#ifndef A\n#define A", "#endif"), ("#pragma once", ""))
  with_tool(() => {
    write_file("a", "{before}\n#include \"p.dts\"\n/ \{ a; };\n{after}")
    expect tree_of("#include \"a\"\n/ \{ p; };") == `/ { p; a; };`
  })
}

test "an endless cycle is an error, even if it keeps changing the macros" with scenarios {
  lines = each("#define A 1\n#define A 1", "#define A\n#undef A", "#ifdef NO\n#endif")
  with_tool(() => {
    expect error_in("{lines}\n#include \"p.dts\"\n#include \"p.dts\"")
      == `p.dts:3:1: error: "p.dts" ends up including itself`
  })
}

test "any other #pragma is an error" with scenarios {
  with_tool(() => {
    expect error_in(each("#pragma", "#pragma pack"))
      == "p.dts:1:1: error: no #pragma is supported but #pragma once"
  })
}

test "an #include may be followed by anything" with scenarios {
  with_tool(() => {
    expect error_in("# include -") == `p.dts:1:11: error: expected '"', but found '-'`
    expect tree_of("#define I #include\n/ \{ I-a; };") == `/ { #include-a; };`
  })
}

test "a comment after an #include ends with its line, even at a backslash" with scenarios {
  with_tool(() => {
    write_file("a", `/ { a; };`)
    expect tree_of("#include \"a\" // C:\\\n/ \{ p; };") == `/ { a; p; };`
  })
}

test "the same comment after a #define takes the next line with it" with scenarios {
  text = """
    #include "a.dtsi" // from C:\\
    / \{ second; };
    #define N 1 // from C:\\
    / \{ never; };
    / \{ third = <N>; };
    """
  with_tool(() => {
    write_file("a.dtsi", "/ \{ first; };\n")
    expect tree_of(text) == `/ { first; second; third = <1>; };`
  })
}

test "addresses come from a guarded header, and rows keep their own lines" with scenarios {
  with_tool(() => {
    write_file(
      "inc/hearth/mem.h",
      """
        #ifndef HEARTH_MEM_H
        #define HEARTH_MEM_H
        #define SIZE_K(n) \\
        \t((n) * 1024)
        # define GPIO_BASE 0x1000 /* port A */
        #endif

        """,
    )
    write_file(
      "board.dtsi",
      """
        #include <hearth/mem.h>
        / \{
        \t#address-cells = <1>;
        \t#size-cells = <1>;
        \tsram: sram@0 \{ reg = <0 SIZE_K(4)>; };
        \tgpio@1000 \{ reg = <GPIO_BASE 0x100>; };
        };

        """,
    )
    write_file(
      "p.dts",
      """
        /dts-v1/;
        #include "board.dtsi"
        #include <hearth/mem.h>
        &sram \{ reg = <0 SIZE_K(4 + 4)>; };

        """,
    )

    outcome = run_command("-I inc --only overlaps p.dts")
    expect outcome.exit_code == 1
    expect outcome.stdout == """
      Overlaps: 1

      Overlap at 0x00001000-0x000010ff of the processor
        0x00000000-0x00001fff  /sram@0     p.dts:4
        0x00001000-0x000010ff  /gpio@1000  board.dtsi:6

      """
    expect outcome.stderr == ""
  })
}
