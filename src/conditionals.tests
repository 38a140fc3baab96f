import server/scenarios { CommandResult, run_command, write_file }
import ./helpers { one_device_board }
import ./runs { error_in, root_of, run_on, tree_of, with_tool }

test "a branch is chosen by whether a macro is defined, even within a value" with scenarios {
  value = "p = <1\n#ifdef A\n2\n#ifndef B\n3\n#else\n4\n#endif\n#else\n5\n#endif\n>;"
  with_tool(() => {
    expect root_of("#define A", value) == "p = <1 2 3>;"
    expect root_of("#define A\n#define B()", value) == "p = <1 2 4>;"
    expect root_of("#define A\n#undef A", value) == "p = <1 5>;"
  })
}

test "skipped lines needn't be valid, and do nothing" with scenarios {
  skipped = each(
    "} it's \" /* not source",
    "#define p q",
    "#undef V",
    "#include \"missing\"\n# include <missing>\n/include/ \"missing\"",
    "/delete-node/ a;",
    "#error no\n#pragma other\n#define\nV(",
    "#ifdef\n#else\nq;\n#endif",
    "/*\n#else\n*/ \"/*\" #else",
    "#define C \\\n#else",
  )
  with_tool(() => {
    expect root_of("#define V() 1", "a \{};\n#ifdef NO\n{skipped}\n#endif\np = <V()>;")
      == `p = <1>; a { };`
  })
}

test "a conditional must end in the file where it began" with scenarios {
  with_tool(() => {
    write_file(
      "board.dtsi",
      "/ \{ };\n\n#{each("ifndef", "ifdef")} NO\n#else\n/ \{ radio \{ }; };\n",
    )
    expect error_in("#include \"board.dtsi\"\n#endif\n")
      == "board.dtsi:3:1: error: this conditional has no #endif in its file"
  })
}

test "a stray #elif, #else or #endif is an error" with scenarios {
  word = each("#elif", "#elifdef", "#elifndef", "#else", "#endif")
  with_tool(() => {
    write_file("a", " {word}")
    expect error_in("#ifndef NO\n#include \"a\"\n#endif")
      == "a:1:2: error: this {word} has no #if in its file"
    if word != "#endif" {
      expect error_in("#ifdef NO\n#ifdef NO\n#else\n{word}\n#endif\n#endif")
        == "p.dts:4:1: error: this {word} comes after an #else\np.dts:3:1: note: the #else is here"
    }
  })
}

test "a comment or a quote that hides an #endif is the error" with scenarios {
  with_tool(() => {
    expect error_in("#{each("ifdef", "ifndef")} NO\n /*\n#endif")
      == "p.dts:2:2: error: this comment is never closed"
    expect error_in("#ifndef NO\n/ \{ p = \"a; };\n#endif")
      == "p.dts:2:9: error: this quote is never closed"
  })
}

test "what's left over after a conditional's directive is a warning, unless it's skipped"
    with scenarios {
  with_tool(() => {
    expect run_on("#ifdef A B\n#ifdef C D\n#else E\n#endif F\n#else G\n/ \{};\n#endif H").stderr
        .lines()
      == [
        "p.dts:1:10: warning: the rest of this #ifdef is ignored",
        "p.dts:5:7: warning: the rest of this #else is ignored",
        "p.dts:7:8: warning: the rest of this #endif is ignored",
      ]
  })
}

test "#error shows its text" with scenarios {
  with_tool(() => {
    expect error_in("#define REV 3\n/ \{};\n # error REV \\\n  isn't made")
      == "p.dts:3:2: error: #error REV isn't made"
    expect error_in("#error") == "p.dts:1:1: error: #error"
  })
}

test "a path that's begun in skipped lines ends with them" with scenarios {
  with_tool(() => {
    expect root_of("", "\n#ifdef NO\n&\{\n#endif\n/*\n#error\n*/ p;") == "p;"
  })
}

test "the first branch whose condition holds is taken, and later ones aren't worked out"
    with scenarios {
  lines = "\n#if N == 1\na;\n#elif N <= 2\nb;\n#elif 1 / (N - 2) == 1\nc;\n#else\nd;\n#endif\n"
  with_tool(() => {
    for at, name in ["a;", "b;", "c;", "d;"] { expect root_of("#define N {at + 1}", lines) == name }
    expect root_of("#if 0\n#if (\n#elif (\n#endif\n#endif", "p;") == "p;"
  })
}

test "a condition has macros and defined" with scenarios {
  lines = "#define A 0\n#define MAX(a, b) (a > b ? a : b)\n#define HAS defined(HAS)\n#define S S\n"
  condition = each(
    "defined A && defined ( MAX ) && !defined B && !defined(B)",
    "MAX(A, MAX (2, 1)) == 2",
    "HAS && !S && !MAX",
    "1 \\\n && /*\n*/ 1 // && 0",
  )
  with_tool(() => expect root_of(lines, "\n#if {condition}\np;\n#endif\n") == "p;")
}

test "a mistake in a condition is at its own place, or at its macro's" with scenarios {
  with_tool(() => {
    expect error_in("#define Z 0\n#if 1 + \\\n 2 / Z\n#endif")
      == "p.dts:3:4: error: division by zero"
    expect error_in("#define BAD 1 / 0\n#if 0\n#elif 2 + BAD\n#endif")
      == "p.dts:3:11: error: division by zero\np.dts:1:1: note: the macro 'BAD' is defined here"
    expect error_in("#if defined {each("", "1", "(A", "(A B)", "()")}\n#endif")
      == "p.dts:1:5: error: expected NAME or (NAME) after 'defined'"
    expect error_in("#define F(x) x\n#if F(1\n)\n#endif").lines()[0]
      == "p.dts:2:5: error: the arguments of 'F' are never closed"
  })
}

test "#elifdef chooses the variant, and its overlap is shown" with scenarios {
  stdout = """
    Overlaps: 1

    Overlap at 0x00000000-0x00000003 of the processor
      0x00000000-0x00000003  /a  board.dts:4
      0x00000000-0x00000003  /b  p.dts:5

    """
  with_tool(() => {
    write_file("board.dts", one_device_board)
    write_file(
      "p.dts",
      """
        / \{
        #ifdef A
        \tb \{ reg = <0x10 4>; };
        #elifdef B
        \tb \{ reg = <0 4>; };
        #else
        \tb \{ reg = <0x20 4>; };
        #endif
        };

        """,
    )
    expect run_command("-D B --only overlaps board.dts p.dts")
      == CommandResult { exit_code: 1, stdout }
  })
}

test "#elifndef is taken if its macro isn't defined, and no earlier branch was" with scenarios {
  source = """
    / \{
    #ifdef A
    \tfirst;
    #elifndef B
    \tsecond;
    #endif
    #ifdef B
    \tthird;
    #elifndef A
    \tfourth;
    #elifndef B
    \tfifth;
    #else
    \tsixth;
    #endif
    };

    """
  with_tool(() => expect tree_of(source, "-D A") == `/ { first; fifth; };`)
}

test "#elifdef and #elifndef need one name, unless an earlier branch was taken" with scenarios {
  word = each("#elifdef", "#elifndef")
  with_tool(() => {
    expect error_in("#if 0\n{word}\n#endif") == "p.dts:2:1: error: expected a macro's name"
    expect run_on("/ \{};\n#if 0\n{word} A B\n#endif").stderr
      == "p.dts:3:{word.size + 4}: warning: the rest of this {word} is ignored\n"
    expect root_of("#if 1\n{word}\n#error\n{word} A B\n#endif", "p;") == "p;"
  })
}

test "-D chooses a variant, and rows keep their lines after skipped ones" with scenarios {
  with_tool(() => {
    write_file(
      "p.dts",
      """
        / \{
        \t#address-cells = <1>;
        \t#size-cells = <1>;
        #if REV > 2 || UNKNOWN
        #include "missing.dtsi"
        #error this revision isn't made yet
        \t} } not source
        #elif REV == 2 && defined(RADIO) && RADIO == 1
        \tradio@2000 \{
        \t\treg = <0x2000
        #if -1 < 0 && (1 || 1 / 0)
        \t\t\t0x200
        #else
        \t\t\t0x400
        #endif
        \t\t>;
        \t};
        #else
        \tdimmer@2000 \{ reg = <0x2000 0x100>; };
        #endif
        \tgpio@2200 \{ reg = <0x2200 0x100>; };
        };

        """,
    )

    outcome = run_command("-D REV=3 -D RADIO -D REV=2 --only map p.dts")
    expect outcome.exit_code == 0
    expect outcome.stdout == """
      Address map of the processor
        0x00002000-0x000021ff  /radio@2000  p.dts:10
        0x00002200-0x000022ff  /gpio@2200   p.dts:21

      """
    expect outcome.stderr.lines() == [
      "-D REV=2: warning: 'REV' is redefined",
      "-D REV=3: note: it was defined differently here",
    ]
  })
}
