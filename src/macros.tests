// Defining and using macros, through the whole command.
import server/scenarios { run_command, write_file }
import ./runs { error_in, root_of, run_on, with_tool }

test "a macro gives values, whole nodes, and parts of names and paths" with scenarios {
  lines = "#define N 1\n#define LED led@N \{ N-pins = <N (-N)>; };"
  with_tool(() => {
    expect root_of(lines, `LED p = &{/led@N};`)
      == `p = &{/led@1}; led@1 { 1-pins = <1 0xffffffff>; };`
  })
}

test "a macro doesn't expand in a string, a character, a comment or a longer word" with scenarios {
  with_tool(() => {
    expect root_of("#define A */", `p = "A", <'A' 0xA> /* A */; A_1;`)
      == `p = "A", <0x41 0xa>; A_1;`
  })
}

test "a directive may be within a value, but not within a string or a comment" with scenarios {
  with_tool(() => {
    expect root_of("", "p = <1\n /* c */ #define A 2\nA>, \"\n#undef A\n\" /*\n#undef A\n*/, <A>;")
      == `p = <1 2>, "\x0a#undef A\x0a", <2>;`
  })
}

test "a macro never expands inside itself, and lasts until it's undefined" with scenarios {
  with_tool(() => {
    expect root_of("#define a a-b\n#define b b,a", "a; b;\n#undef b\na;") == "a-b,a; b,a-b; a-b;"
  })
}

test "tokens that a macro puts side by side stay apart" with scenarios {
  with_tool(() => {
    expect root_of("#define E\n#define S /", "p = <(8 /E 2)>; a-E-b;") == "p = <4>; a--b;"
    expect error_in("#define L <\n/ \{ p = <(1 L< 2)>; };")
      == "p.dts:2:14: error: expected a number, but found '<'"
    expect error_in("#define S /\n/ \{ p = <(1 S/ 2\n)>; };")
      == "p.dts:2:14: error: expected a number, but found '/'"
  })
}

test "redefining a macro differently is a warning, and the new one wins" with scenarios {
  with_tool(() => {
    expect root_of("#define A (1 + 2)\n#define  A  (1  +/**/2) ", "p = <A>;") == "p = <3>;"
    outcome = run_on("#define A 1\n  #define A 2\n/ \{ p = <A>; };")
    expect outcome.exit_code == 0 and outcome.stdout.contains("p = <2>;")
    expect outcome.stderr
      == "p.dts:2:3: warning: 'A' is redefined\np.dts:1:1: note: it was defined differently here\n"
  })
}

test "each place in an error that a macro produced gets a note at the outermost" with scenarios {
  with_tool(() => {
    write_file("a.h", "#define GPIO &gpio\n#define PIN GPIO 7\n #define DROP /delete-node/ GPIO;")
    expect error_in("#include \"a.h\"\n/ \{ gpio: g \{}; p = <1 PIN>; };\nDROP").lines() == [
      "p.dts:2:24: error: &gpio refers to a deleted node, in 'p' of /",
      "a.h:2:1: note: the macro 'PIN' is defined here",
      "p.dts:3:1: note: /g was deleted here",
      "a.h:3:2: note: the macro 'DROP' is defined here",
    ]
  })
}

test "text after a macro keeps its place, and so does the file's end" with scenarios {
  lines = "#define LONG \\\n 1 2 3 4 5 6\n#define E\n"
  with_tool(() => {
    expect error_in(lines + "/ \{ p = <LONG E &x>; };")
      == "p.dts:4:17: error: &x doesn't refer to any node, in 'p' of /"
    expect error_in(lines + "/ \{ p = <LONG")
      == "p.dts:4:14: error: expected a number, but found the end of the file"
  })
}

test "a bad directive is an error, and what's left over after one is a warning" with scenarios {
  with_tool(() => {
    expect error_in(each("#define", "#undef")) == "p.dts:1:1: error: expected a macro's name"
    expect error_in("#define 1a") == "p.dts:1:9: error: '1a' can't be a macro's name"
    expect error_in("#undef defined") == "p.dts:1:8: error: 'defined' can't be a macro's name"
    expect error_in("#define Q \"a\n/ \{ p = Q\"; };").lines()[0]
      == "p.dts:2:9: error: this quote is never closed"
    expect run_on("#undef A B\n/ \{};").stderr
      == "p.dts:1:10: warning: the rest of this #undef is ignored\n"
  })
}

// Returns lines in which each macro up to M{last} is several copies of the one before it.
fn chain(first: Str, copies: Size, last: Size) -> Text {
  var lines = "#define M0 {first}\n"
  for at in 0..last {
    lines.add("#define M{at + 1}" + " M{at}".repeat(copies) + "\n")
  }

  lines
}

test "a use may nest 500 deep" with scenarios {
  with_tool(() => {
    expect root_of(chain("1", 1, 500), "p = <M499>;") == "p = <1>;"
    expect error_in(chain("1", 1, 500) + "/ \{ p = <M500>; };").lines() == [
      "p.dts:502:10: error: this macro's use is nested too deeply",
      "p.dts:501:1: note: the macro 'M500' is defined here",
    ]
  })
}

test "each use may produce a million tokens, counting those that vanish" with scenarios {
  // B gives 1,000 names, and each of those 999 more.
  lines = "#define E\n#define A{" E".repeat(999)}\n#define B{" A".repeat(1000)}"
  with_tool(() => {
    expect root_of(lines, "p = <B B>;") == "p = <>;"
    expect error_in(lines + " E\n/ \{ p = <B>; };").lines()[0]
      == "p.dts:4:10: error: this macro's use produces over a million tokens"
  })
}

test "arguments are split at commas outside parentheses and quotes, and expanded" with scenarios {
  lines = "#define ADD(a, b) (a + b)\n#define ID(x) x\n#define FIRST(a, b) a\n#define NONE() 7"
  with_tool(() => {
    expect root_of(lines, "p = <ADD(ADD(1, 2),\n ',') ADD /* c */\n(1, NONE( ))>, ID(\"),\");")
      == `p = <0x2f 8>, "),";`
    expect root_of(lines, "p = <ID(1)ID(2)ID()3 FIRST(4, ADD(wrong))>; a@ID( 5 )-b;")
      == "p = <1 2 3 4>; a@5-b;"
  })
}

test "a macro with parameters is only a name, unless a parenthesis follows it" with scenarios {
  lines = "#define F(x) x\n#define G F\n#define SPACED (1)"
  with_tool(() => {
    expect root_of(lines, "F; G-a; G(b); p = <SPACED>;") == "F; F-a; b; p = <1>;"
  })
}

test "the last parameter may take all of the remaining arguments" with scenarios {
  lines = "#define P(name, ...) name = <0 __VA_ARGS__>;\n#define Q(all...) q = all;"
  with_tool(() => {
    expect root_of(lines, "P(a) P(b,) P(c, 1>, <2) Q(<3>, <4>)")
      == "a = <0>; b = <0>; c = <0 1>, <2>; q = <3>, <4>;"
  })
}

test "a directive may come between a macro's arguments" with scenarios {
  with_tool(() => {
    expect root_of("#define F(a, b) a b", "p = <F(1,\n#define B 2\nB)>;") == "p = <1 2>;"
  })
}

test "a wrong number of arguments is an error at the outermost use" with scenarios {
  lines = "#define A()\n#define B(x)\n#define C(x, y, ...)\n#define D B(1, 2)\n "
  (use, message, line) = each(
    ("A(1)", "'A' takes 0 arguments, but is given 1", 1),
    ("B(,)", "'B' takes 1 argument, but is given 2", 2),
    ("B((1)", "the arguments of 'B' are never closed", 2),
    ("C()", "'C' takes at least 2 arguments, but is given 1", 3),
    ("D", "'B' takes 1 argument, but is given 2", 4),
  )
  with_tool(() => {
    expect error_in(lines + use)
      == "p.dts:5:2: error: {message}\n"
        + "p.dts:{line}:1: note: the macro '{use[..1]}' is defined here"
  })
}

test "an argument has the place of its use, and what follows has its own" with scenarios {
  lines = "#define F(x) x\n#define G F\n/ \{ p = <G(\n&a) &b>; };"
  with_tool(() => {
    expect error_in(lines).lines() == [
      "p.dts:3:10: error: &a doesn't refer to any node, in 'p' of /",
      "p.dts:2:1: note: the macro 'G' is defined here",
      "p.dts:4:5: error: &b doesn't refer to any node, in 'p' of /",
    ]
  })
}

test "a bad list of parameters is an error" with scenarios {
  (list, error) = each(
    ("(a", "10: error: this list of parameters is never closed"),
    ("(a,)", "13: error: expected a parameter's name"),
    ("(1)", "11: error: expected a parameter's name"),
    ("(a b)", "13: error: expected ',' or ')'"),
    ("(..., a)", "14: error: expected ')'"),
    ("(a, a)", "14: error: there are two parameters 'a'"),
  )
  with_tool(() => expect error_in("#define F{list}") == "p.dts:1:{error}")
}

test "other parameters make a different definition" with scenarios {
  with_tool(() => {
    expect root_of("#define F(a,b) a\n#define F( a, b )a", "F(p,);") == "p;"
    expect run_on("#define F(a,b) a\n#define F{each("(b,a)", "(a,b...)", "")} a").stderr
      .starts_with("p.dts:2:1: warning: 'F' is redefined")
  })
}

test "arguments may nest 500 deep" with scenarios {
  with_tool(() => {
    expect root_of("#define F(x) x", "F(".repeat(500) + "p" + ")".repeat(500) + ";") == "p;"
    expect error_in("#define F(x) x\n" + "F(".repeat(501) + "p" + ")".repeat(501)).lines()[0]
      == "p.dts:2:1: error: this macro's use is nested too deeply"
  })
}

test "## joins what's written, and its result may be a macro" with scenarios {
  lines = "#define CAT(a, b) a ## b\n#define JOIN(a, b) CAT(a, b)\n#define N 1\n#define N2 5\n#define P p##q"
  with_tool(() => {
    expect root_of(lines, "CAT(N, x); JOIN(N, x); P = <CAT(N, 2) CAT(0x, 1f) (1 CAT(<, <) 2)>;")
      == "Nx; 1x; pq = <5 0x1f 4>;"
    expect root_of(lines, "p = <CAT(,) CAT(, 1) 2 CAT(3, ) CAT(4 5, 6 7)>;")
      == "p = <1 2 3 4 0x38 7>;"
  })
}

test "## leaves tokens side by side if they don't make one" with scenarios {
  lines = "#define LED(n, x) led@ ## n ## x ## - ## n \{};\n#define CAT(a, b) a##b"
  with_tool(() => {
    expect root_of(lines, "LED(1, )") == "led@1-1 \{ };"
    expect error_in(lines + "\n/ \{ p CAT(/, /) q\n; };").lines()[0]
      == "p.dts:3:7: error: expected ';', but found '/'"
  })
}

test "## drops a comma if the remaining arguments are left out" with scenarios {
  lines =
    "#define P(name, ...) name = <0>, ## __VA_ARGS__;\n#define Q(...) q = <0> , ##__VA_ARGS__;"
  with_tool(() => {
    expect root_of(lines, "P(a) P(b, <1>, <2>) Q()") == "a = <0>; b = <0>, <1>, <2>; q = <0>;"
  })
}

test "# makes a string of what's written, and is otherwise part of a name" with scenarios {
  lines = "#define S(x) # x\n#define X(x) #pin-names = S(x), #x;\n#define N 1"
  with_tool(() => {
    expect root_of(lines, "X(N)") == `#pin-names = "1", "N";`
    expect root_of(lines, "p = S( a /* c */\n+\"b\\n\" '\"' ), S();")
      == `p = "a +\"b\\n\" '\"'", "";`
    expect error_in(lines + "\n/ \{ p = S(\\)\"\"; };").lines()[0]
      == "p.dts:4:9: error: this quote is never closed"
  })
}

test "## can't be at either end of a macro" with scenarios {
  with_tool(() => {
    expect error_in("#define A ## a") == "p.dts:1:11: error: '##' needs something on each side"
    expect error_in("#define A(a) a ##") == "p.dts:1:16: error: '##' needs something on each side"
  })
}

test "a conditional may choose a macro's argument" with scenarios {
  with_tool(() => {
    expect root_of("#define F(a) a", "p = <F(\n#ifdef F\n1\n#else\n2),\n#endif\n)>;") == "p = <1>;"
  })
}

test "a macro gives whole nodes, whose rows are at its use" with scenarios {
  with_tool(() => {
    write_file(
      "p.dts",
      """
        #define BUS #address-cells = <1>; #size-cells = <1>;
        #define HEX(a) 0x##a
        #define RELAY(n, at, ...) \\
        \trelay##n: relay@at \{ \\
        \t\treg = <HEX(at) 0x10>; \\
        \t\tlabel = #n; \\
        \t\tpins = <__VA_ARGS__>; \\
        \t};
        #define BASE 3000
        / \{
        \tBUS
        \tRELAY(0, 1000, 4)
        \tRELAY(1,
        \t\t2000,
        \t\t5>, <6)
        \tgpio@BASE \{ reg = <0x3000 0x10>; label = "BASE"; };
        };

        """,
    )

    outcome = run_command("p.dts")
    expect outcome.exit_code == 0
    expect outcome.stdout == """
      /dts-v1/;

      / \{
      \t#address-cells = <1>;
      \t#size-cells = <1>;

      \trelay0: relay@1000 \{
      \t\treg = <0x1000 0x10>;
      \t\tlabel = "0";
      \t\tpins = <4>;
      \t};

      \trelay1: relay@2000 \{
      \t\treg = <0x2000 0x10>;
      \t\tlabel = "1";
      \t\tpins = <5>, <6>;
      \t};

      \tgpio@3000 \{
      \t\treg = <0x3000 0x10>;
      \t\tlabel = "BASE";
      \t};
      };

      Address map of the processor
        0x00001000-0x0000100f  /relay@1000  p.dts:12
        0x00002000-0x0000200f  /relay@2000  p.dts:13
        0x00003000-0x0000300f  /gpio@3000   p.dts:16

      Overlaps: none

      """
    expect outcome.stderr == ""
  })
}

test "a reference that a macro gave to a deleted node shows the use, the macro and the deletion"
    with scenarios {
  with_tool(() => {
    write_file(
      "pins.h",
      """
        #define PIN(n) &gpio n 0
        #define RESET_PIN PIN(7)

        """,
    )
    write_file(
      "board.dtsi",
      """
        #include "pins.h"
        #define ONE 1
        / \{
        \tgpio: gpio \{ };
        \tradio \{ id = <ONE>; reset-gpios = <RESET_PIN>; };
        };

        """,
    )
    write_file(
      "p.dts",
      """
        #include "board.dtsi"
        /delete-node/ &gpio;

        """,
    )

    outcome = run_command("p.dts")
    expect outcome.exit_code == 2
    expect outcome.stdout == ""
    expect outcome.stderr.lines() == [
      "board.dtsi:5:37: error: &gpio refers to a deleted node, in 'reset-gpios' of /radio",
      "pins.h:2:1: note: the macro 'RESET_PIN' is defined here",
      "p.dts:2:1: note: /gpio was deleted here",
    ]
  })
}

test "a use that would never end is an error" with scenarios {
  with_tool(() => {
    write_file(
      "p.dts",
      """
        #define M0
        #define M1 M0 M0 M0 M0 M0 M0 M0 M0
        #define M2 M1 M1 M1 M1 M1 M1 M1 M1
        #define M3 M2 M2 M2 M2 M2 M2 M2 M2
        #define M4 M3 M3 M3 M3 M3 M3 M3 M3
        #define M5 M4 M4 M4 M4 M4 M4 M4 M4
        #define M6 M5 M5 M5 M5 M5 M5 M5 M5
        #define M7 M6 M6 M6 M6 M6 M6 M6 M6
        #define M8 M7 M7 M7 M7 M7 M7 M7 M7
        #define M9 M8 M8 M8 M8 M8 M8 M8 M8
        #define M10 M9 M9 M9 M9 M9 M9 M9 M9
        #define M11 M10 M10 M10 M10 M10 M10 M10 M10
        #define M12 M11 M11 M11 M11 M11 M11 M11 M11
        #define M13 M12 M12 M12 M12 M12 M12 M12 M12
        #define M14 M13 M13 M13 M13 M13 M13 M13 M13
        / \{ a = <1 M14>; };

        """,
    )

    outcome = run_command("p.dts")
    expect outcome.exit_code == 2
    expect outcome.stdout == ""
    expect outcome.stderr.lines() == [
      "p.dts:16:12: error: this macro's use produces over a million tokens",
      "p.dts:15:1: note: the macro 'M14' is defined here",
    ]
  })
}
