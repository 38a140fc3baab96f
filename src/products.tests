// Whole products that use macros and conditionals, with all that they print.
import server/scenarios { run_command, write_file }
import ./runs { with_tool }

test "-D chooses a variant, and rows keep their lines after skipped ones" with scenarios {
  with_tool(() => {
    write_file(
      "p.dts",
      """
        / \{
        \t#address-cells = <1>;
        \t#size-cells = <1>;
        #if REV > 2 || UNKNOWN
        #include "missing.dtsi"
        #error this revision isn't made yet
        \t} } not source
        #elif REV == 2 && defined(RADIO) && RADIO == 1
        \tradio@2000 \{
        \t\treg = <0x2000
        #if -1 < 0 && (1 || 1 / 0)
        \t\t\t0x200
        #else
        \t\t\t0x400
        #endif
        \t\t>;
        \t};
        #else
        \tdimmer@2000 \{ reg = <0x2000 0x100>; };
        #endif
        \tgpio@2200 \{ reg = <0x2200 0x100>; };
        };

        """,
    )

    outcome = run_command("-D REV=3 -D RADIO -D REV=2 --only map p.dts")
    expect outcome.exit_code == 0
    expect outcome.stdout == """
      Address map of the processor
        0x00002000-0x000021ff  /radio@2000  p.dts:10
        0x00002200-0x000022ff  /gpio@2200   p.dts:21

      """
    expect outcome.stderr.lines() == [
      "-D REV=2: warning: 'REV' is redefined",
      "-D REV=3: note: it was defined differently here",
    ]
  })
}

test "a macro gives whole nodes, whose rows are at its use" with scenarios {
  with_tool(() => {
    write_file(
      "p.dts",
      """
        #define BUS #address-cells = <1>; #size-cells = <1>;
        #define HEX(a) 0x##a
        #define RELAY(n, at, ...) \\
        \trelay##n: relay@at \{ \\
        \t\treg = <HEX(at) 0x10>; \\
        \t\tlabel = #n; \\
        \t\tpins = <__VA_ARGS__>; \\
        \t};
        #define BASE 3000
        / \{
        \tBUS
        \tRELAY(0, 1000, 4)
        \tRELAY(1,
        \t\t2000,
        \t\t5>, <6)
        \tgpio@BASE \{ reg = <0x3000 0x10>; label = "BASE"; };
        };

        """,
    )

    outcome = run_command("p.dts")
    expect outcome.exit_code == 0
    expect outcome.stdout == """
      /dts-v1/;

      / \{
      \t#address-cells = <1>;
      \t#size-cells = <1>;

      \trelay0: relay@1000 \{
      \t\treg = <0x1000 0x10>;
      \t\tlabel = "0";
      \t\tpins = <4>;
      \t};

      \trelay1: relay@2000 \{
      \t\treg = <0x2000 0x10>;
      \t\tlabel = "1";
      \t\tpins = <5>, <6>;
      \t};

      \tgpio@3000 \{
      \t\treg = <0x3000 0x10>;
      \t\tlabel = "BASE";
      \t};
      };

      Address map of the processor
        0x00001000-0x0000100f  /relay@1000  p.dts:12
        0x00002000-0x0000200f  /relay@2000  p.dts:13
        0x00003000-0x0000300f  /gpio@3000   p.dts:16

      Overlaps: none

      """
    expect outcome.stderr == ""
  })
}

test "a reference that a macro gave to a deleted node shows the use, the macro and the deletion"
    with scenarios {
  with_tool(() => {
    write_file(
      "pins.h",
      """
        #define PIN(n) &gpio n 0
        #define RESET_PIN PIN(7)

        """,
    )
    write_file(
      "board.dtsi",
      """
        #include "pins.h"
        #define ONE 1
        / \{
        \tgpio: gpio \{ };
        \tradio \{ id = <ONE>; reset-gpios = <RESET_PIN>; };
        };

        """,
    )
    write_file(
      "p.dts",
      """
        #include "board.dtsi"
        /delete-node/ &gpio;

        """,
    )

    outcome = run_command("p.dts")
    expect outcome.exit_code == 2
    expect outcome.stdout == ""
    expect outcome.stderr.lines() == [
      "board.dtsi:5:37: error: &gpio refers to a deleted node, in 'reset-gpios' of /radio",
      "pins.h:2:1: note: the macro 'RESET_PIN' is defined here",
      "p.dts:2:1: note: /gpio was deleted here",
    ]
  })
}

test "a use that would never end is an error" with scenarios {
  with_tool(() => {
    write_file(
      "p.dts",
      """
        #define M0
        #define M1 M0 M0 M0 M0 M0 M0 M0 M0
        #define M2 M1 M1 M1 M1 M1 M1 M1 M1
        #define M3 M2 M2 M2 M2 M2 M2 M2 M2
        #define M4 M3 M3 M3 M3 M3 M3 M3 M3
        #define M5 M4 M4 M4 M4 M4 M4 M4 M4
        #define M6 M5 M5 M5 M5 M5 M5 M5 M5
        #define M7 M6 M6 M6 M6 M6 M6 M6 M6
        #define M8 M7 M7 M7 M7 M7 M7 M7 M7
        #define M9 M8 M8 M8 M8 M8 M8 M8 M8
        #define M10 M9 M9 M9 M9 M9 M9 M9 M9
        #define M11 M10 M10 M10 M10 M10 M10 M10 M10
        #define M12 M11 M11 M11 M11 M11 M11 M11 M11
        #define M13 M12 M12 M12 M12 M12 M12 M12 M12
        #define M14 M13 M13 M13 M13 M13 M13 M13 M13
        / \{ a = <1 M14>; };

        """,
    )

    outcome = run_command("p.dts")
    expect outcome.exit_code == 2
    expect outcome.stdout == ""
    expect outcome.stderr.lines() == [
      "p.dts:16:12: error: this macro's use produces over a million tokens",
      "p.dts:15:1: note: the macro 'M14' is defined here",
    ]
  })
}
