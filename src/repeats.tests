// A name that's written twice in one block, with an include between.
import server/scenarios { CommandResult, run_command, write_file }
import ./runs { printed_tree, with_tool }

const two_gpios = """
  / \{
  \t#address-cells = <1>;
  \t#size-cells = <1>;
  \trelay: gpio@1000 \{ reg = <0x1000 0x100>; };
  \t/include/ "leds.dtsi"
  \tbuttons: gpio@1000 \{ reg = <0x1000 0x200>; };
  };
  """

test "an include doesn't hide two devices of one name" with scenarios {
  leds = each(
    `led@3000 { reg = <0x3000 0x10>; };`,
    `/delete-property/ gpio@1000; led@3000 { reg = <0x3000 0x10>; /delete-node/ gpio@1000; };`,
  )
  with_tool(() => {
    write_file("p.dts", two_gpios)
    write_file("leds.dtsi", leds)
    outcome = run_command("p.dts")
    expect outcome.exit_code == 2 and outcome.stdout == ""
    expect outcome.stderr.lines().filter(line => not line.ends_with("to delete")) == [
      "p.dts:6:11: error: 'gpio@1000' is defined twice in one block",
      "p.dts:4:9: note: it was first defined here",
    ]
  })
}

test "a name may be written again once a file that's included has deleted it" with scenarios {
  stdout = """
    Address map of the processor
      0x00001000-0x000011ff  /gpio@1000  p.dts:6
      0x00003000-0x0000300f  /led@3000   leds.dtsi:2

    """
  with_tool(() => {
    write_file("p.dts", two_gpios)
    write_file("leds.dtsi", "/include/ \"no-relay.dtsi\"\nled@3000 \{ reg = <0x3000 0x10>; };")
    write_file("no-relay.dtsi", "/delete-node/ gpio@1000;")
    expect run_command("--only map p.dts") == CommandResult { stdout }
  })
}

test "a name that's once in a block and once in a file that it includes merges" with scenarios {
  with_tool(() => {
    write_file("p.dts", `/ { /include/ "defaults.dtsi" model = "lamp"; };`)
    write_file("defaults.dtsi", `model = "board";`)
    expect printed_tree("p.dts") == `/ { model = "lamp"; };`
  })
}

test "a name that macros put twice in one block is refused" with scenarios {
  with_tool(() => {
    write_file(
      "leds.dtsi",
      """
        #if 0
        /delete-node/ gpio@1000;
        #endif
        leds \{ };

        """,
    )
    write_file(
      "p.dts",
      """
        #define PORT(name) name: gpio@1000 \{ reg = <0x1000 0x100>; };
        / \{
        \t#address-cells = <1>;
        \t#size-cells = <1>;
        \tPORT(relay)
        #include "leds.dtsi"
        \tPORT(buttons)
        };

        """,
    )

    outcome = run_command("p.dts")
    expect outcome.exit_code == 2
    expect outcome.stdout == ""
    expect outcome.stderr.lines() == [
      "p.dts:7:2: error: 'gpio@1000' is defined twice in one block",
      "p.dts:1:1: note: the macro 'PORT' is defined here",
      "p.dts:5:2: note: it was first defined here",
      "p.dts:1:1: note: the macro 'PORT' is defined here",
    ]
  })
}
