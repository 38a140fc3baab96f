// Runs the products in examples/, as README.md does, and damaged copies of their board.
import server/scenarios { CommandResult, run_command, write_file }
import ./runs { with_tool }

const mini: [u8] = embed "../examples/mini.dtsi"
const plug: [u8] = embed "../examples/plug.dts"
const board: [u8] = embed "../examples/board.dtsi"
const thermostat: [u8] = embed "../examples/thermostat.dts"
const lamp: [u8] = embed "../examples/lamp.dts"
const doorbell: [u8] = embed "../examples/doorbell.dts"
const switch: [u8] = embed "../examples/switch.dts"
const siren: [u8] = embed "../examples/siren.dts"
const relays: [u8] = embed "../examples/relays.h"

fn with_examples(scene: fn()) {
  with_tool(() => {
    write_file("mini.dtsi", mini)
    write_file("plug.dts", plug)
    write_file("board.dtsi", board)
    write_file("thermostat.dts", thermostat)
    write_file("lamp.dts", lamp)
    write_file("doorbell.dts", doorbell)
    write_file("switch.dts", switch)
    write_file("siren.dts", siren)
    write_file("relays.h", relays)
    scene()
  })
}

test "the plug's tree has its relay and not its buzzer" with scenarios {
  stdout = """
    /dts-v1/;

    / \{
    \t#address-cells = <1>;
    \t#size-cells = <1>;

    \tsoc \{
    \t\t#address-cells = <1>;
    \t\t#size-cells = <1>;
    \t\tranges = <0 0x40000000 0x10000>;

    \t\trelay: relay@1000 \{
    \t\t\treg = <0x1000 0x100>;
    \t\t\tstatus = "okay";
    \t\t};
    \t};
    };

    Address map of the processor
      0x40001000-0x400010ff  /soc/relay@1000  mini.dtsi:10

    Overlaps: none

    """
  with_examples(() => expect run_command("plug.dts") == CommandResult { stdout })
}

test "the thermostat has no overlap" with scenarios {
  stdout = """
    Address map of the processor
      0x20000000-0x2003ffff  /memory@20000000          board.dtsi:11
      0x40001000-0x400010ff  /soc/gpio@1000            board.dtsi:20
      0x40002000-0x400020ff  /soc/i2c@2000             board.dtsi:26
      0x40080800-0x400817ff  /soc/expansion/radio@1,0  board.dtsi:40

    Address map of bus /soc/i2c@2000
      0x00000048-0x00000048  /soc/i2c@2000/thermometer@48  thermostat.dts:11

    """
  with_examples(() => {
    expect run_command("--only map thermostat.dts") == CommandResult { stdout }
  })
}

test "the lamp's radio overlaps its dimmer, two buses down" with scenarios {
  stdout = """
    Overlaps: 1

    Overlap at 0x40080800-0x40080fff of the processor
      0x40080000-0x40080fff  /soc/pwm@80000            board.dtsi:30
      0x40080800-0x400817ff  /soc/expansion/radio@1,0  board.dtsi:40

    """
  with_examples(() => {
    expect run_command("--only overlaps lamp.dts") == CommandResult { exit_code: 1, stdout }
  })
}

test "the doorbell refers to a node that it deleted" with scenarios {
  stderr = """
    board.dtsi:41:20: error: &gpio refers to a deleted node, in 'reset-gpios' of /soc/expansion/radio@1,0
    doorbell.dts:4:1: note: /soc/gpio@1000 was deleted here

    """
  with_examples(() => {
    expect run_command("doorbell.dts") == CommandResult { exit_code: 2, stderr }
  })
}

test "only the switch's variant with two relays has an overlap" with scenarios {
  stdout = """
    Overlaps: 1

    Overlap at 0x40002000-0x400020ff of the processor
      0x40002000-0x400020ff  /soc/i2c@2000    board.dtsi:26
      0x40002000-0x400020ff  /soc/relay@2000  switch.dts:8

    """
  with_examples(() => {
    expect run_command("--only overlaps switch.dts") == CommandResult { stdout: "Overlaps: none\n" }
    expect run_command("--only overlaps -D GANGS=2 switch.dts")
      == CommandResult { exit_code: 1, stdout }
  })
}

test "the siren is only refused without its disabled radio" with scenarios {
  stderr = """
    siren.dts:4:24: error: --omit-disabled deletes the disabled nodes, so &radio refers to a deleted node, in 'radio0' of /aliases
    board.dtsi:42:5: note: /soc/expansion/radio@1,0 was deleted here

    """
  with_examples(() => {
    expect run_command("siren.dts").exit_code == 0
    expect run_command("--omit-disabled siren.dts") == CommandResult { exit_code: 2, stderr }
  })
}

test "damaged macros and conditionals are explained" (position: u16, new_byte: u8?) with scenarios {
  var damaged = concat([relays, switch])
  at = Int(position) % damaged.size
  if new_byte is some(byte) { damaged[at] = byte } else { damaged.truncate(at) }

  with_examples(() => {
    write_file("switch.dts", damaged)
    outcome = run_command("-D GANGS=2 switch.dts")
    if outcome.exit_code == 2 {
      expect outcome.stdout == ""
      expect outcome.stderr.contains(if damaged.utf8() is none { "UTF-8" } else { ": error: " })
    } else {
      expect outcome.exit_code <= 1
    }
  })
}

test "a damaged board is explained, or else gives a tree that reads back" (
  position: u16,
  new_byte: u8?,
) with scenarios {
  var damaged = copy board
  at = Int(position) % damaged.size
  if new_byte is some(byte) { damaged[at] = byte } else { damaged.truncate(at) }

  with_examples(() => {
    write_file("board.dtsi", damaged)
    first = run_command("--only tree thermostat.dts")
    if first.exit_code == 2 {
      expect first.stdout == "" and first.stderr.contains(": error: ")
    } else {
      expect first.exit_code <= 1
      write_file("merged.dts", first.stdout)
      second = run_command("--only tree merged.dts")
      expect (second.exit_code, second.stdout) == (first.exit_code, first.stdout)
    }
  })
}
