import server/scenarios { CommandResult, run_command, write_file }
import ./helpers { merged, one_cell }
import ./runs { with_tool }

// Maps a root with these contents, and returns a line for each region, warning and error.
fn mapped(contents: Str) -> List<Text> {
  board = merged("/ \{ {contents} };").tree
  map = build(board)
  regions = map.regions.map(region => {
    state = if region.is_enabled { "" } else { " disabled" }
    "{board.path(region.device)} {region.span.label()} on {board.path(region.space)}{state}"
  })

  regions
    + map.warnings.map(each => "warning: {each.message}")
    + map.errors.map(each => "error: {each.message}")
}

test "an address goes through every bus above it, each with its own cell counts" {
  expect mapped(`
    #address-cells = <2>; #size-cells = <2>;
    soc {
      #address-cells = <1>; #size-cells = <1>;
      ranges = <0 8 0x40000000 0x100000>;
      simple {
        #address-cells = <1>; #size-cells = <1>;
        ranges;
        external {
          #address-cells = <2>; #size-cells = <1>;
          reg = <0x90000 0x10>;
          ranges = <0 0 0x10000 0x1000>, <1 0 0x20000 0x1000>;
          chip { reg = <1 0x100 0x20>; };
        };
      };
    };
    `)
    == [
      "/soc/simple/external/chip 0x840020100-0x84002011f on /",
      "/soc/simple/external 0x840090000-0x84009000f on /",
    ]
}

test "cell counts aren't inherited" {
  expect mapped(one_cell + `bus { ranges; chip { reg = <0 16 1>; }; };`) == [
    "/bus/chip 0x00000010-0x00000010 on /",
    "warning: /bus/chip: its parent has no '#address-cells', so the default is used",
    "warning: /bus/chip: its parent has no '#size-cells', so the default is used",
  ]
}

test "a bus with no ranges is a space of its own" {
  expect mapped(`i2c { #address-cells = <1>; #size-cells = <0>; sensor { reg = <0x48>; }; };`)
    == ["/i2c/sensor 0x00000048-0x00000048 on /i2c"]
}

test "the part of a device that's outside the ranges stays on its bus" {
  expect mapped(
    one_cell + "bus \{" + one_cell + `ranges = <0 0x100 16>; chip { reg = <8 16>; }; };`
  )
    == [
      "/bus/chip 0x00000108-0x0000010f on /",
      "/bus/chip 0x00000010-0x00000017 on /bus",
      "warning: /bus/chip: 0x00000010-0x00000017 is outside the ranges of /bus",
    ]
}

test "a device at the top of its bus doesn't wrap" {
  expect mapped(one_cell + `a { reg = <0xffffffff 1>; }; b { reg = <0xffffffff 2>, <5 0>; };`) == [
    "/a 0xffffffff-0xffffffff on /",
    "/b 0xffffffff-0x100000000 on /",
    "warning: /b: 0xffffffff-0x100000000 goes past the 32-bit addresses of /",
    "warning: /b: an entry of size 0 is left out of the map",
  ]
}

test "a device is disabled by any node above it" {
  status = each("disabled", "reserved", "fail", "fail-clock")
  chip = one_cell + `chip { status = "okay"; reg = <0 1>; };`
  expect mapped("a \{ status = \"{status}\"; b \{ {chip} }; };")
    == ["/a/b/chip 0x00000000-0x00000000 on /a/b disabled"]
  expect mapped("status = \"{status}\"; {chip}") == ["/chip 0x00000000-0x00000000 on / disabled"]
}

test "a mistyped status doesn't disable a device quietly" {
  expect mapped("a \{ status = {each(`"okey"`, "<1>")}; }; b \{ status = \"ok\"; };")
    == ["warning: /a: its status isn't a known one, so it counts as disabled"]
}

test "a malformed address is an error, unless its node is disabled" {
  expect mapped(
    one_cell + `a { reg = <1>; }; b { status = "disabled"; ranges = <1>; c { reg; }; };`
  )
    == [
      "warning: /b: /b has no '#address-cells', so 'ranges' is read with the default",
      "warning: /b: /b has no '#size-cells', so 'ranges' is read with the default",
      "warning: /b: 'ranges' has 1 cell, but each entry takes 2 + 1 + 1",
      "error: /a: 'reg' has 1 cell, but each entry takes 1 + 1",
    ]
  expect mapped("#size-cells;") == ["error: /: '#size-cells' must be one cell"]
}

test "a device that's partly outside its window is printed on both buses" with scenarios {
  text = """
    / \{
    \t#address-cells = <2>;
    \t#size-cells = <1>;
    \tsoc \{
    \t\t#address-cells = <1>;
    \t\t#size-cells = <1>;
    \t\tranges = <0 8 0 0x1000>;
    \t\tflash@f00 \{ reg = <0xf00 0x200>; };
    \t\tspare@0 \{ reg = <0 0x10>; status = "fail-clock"; };
    \t};
    };
    """
  stdout = """
    Address map of the processor
      0x800000000-0x80000000f  /soc/spare@0    p.dts:9  disabled
      0x800000f00-0x800000fff  /soc/flash@f00  p.dts:8

    Address map of bus /soc
      0x00001000-0x000010ff  /soc/flash@f00  p.dts:8

    """
  stderr =
    "p.dts:8:15: warning: /soc/flash@f00: 0x00001000-0x000010ff is outside the ranges of /soc\n"
  with_tool(() => {
    write_file("p.dts", text)
    expect run_command("--only map p.dts") == CommandResult { stdout, stderr }
  })
}
