// A value means what its bytes do, however they're written.
import codec
import server/scenarios { CommandResult, run_command, write_file }
import ./helpers { one_device_board }
import ./runs { with_tool }

test "a status that's written as bytes enables its device, and is printed as written"
    with scenarios {
  stdout = """
    /dts-v1/;

    / \{
    \t#address-cells = <1>;
    \t#size-cells = <1>;

    \ta \{
    \t\treg = <0 4>;
    \t};

    \tb \{
    \t\treg = <0 4>;
    \t\tstatus = [6f 6b 61 79 00];
    \t};
    };

    Address map of the processor
      0x00000000-0x00000003  /a  board.dts:4
      0x00000000-0x00000003  /b  p.dts:2

    Overlaps: 1

    Overlap at 0x00000000-0x00000003 of the processor
      0x00000000-0x00000003  /a  board.dts:4
      0x00000000-0x00000003  /b  p.dts:2

    """
  stderr = "p.dts:3:19: warning: /c: its status isn't a known one, so it counts as disabled\n"
  with_tool(() => {
    write_file("board.dts", one_device_board)
    write_file(
      "p.dts",
      """
        / \{
        \tb \{ reg = <0 4>; status = [6f 6b 61 79 00]; };
        \tc \{ reg = <0 4>; status = [6f 6b 61 79]; };
        };

        """,
    )
    expect run_command("--omit-disabled board.dts p.dts")
      == CommandResult { exit_code: 1, stdout, stderr }
  })
}

test "memory whose device_type is written as bytes may hold a reservation" with scenarios {
  with_tool(() => {
    write_file(
      "p.dts",
      """
        / \{
        \t#address-cells = <1>;
        \t#size-cells = <1>;
        \tmemory@0 \{ device_type = [6d 65 6d 6f 72 79 00]; reg = <0 0x100>; };
        \treserved-memory \{
        \t\t#address-cells = <1>;
        \t\t#size-cells = <1>;
        \t\tranges;
        \t\tlog@0 \{ reg = <0 0x10>; };
        \t};
        };

        """,
    )
    expect run_command("--only overlaps p.dts") == CommandResult { stdout: "Overlaps: none\n" }
  })
}

test "a string in a reg is read as its bytes, and each value is printed in its own form"
    with scenarios {
  text = """
    /memreserve/ 4096 (1 << 8);
    / \{
    \t#address-cells = <1>;
    \t#size-cells = <1>;
    \tsteps = /bits/ 8 <(-1) 'A'>, [00A1], "a\\tb";
    \ta \{ reg = "0x10000"; };
    };
    """
  stdout = """
    /dts-v1/;
    /memreserve/ 0x1000 0x100;

    / \{
    \t#address-cells = <1>;
    \t#size-cells = <1>;
    \tsteps = /bits/ 8 <0xff 0x41>, [00 a1], "a\\x09b";

    \ta \{
    \t\treg = "0x10000";
    \t};
    };

    Address map of the processor
      0x30783130-0x60a8612f  /a  p.dts:6

    Overlaps: none

    """
  with_tool(() => {
    write_file("p.dts", text)
    expect run_command("p.dts") == CommandResult { stdout }
  })
}

type Form = string | bytes | bits8 | bits16 | bits32 | bits64

// Writes up to `size` of the bytes as one part. A form that can't hold them writes fewer, or none.
fn part_of(bytes: [u8], form: Form, size: Int) -> (Text, Int) {
  some_bytes = bytes.first_items(size)
  width = match form {
    :string => {
      end = bytes.find_last(0) else return ("[]", 0)
      kept = bytes[..(some_bytes.find_last(0) else end)]
      return ("\"{kept.map(byte => "\\x{byte.hex(2)}").join("")}\"", kept.size + 1)
    }
    :bytes => return ("[{codec.hex(some_bytes)}]", some_bytes.size)
    :bits8 => 1
    :bits16 => 2
    :bits32 => 4
    :bits64 => 8
  }

  count = some_bytes.size / width
  cells = List.filled_by(count, at => "0x{codec.hex(bytes[at * width..(at + 1) * width])}")
  ("/bits/ {8 * width} <{cells.join(" ")}>", count * width)
}

type PartSize = Int where 0 <= it <= 12
type Spelling = List<(Form, PartSize)> where it.size <= 5

fn spelled(bytes: [u8], spelling: Spelling) -> Text {
  var parts = List<Text>(), at = 0
  for (form, size) in spelling {
    (text, used) = part_of(bytes[at..], form, size)
    parts.push(text)
    at += used
  }

  if at < bytes.size or parts.is_empty() { parts.push("[{codec.hex(bytes[at..])}]") }
  parts.join(", ")
}

// It has every property that the map and the overlaps depend on, each on a line of its own.
fn board_of(status: Str, device_type: Str, spelling: Spelling) -> Text {
  var text = ""
  for (before, name, bytes) in [
    ("/ \{", "#address-cells", "\0\0\0\u{1}"),
    ("", "#size-cells", "\0\0\0\u{1}"),
    ("ram \{", "reg", "\0\0\0\0\0\0\u{2}\0"),
    ("", "device_type", device_type),
    ("}; reserved-memory \{", "#address-cells", "\0\0\0\u{1}"),
    ("", "#size-cells", "\0\0\0\u{1}"),
    ("", "ranges", "\0\0\0\0\0\0\u{1}\0\0\0\u{1}\0"),
    ("log \{", "reg", "\0\0\0\0\0\0\0\u{4}"),
    ("}; }; i2c \{", "#address-cells", "\0\0\0\u{1}"),
    ("", "#size-cells", "\0\0\0\0"),
    ("a \{", "reg", "\0\0\u{1}\0"),
    ("}; b \{", "reg", "\0\0\u{1}\0"),
    ("", "status", status),
  ] {
    text.add("{before}\n{name} = {spelled(bytes, spelling)};\n")
  }

  text + "}; }; };"
}

table Status | bytes: Str     | is_okay: Bool | is_known: Bool {
  okay       | "okay\0"       | true          | true
  ok         | "ok\0"         | true          | true
  disabled   | "disabled\0"   | false         | true
  reserved   | "reserved\0"   | false         | true
  failed     | "fail\0"       | false         | true
  failed_why | "fail-1\0"     | false         | true
  unended    | "okay"         | false         | false
  padded     | "ok\0\0"       | false         | false
  two        | "fail-1\0ok\0" | false         | false
  empty      | ""             | false         | false
}

test "any way of writing a board's bytes gives the same map, overlaps and warnings" (
  status: Status,
  spelling: Spelling,
) with scenarios {
  with_tool(() => {
    for device_type in ["memory\0", "memory", "memory\0\0"] {
      overlaps = [status.is_okay, device_type != "memory\0"].count(each => each)
      write_file("p.dts", board_of(status.bytes, device_type, []))
      expected = run_command("--only map p.dts")
      for each in [spelling, [(Form.string, 12)]] {
        write_file("p.dts", board_of(status.bytes, device_type, each))
        expect run_command("--only map p.dts") == expected
        expect run_command("--only overlaps p.dts").stdout.count("Overlap at") == overlaps
      }

      expect expected.stderr.is_empty() == status.is_known
    }
  })
}
