// A run in which no file opens a node is an error.
import server/scenarios { CommandResult, run_command, write_file }
import ./runs { error_in, failure, with_tool }

fn nothing_to_check(file: Str) -> CommandResult {
  failure("{file}:1:1: error: there's nothing to check, since no file of this run opens a node")
}

test "a source with nothing in it is an error" with scenarios {
  text =
    each("", "/dts-v1/;\n", "/dts-v1/;\n// Nothing else was written.\n/memreserve/ 0 0x1000;\n")
  with_tool(() => {
    write_file("lamp.pp", text)
    expect run_command("lamp.pp") == nothing_to_check("lamp.pp")
  })
}

test "an empty layer or include is fine in a run that opens a node" with scenarios {
  with_tool(() => {
    write_file("none.dts", "")
    write_file("root.dts", "/include/ \"none.dts\"\n/ \{ };\n")
    expect run_command("--only overlaps none.dts root.dts none.dts")
      == CommandResult { stdout: "Overlaps: none\n" }
  })
}

table Piece | text: Str           | opens_node: Bool {
  header    | `/dts-v1/;`         | false
  comment   | `/* / { }; */`      | false
  reserve   | `/memreserve/ 0 1;` | false
  root      | `/ { };`            | true
  path      | `&{/} { };`         | true
}

// A piece goes in one of two layers, or in a file that the layer includes, one or two levels down.
type Layer = first | second
type Depth = Int where 0 <= it <= 2
type Pieces = List<(Piece, Layer, Depth)> where it.size <= 4

test "a run passes just if one of its files opens a node" (pieces: Pieces) with scenarios {
  with_tool(() => {
    for layer in Layer.all {
      for depth in 0..=2 {
        own = pieces.filter(each => each.1 == layer and each.2 == depth).map(each => each.0.text)
        include: Text = if depth < 2 { "/include/ \"{layer.name}{depth + 1}\"" } else { "" }
        write_file("{layer.name}{depth}", own.join("\n") + include)
      }
    }

    expect run_command("--only overlaps first0 second0")
      == if pieces.any(each => each.0.opens_node) {
        CommandResult { stdout: "Overlaps: none\n" }
      } else {
        nothing_to_check("first0")
      }
  })
}

test "a node that's only opened in skipped lines leaves nothing to check" with scenarios {
  with_tool(() => {
    expect error_in("#ifdef NO\n/ \{};\n#endif").contains("there's nothing to check")
  })
}
