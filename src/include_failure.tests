// Which error is shown when an include fails, and the source has another mistake too.
import server/scenarios { write_file }
import ./runs { error_in, with_tool }

test "an include that fails doesn't come before an earlier mistake" with scenarios {
  with_tool(() => {
    expect error_in(`&x {}; /include/ "missing"`)
      == "p.dts:1:1: error: &x doesn't refer to any node"
    expect error_in(`/ { /delete-node/ a; }; /include/ "missing" &x {};`)
      == "p.dts:1:5: warning: / has no child 'a' to delete\n"
        + `p.dts:1:25: error: can't find "missing"`
    expect error_in(`/include/ "missing" / { a = <1> };`)
      == "p.dts:1:33: error: expected ';', but found '}'"
  })
}

test "a missing header is the error, and not the macros that it would have defined" with scenarios {
  rest = each(
    `/ { p = <BASE>; };`,
    `/ { RELAY(1) };`,
    `/ { BUS /* c */ };`,
    `ALL`,
    "#ifndef BASE\n#error no base\n#endif",
    "#ifndef BASE\n/ \{ p = <1> };\n#endif",
  )
  with_tool(() => {
    write_file("board.dtsi", "#include <mem.h>")
    write_file("part.dtsi", "#include <mem.h>\np = <BASE>;")
    expect error_in("#include <mem.h>\n{rest}") == `p.dts:1:1: error: can't find "mem.h"`
    expect error_in("#include \"board.dtsi\"\n{rest}")
      == `board.dtsi:1:1: error: can't find "mem.h"`
    expect error_in(`/ { /include/ "part.dtsi" };`) == `part.dtsi:1:1: error: can't find "mem.h"`
    expect error_in("/ \{ p = q; };\n#include <mem.h>")
      == "p.dts:1:9: error: expected a value, but found 'q'"
  })
}

test "without macros, a syntax error comes before a cycle" with scenarios {
  with_tool(() => {
    expect error_in(`/include/ "p.dts" / { p = q; };`)
      == "p.dts:1:27: error: expected a value, but found 'q'"
  })
}

test "a syntax error that's not by a word wins, unless the run has a directive or -D"
    with scenarios {
  missing = `p.dts:1:1: error: can't find "mem.h"`
  slip = "#include <mem.h>\n/ \{ base = <1> };\n"
  with_tool(() => {
    write_file("first.dts", "#undef A")
    expect error_in("#include <mem.h>\n/ \{ base = <BASE>; };\n") == missing
    expect error_in(slip) == "p.dts:2:16: error: expected ';', but found '}'"
    for options in ["-D A", "first.dts", "-D A first.dts"] {
      expect error_in(slip, options) == missing
    }
  })
}
