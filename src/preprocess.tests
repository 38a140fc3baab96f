import server/scenarios { write_file }
import ./runs { error_in, tree_of, with_tool }

test "an include is found wherever the parser sees one, and nowhere else" with scenarios {
  with_tool(() => {
    write_file("a", "a;")
    write_file("b", "b;")
    expect tree_of(
      `/ { /* #include "x" */ p = "/include/ \"x\"", <'"'>; #include"a"#include < b > };`,
      "-I .",
    ) == `/ { p = "/include/ \"x\"", <0x22>; a; b; };`
    expect tree_of(`/ { *n { include {}; }; }; &{/*n/include/} { /include/ /* c */ "a" };`)
      == `/ { *n { include { a; }; }; };`
  })
}

test "an include that fails doesn't come before an earlier mistake" with scenarios {
  with_tool(() => {
    expect error_in(`&x {}; /include/ "missing"`)
      == "p.dts:1:1: error: &x doesn't refer to any node"
    expect error_in(`/ { /delete-node/ a; }; /include/ "missing" &x {};`)
      == "p.dts:1:5: warning: / has no child 'a' to delete\n"
        + `p.dts:1:25: error: can't find "missing"`
    expect error_in(`/include/ "missing" / { a = <1> };`)
      == "p.dts:1:33: error: expected ';', but found '}'"
  })
}

test "a macro lasts into and out of both kinds of include, and through later layers"
    with scenarios {
  include = each("/include/", "#include", "#  include", "#include \\\n")
  with_tool(() => {
    write_file("A", "#define B (A + 1)\n/ \{ a = <A>; };")
    write_file("first.dts", "#define A 1\n{include} <A>\n/ \{ b = <B>; };")
    expect tree_of(`/ { c = <B>; };`, "-I . first.dts") == `/ { a = <1>; b = <2>; c = <2>; };`
  })
}

test "a macro may give an include, but not an include's name" with scenarios {
  with_tool(() => {
    write_file("a.h", "#define A a;")
    expect tree_of("#define ALL /include/ \"a.h\" A\n/ \{ ALL };") == `/ { a; };`
    expect error_in("#define NAME \"a.h\"\n#include NAME")
      == `p.dts:2:10: error: expected '"', but found 'N'`
    expect error_in("#define I include\n/I/ \"a.h\"")
      == "p.dts:2:1: error: an include can't be made of pieces"
  })
}
