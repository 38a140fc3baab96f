// An include's <name> is all that stands before the first '>' on its line.
import server/scenarios { write_file }
import ./runs { error_in, tree_of, with_tool }

test "a name in brackets may have a space, or a letter outside ASCII" with scenarios {
  with_tool(() => {
    write_file("inc/küche.dtsi", "/ \{ kitchen; };\n")
    write_file("inc/my board.dtsi", "/ \{ board; };\n")
    expect tree_of("#include <küche.dtsi>\n/include/ < my board.dtsi >\n", "-I inc")
      == `/ { kitchen; board; };`
  })
}

test "an empty name is an error" with scenarios {
  include = each("#include", "/include/", "# include")
  with_tool(() => {
    expect error_in("/ \{};\n{include} <{each("", " \t")}>", "-I .")
      == "p.dts:2:1: error: this include's name is empty"
  })
}

test "a name with no '>' on its line is an error, and not what comes after it" with scenarios {
  include = each("#include ", "/include/", "# include")
  rest = each("", "\n>", "\r>", " /*\n*/>", "\n#ifndef BASE\n#error no base\n#endif\n>")
  with_tool(() => {
    write_file("a", "#define BASE\n")
    expect error_in("/ \{};\n{include} <a{rest}", "-I .")
      == "p.dts:2:11: error: this '<' has no '>' on its line"
  })
}
