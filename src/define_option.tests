// Defining macros with -D.
import server/scenarios
import ./runs { error_in, run_on, tree_of, with_tool }

test "-D defines a plain macro before the first file" with scenarios {
  with_tool(() => {
    expect tree_of(`/ { p = <A B C D>; };`, "-D A -DB=(A+1) -D C= -D D=(2==2)")
      == `/ { p = <1 2 1>; };`
  })
}

test "none is predefined" with scenarios {
  with_tool(() => {
    expect tree_of(`/ { linux; __FILE__; __LINE__; __ASSEMBLER__; };`)
      == `/ { linux; __FILE__; __LINE__; __ASSEMBLER__; };`
  })
}

test "a bad name after -D is an error" with scenarios {
  name = each("1a", "a-b", "F(x)", "defined", "")
  with_tool(() => {
    expect error_in(`/ {};`, "-D {name}=1")
      == "-D {name}=1: error: '{name}' can't be a macro's name"
  })
}

test "-D may be either place of a redefinition" with scenarios {
  with_tool(() => {
    outcome = run_on("#define A 3\n/ \{ p = <A>; };", "-D A -D A=1 -D A=2")
    expect outcome.exit_code == 0 and outcome.stdout.contains("p = <3>;")
    expect outcome.stderr.lines() == [
      "-D A=2: warning: 'A' is redefined",
      "-D A=1: note: it was defined differently here",
      "p.dts:1:1: warning: 'A' is redefined",
      "-D A=2: note: it was defined differently here",
    ]
  })
}

test "an error in what a -D gave has no note, and one about the run is in its first file"
    with scenarios {
  with_tool(() => {
    expect error_in(`/ { p = <A>; };`, "-D A=&x")
      == "p.dts:1:10: error: &x doesn't refer to any node, in 'p' of /"
    expect error_in("", "-D A").starts_with("p.dts:1:1: error: there's nothing to check")
  })
}
