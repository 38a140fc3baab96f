// Compares a source that has macros and conditionals with the same source written out in full, on
// the same lines. The places in errors are compared with a plain model's.
import server/scenarios { run_command, write_file }
import ./helpers { one_cell }
import ./runs { with_tool }

type Name = ram | rom
type Value = Int where 0 <= it <= 3
type Layout = one_line | continued | commented
type Condition = is_defined(Name) | is_undefined(Name) | exceeds(Name, Value)

type Step =
  | define(Name, Value, Layout)
  | undefine(Name)
  | begin_if(Condition, Layout)
  | else_if(Condition, Layout, is_short: Bool)  // as #elifdef or #elifndef, where it can be
  | otherwise
  | begin_include
  | end  // of the innermost conditional or include
  | device(Name)
  | device_by_macro(Name)
  | references
  | prose

type Scope = include | conditional(is_taken: Bool, was_taken: Bool, has_else: Bool)

// `files` has each line as it's written, and as it would be in full.
type Model {
  files: Map<Text, List<(Text, Text)>> = Map.of_pairs([("top", [])]),
  open_files: List<Text> = ["top"],
  scopes: List<Scope> = [],
  values: Map<Name, Value> = Map(),
  count: Int = 0,
  errors: List<Text> = [],
}

const max_open_files = 490  // Includes only nest about 500 deep.

const header = """
  #define DEVICE(n, at) \\
    dev##n@at \{ reg = <(at * 16) 24>; label = #n; };
  #define PAIR(a, b) a b
  """

fn Model.file(self) -> Text { @open_files.last() else panic("the top is never closed") }

fn Model.is_read(self) -> Bool { @scopes.all(scope => scope is not :conditional(false, _, _)) }

fn Model.write(edit self, written: Str, in_full: Str = "") {
  for index, line in written.lines() {
    @files[@file()].push((line, if index == 0 and @is_read() { in_full } else { "" }))
  }
}

fn Model.write_directive(edit self, word: Str, rest: Str, layout: Layout) {
  @write(match layout {
    :one_line => "#{word} {rest}"
    :continued => "  # {word} \\\r\n\\\n {rest}"
    :commented => "/* é */ #{word} /*\n#endif\n*/ {rest} // \\\n#endif"
  })
}

fn Model.holds(self, condition: Condition) -> Bool {
  match condition {
    :is_defined(name) => @values.has(name)
    :is_undefined(name) => not @values.has(name)
    :exceeds(name, value) => (@values.get(name) else 0) > value
  }
}

fn Condition.text(self) -> Text {
  match self {
    :is_defined(name) => "defined {name.name}"
    :is_undefined(name) => "!defined({name.name})"
    :exceeds(name, value) => "{value} - {name.name} < 0"
  }
}

fn Model.next_branch(edit self, condition: Condition?, layout: Layout, is_short: Bool) {
  some(:conditional(_, was_taken, false)) = @scopes.last() else return
  match condition {
    some(:is_defined(name)) if is_short => @write_directive("elifdef", name.name, layout)
    some(:is_undefined(name)) if is_short => @write_directive("elifndef", name.name, layout)
    some(each) => @write_directive("elif", each.text(), layout)
    none => @write("#else")
  }

  is_taken = not was_taken and (condition.map(each => @holds(each)) else true)
  @scopes[@scopes.size - 1] = :conditional(is_taken, was_taken or is_taken, condition is none)
}

// Returns how an address is written and what it is. A macro is only used if it's defined.
fn Model.address(self, name: Name) -> (Text, Int) {
  if @values.get(name) is some(value) { (name.name, value) } else { ("5", 5) }
}

fn Model.apply(edit self, step: Step) {
  @count += 1
  n = @count
  match step {
    :define(name, value, layout) => {
      @write("#undef {name.name}")
      @write_directive("define", "{name.name} {value}", layout)
      if @is_read() { @values[name] = value }
    }
    :undefine(name) => {
      @write("#undef {name.name}")
      if @is_read() { _ = @values.swap_remove(name) }
    }
    :begin_if(condition, layout) => {
      match condition {
        :is_defined(name) => @write_directive("ifdef", name.name, layout)
        :is_undefined(name) => @write_directive("ifndef", name.name, layout)
        :exceeds(_, _) => @write_directive("if", condition.text(), layout)
      }

      @scopes.push(:conditional(@holds(condition), @holds(condition), false))
    }
    :else_if(condition, layout, is_short) => @next_branch(condition, layout, is_short)
    :otherwise => @next_branch(none, :one_line, false)
    :begin_include => {
      if @open_files.size == max_open_files { return }

      @write("{if n % 2 == 0 { "# include" } else { "/include/" }} \"f{n}\"", "/include/ \"f{n}\"")
      @files["f{n}"] = []
      @open_files.push("f{n}")
      @scopes.push(:include)
    }
    :end => match @scopes.pop() {
      some(:include) => _ = @open_files.pop()
      some(:conditional(_, _, _)) => @write("#endif")
      none => {}
    }
    :device(name) => {
      (written, at) = @address(name)
      @write("dev{n}@{written} \{ p = <PAIR(1,\n2)>;", "dev{n}@{at} \{ p = <1 2>;")
      @write("reg = <({written} * 16) 8>; };", "reg = <({at} * 16) 8>; };")
    }
    :device_by_macro(name) => {
      (written, at) = @address(name)
      @write(
        "DEVICE({n},\n{written}\n)",
        "dev{n}@{at} \{ reg = <({at} * 16) 24>; label = \"{n}\"; };",
      )
    }
    :references => {
      @write("/* é */ r{n} = <&x PAIR(\n&x, 1) &x>;")
      if @is_read() {
        (file, line) = (@file(), @files[@file()].size)
        column = "/* e */ r{n} = <".size + 1
        message = "error: &x doesn't refer to any node, in 'r{n}' of /"
        @errors.push("{file}:{line - 1}:{column}: {message}")
        @errors.push("{file}:{line - 1}:{column + 3}: {message}")
        @errors.push("header:3:1: note: the macro 'PAIR' is defined here")
        @errors.push("{file}:{line}:8: {message}")
      }
    }
    :prose => if not @is_read() { @write("} it's \"not\" DEVICE( source\n#error no") }
  }
}

fn expect_as_modeled(steps: [Step]) {
  var model = Model {}
  model.write("#include \"header\"")
  model.write("/ \{ {one_cell}", "/ \{ {one_cell}")
  for step in steps { model.apply(step) }
  while not model.scopes.is_empty() { model.apply(:end) }
  model.write("};", "};")

  write_file("header", header)
  for file, lines in model.files { write_file(file, lines.map(line => line.0).join("\n")) }
  outcome = run_command("top")
  expect outcome.stderr == model.errors.map(line => "{line}\n").join("")
  if not model.errors.is_empty() { return }

  for file, lines in model.files { write_file(file, lines.map(line => line.1).join("\n")) }
  expect outcome == run_command("top")
}

test "macros and conditionals give what writing it out would, at the true places" (
  steps: List<Step>,
) with scenarios {
  with_tool(() => {
    // Errors hide the map, so each is tried by itself, and after whatever the steps have done.
    last: List<Step> = [:device(:ram), :device_by_macro(:rom), :end, :device_by_macro(:ram)]
    expect_as_modeled(steps.filter(step => step != :references) + last)
    expect_as_modeled(steps + [:references, :end, :references])
  })
}
