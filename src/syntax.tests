import ./helpers { input_of }

fn parse(text: Str) -> List<Statement> {
  var input = input_of(text)
  parse_statements(edit input)
}

fn message_for(text: Str) -> Text {
  _ = parse(text) catch Problem(problem) { return problem.message }
  "no error"
}

test "each kind of statement" {
  statements = parse(`/dts-v1/; /memreserve/ 1 (2 + 3); / {}; b: &a {}; /delete-node/ &{/x};`)
  [:reserve(reserved), :open(root, _), :open(a, block), :delete(deleted, _)] =
    statements else panic("other statements")
  expect reserved == Reservation { address: 1, size: 5 }
  expect root.target == :path("/") and a.target == :label("a") and deleted.target == :path("/x")
  expect block.labels.map(label => label.text) == ["b"]
}

test "each kind of item" {
  text = `/ { #size-cells = <1>; x,y; a: b:uart@1,0 {}; /delete-property/ p; /delete-node/ n@1; };`
  [:open(_, root)] = parse(text) else panic("other statements")
  [
    :property(cells, [_]),
    :property(flag, []),
    :child(uart, block),
    :delete_property(property),
    :delete_child(child),
  ] = root.items else panic("other items")
  expect [cells, flag, uart, property, child].map(name => name.text)
    == ["#size-cells", "x,y", "uart@1,0", "p", "n@1"]
  expect block.labels.map(label => label.text) == ["a", "b"]
}

test "a path isn't taken for a comment" {
  path = each("//soc/a", "/*a")
  [:open(reference, _), :include(include)] =
    parse("&\{{path}} \{};\n#include <{path}>") else panic("other statements")
  expect reference.target == :path(path) and include.name == path
}

test "any path of slashes and a name's characters is read as it's written" {
  chars = "/a0_,.+*#?@-".char_list()
  for first in chars {
    for second in chars {
      path = "/{first}{second}"
      [:open(opened, block), :delete(deleted, _), :include(include)] = parse(
        "&\{{path}} \{ p = &\{{path}}; }; /delete-node/ &\{{path}}; #include <{path}>"
      ) else panic("other statements")
      [:property(_, [:path_of(used)])] = block.items else panic("other items")
      expect [opened, used, deleted].all(reference => reference.target == :path(path))
      expect include.name == path
    }
  }
}

test "mistakes are explained" {
  expect message_for(`/ { a = <1> };`) == "expected ';', but found '}'"
  expect message_for(`/ { a {}; `) == "expected '}', but found the end of the file"
  expect message_for(`/ { &a {}; };`) == "expected a property, a node or '}', but found '&'"
  expect message_for(`a {};`) == `expected '/ {', '&label {' or a directive, but found 'a'`
  expect message_for(`/ { my-uart: a {}; };`) == "'my-uart' isn't a valid label"
  expect message_for(`/ { a: b; };`) == "only a node can have a label"
  expect message_for(`/ { a: #include {}; };`) == "#include can't name a property or a node"
  expect message_for(`/plugin/;`) == "/plugin/ isn't supported"
}

test "a directive's word isn't a name" {
  word = each(
    "#define",
    "#undef",
    "#if",
    "#ifdef",
    "#ifndef",
    "#elif",
    "#elifdef",
    "#elifndef",
    "#else",
    "#endif",
    "#error",
    "#pragma",
  )
  expect message_for(each("/ \{}; {word} A", "/ \{ {word}; };", "/ \{ /delete-node/ {word}; };"))
    == "{word} can't name a property or a node, and as a directive it must come first on its line"
}

test "a name can't be defined twice in one block, unless it's deleted in between" {
  expect message_for(each(`/ { a {}; a {}; };`, `/ { a; a; };`))
    == "'a' is defined twice in one block"
  expect message_for(`/ { a; /delete-property/ a; a; a {}; /delete-node/ a; a {}; };`) == "no error"
}

test "nodes that are too deep don't overflow the stack" {
  expect message_for(`/ {` + `a {`.repeat(100_000)) == "this is nested too deeply"
}
