import ./helpers { merged }

const board = `/ { bus: bus { gpio: gpio {}; }; led: led {}; };`

// Each layer is on a line of its own, after the board's.
fn reference_errors(layers: [Str]) -> List<Text> {
  merger = merged(board + "\n" + layers.join("\n"))
  check(merger.tree).map(error => merger.context.sources.describe(:error, error))
}

test "a reference to a deleted node names the reference and the deletion" {
  deletion = each("/delete-node/ &gpio;", "/delete-node/ &bus;")
  reference = each("&gpio", `&{/bus/gpio}`)
  value = each(" {reference}", "<{reference} 1>")
  expect reference_errors(["&led \{ p = {value}; };", deletion]) == [
    "test.dts:2:13: error: {reference} refers to a deleted node, in 'p' of /led\n"
      + "test.dts:3:1: note: /bus/gpio was deleted here",
  ]
}

test "every remaining reference is reported, even from a disabled node" {
  layer = `&led { status = "disabled"; p = <&gpio>, <&gpio>; q = &typo; };`
  expect reference_errors(["/delete-node/ &gpio;", layer]).size == 3
}

test "a reference that was overwritten or deleted doesn't remain" {
  mend = each(`&led { p = <0>; };`, `&led { /delete-property/ p; };`, "/delete-node/ &led;")
  expect reference_errors([`&led { p = <&gpio>; };`, "/delete-node/ &gpio;", mend]).is_empty()
}

test "a reference may come before its label, and follows it to a replacement" {
  expect reference_errors([
    `&led { p = <&gpio &late>; };`,
    "/delete-node/ &gpio;",
    `/ { late: gpio: new {}; };`,
  ]).is_empty()
}

test "an alias that's written as a string is a reference" {
  aliases = `/ { model = "/bus/gpio"; aliases { pins = "/bus/gpio"; }; };`
  expect reference_errors([aliases]).is_empty()
  expect reference_errors([aliases, "/delete-node/ &gpio;"]) == [
    "test.dts:2:36: error: &\{/bus/gpio} refers to a deleted node, in 'pins' of /aliases\n"
      + "test.dts:3:1: note: /bus/gpio was deleted here",
  ]
}

test "an alias may leave out a unit address" {
  expect reference_errors([`/ { uart@100 {}; aliases { serial0 = "/uart"; }; };`]).is_empty()
}

const uarts = `/ { soc@1 { u0: u@0 {}; }; };`

test "a shortened path, or one with options, doesn't outlive its node" {
  (holder, name) = each(("aliases", "s0"), ("chosen", "stdout-path"), ("chosen", "zephyr,uart"))
  path = each("/soc@1/u@0", "/soc@1/u", "/soc/u@0", "/soc/u", "/soc/u/")
  layer = "/ \{ {holder} \{\n{name} = \"{path}{each("", ":115200", ":a/b")}\"; }; };"
  expect reference_errors([uarts, layer]).is_empty()
  expect reference_errors([uarts, layer, each("/delete-node/ &u0;", `/delete-node/ &{/soc@1};`)])
    == [
      "test.dts:4:1: error: &\{{path}} refers to a deleted node, in '{name}' of /{holder}\n"
        + "test.dts:5:1: note: /soc@1/u@0 was deleted here",
    ]
}

test "a shortened path is good while any node matches it" {
  layers: List<Str> = [uarts, `/ { soc@1 { u1: u@1 {}; }; aliases { s0 = "/soc/u"; }; };`]
  expect reference_errors(layers + [each("/delete-node/ &u0;", "/delete-node/ &u1;")]).is_empty()
  expect reference_errors(layers + ["/delete-node/ &u0;", "/delete-node/ &u1;"]) == [
    "test.dts:3:38: error: &\{/soc/u} refers to a deleted node, in 's0' of /aliases\n"
      + "test.dts:4:1: note: /soc@1/u@0 was deleted here\n"
      + "test.dts:5:1: note: /soc@1/u@1 was deleted here",
  ]
}

test "a full path means just that node, even if it's short for another" {
  layer = `/ { led@1 {}; aliases { lamp = "/led"; }; };`
  expect reference_errors([layer, "/delete-node/ &led;"]).size == 1
}

test "a console's path may begin with an alias" {
  alias = each(`bus = "/soc@1";`, `bus = &{/soc@1};`)
  layer = "/ \{ aliases \{ {alias} }; chosen \{\nstdout-path = \"bus/u:9600\"; }; };"
  expect reference_errors([uarts, layer]).is_empty()
  expect reference_errors([uarts, layer, "/delete-node/ &u0;"]) == [
    "test.dts:4:1: error: &\{/soc@1/u} refers to a deleted node, in 'stdout-path' of /chosen\n"
      + "test.dts:5:1: note: /soc@1/u@0 was deleted here",
  ]
}

const console = `/ { chosen { stdout-path = "s0:9600"; }; };`
const delete_aliases = `/delete-node/ &{/aliases};`

test "a deleted alias's node is only blamed if the alias would be refused for its deletion" {
  (value, layer) = each(
    ("&gpio", `/delete-node/ &gpio; / { gpio: new {}; };`),
    ("&gpio", `/delete-node/ &gpio; / { gpio: one {}; gpio: two {}; };`),
    (`"/soc/u"`, `/ { soc { u@0 {}; u@1 {}; /delete-node/ u@0; }; };`),
    (`"bus/gpio"`, "/delete-node/ &gpio;"),
    ("&typo", ""),
  )
  expect reference_errors([
    console,
    "/ \{ aliases \{ s0 = {value}; }; };",
    delete_aliases,
    layer,
  ])[0]
    == "test.dts:2:14: error: 's0' refers to a deleted alias, in 'stdout-path' of /chosen\n"
      + "test.dts:4:1: note: the alias 's0' was deleted here"
}

test "only a console in /chosen refers to an alias, and by its whole name" {
  layers: List<Str> = [`/ { aliases { s0 = &led; }; };`, delete_aliases]
  expect reference_errors(layers + [`/ { chosen { stdin-path = "/led", "s0"; }; };`]).size == 1

  property = each(
    `stdout-path = "s0";`,
    `bus { chosen { stdout-path = "s0"; }; };`,
    `chosen { p = "s0"; };`,
    `chosen { stdout-path = "s", "s00", "/s0", ":s0", ""; };`,
    `chosen { stdout-path = "s1"; }; bus { aliases { s1 = &led; /delete-property/ s1; }; };`,
  )
  expect reference_errors(layers + ["/ \{ {property} };"]).is_empty()
}

test "other strings aren't references" {
  property = each(
    `model = "/soc/u";`,
    `chosen { bootargs = "/soc/u"; };`,
    `chosen { p = "soc/u"; };`,
    `aliases { soc = "/soc"; }; chosen { p = "soc/u"; };`,
    `bus { aliases { s0 = "/soc/u"; }; };`,
    `aliases { s0 = "/so/u", "/soc/u@", "/soc/u@1", "/u", ""; };`,
  )
  expect reference_errors([uarts, "/ \{ {property} };", "/delete-node/ &u0;"]).is_empty()
}

test "a label that's left on two nodes is reported once" {
  expect reference_errors([`/ { led: lamp {}; };`]) == [
    "test.dts:1:34: error: &led refers to more than one node\n"
      + "test.dts:1:34: note: /led was labeled here\n"
      + "test.dts:2:5: note: /lamp was labeled here",
  ]
}
