import ./helpers { reference_errors }

test "an alias that's written as a string is a reference" {
  aliases = `/ { model = "/bus/gpio"; aliases { pins = "/bus/gpio"; }; };`
  expect reference_errors([aliases]).is_empty()
  expect reference_errors([aliases, "/delete-node/ &gpio;"]) == [
    "test.dts:2:36: error: &\{/bus/gpio} refers to a deleted node, in 'pins' of /aliases\n"
      + "test.dts:3:1: note: /bus/gpio was deleted here",
  ]
}

test "an alias may leave out a unit address" {
  expect reference_errors([`/ { uart@100 {}; aliases { serial0 = "/uart"; }; };`]).is_empty()
}

const uarts = `/ { soc@1 { u0: u@0 {}; }; };`

test "a shortened path, or one with options, doesn't outlive its node" {
  (holder, name) = each(("aliases", "s0"), ("chosen", "stdout-path"), ("chosen", "zephyr,uart"))
  path = each("/soc@1/u@0", "/soc@1/u", "/soc/u@0", "/soc/u", "/soc/u/")
  layer = "/ \{ {holder} \{\n{name} = \"{path}{each("", ":115200", ":a/b")}\"; }; };"
  expect reference_errors([uarts, layer]).is_empty()
  expect reference_errors([uarts, layer, each("/delete-node/ &u0;", `/delete-node/ &{/soc@1};`)])
    == [
      "test.dts:4:1: error: &\{{path}} refers to a deleted node, in '{name}' of /{holder}\n"
        + "test.dts:5:1: note: /soc@1/u@0 was deleted here",
    ]
}

test "a shortened path is good while any node matches it" {
  layers: List<Str> = [uarts, `/ { soc@1 { u1: u@1 {}; }; aliases { s0 = "/soc/u"; }; };`]
  expect reference_errors(layers + [each("/delete-node/ &u0;", "/delete-node/ &u1;")]).is_empty()
  expect reference_errors(layers + ["/delete-node/ &u0;", "/delete-node/ &u1;"]) == [
    "test.dts:3:38: error: &\{/soc/u} refers to a deleted node, in 's0' of /aliases\n"
      + "test.dts:4:1: note: /soc@1/u@0 was deleted here\n"
      + "test.dts:5:1: note: /soc@1/u@1 was deleted here",
  ]
}

test "a full path means just that node, even if it's short for another" {
  layer = `/ { led@1 {}; aliases { lamp = "/led"; }; };`
  expect reference_errors([layer, "/delete-node/ &led;"]).size == 1
}

test "a console's path may begin with an alias" {
  alias = each(`bus = "/soc@1";`, `bus = &{/soc@1};`)
  layer = "/ \{ aliases \{ {alias} }; chosen \{\nstdout-path = \"bus/u:9600\"; }; };"
  expect reference_errors([uarts, layer]).is_empty()
  expect reference_errors([uarts, layer, "/delete-node/ &u0;"]) == [
    "test.dts:4:1: error: &\{/soc@1/u} refers to a deleted node, in 'stdout-path' of /chosen\n"
      + "test.dts:5:1: note: /soc@1/u@0 was deleted here",
  ]
}

test "other strings aren't references" {
  property = each(
    `model = "/soc/u";`,
    `chosen { bootargs = "/soc/u"; };`,
    `chosen { p = "soc/u"; };`,
    `aliases { soc = "/soc"; }; chosen { p = "soc/u"; };`,
    `bus { aliases { s0 = "/soc/u"; }; };`,
    `aliases { s0 = "/so/u", "/soc/u@", "/soc/u@1", "/u", ""; };`,
  )
  expect reference_errors([uarts, "/ \{ {property} };", "/delete-node/ &u0;"]).is_empty()
}
