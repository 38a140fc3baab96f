import ./helpers { reference_errors }

test "a reference to a deleted node names the reference and the deletion" {
  deletion = each("/delete-node/ &gpio;", "/delete-node/ &bus;")
  reference = each("&gpio", `&{/bus/gpio}`)
  value = each(" {reference}", "<{reference} 1>")
  expect reference_errors(["&led \{ p = {value}; };", deletion]) == [
    "test.dts:2:13: error: {reference} refers to a deleted node, in 'p' of /led\n"
      + "test.dts:3:1: note: /bus/gpio was deleted here",
  ]
}

test "every remaining reference is reported, even from a disabled node" {
  layer = `&led { status = "disabled"; p = <&gpio>, <&gpio>; q = &typo; };`
  expect reference_errors(["/delete-node/ &gpio;", layer]).size == 3
}

test "a reference that was overwritten or deleted doesn't remain" {
  mend = each(`&led { p = <0>; };`, `&led { /delete-property/ p; };`, "/delete-node/ &led;")
  expect reference_errors([`&led { p = <&gpio>; };`, "/delete-node/ &gpio;", mend]).is_empty()
}

test "a reference may come before its label, and follows it to a replacement" {
  expect reference_errors([
    `&led { p = <&gpio &late>; };`,
    "/delete-node/ &gpio;",
    `/ { late: gpio: new {}; };`,
  ]).is_empty()
}

test "a label that's left on two nodes is reported once" {
  expect reference_errors([`/ { led: lamp {}; };`]) == [
    "test.dts:1:34: error: &led refers to more than one node\n"
      + "test.dts:1:34: note: /led was labeled here\n"
      + "test.dts:2:5: note: /lamp was labeled here",
  ]
}
