import ./helpers { input_of }

fn value_of(text: Str) -> List<Part> {
  var input = input_of(text)
  parse(edit input)
}

fn rewritten(text: Str) -> Text { source_text(value_of(text)) }

test "each kind of value is written in one standard way" {
  expect rewritten(`"a\tb","é\"\xff"`) == `"a\x09b", "é\"\xff"`
  expect rewritten("< 1 16 (2 > 1) &gpio &\{/soc/a@1} >, <>") == `<1 0x10 1 &gpio &{/soc/a@1}>, <>`
  expect rewritten("[00A1 /* c */ ff], [], &uart0") == "[00 a1 ff], [], &uart0"
  expect rewritten("/bits/ 64 <(-1)>, /bits/ 32 <1>") == "/bits/ 64 <0xffffffffffffffff>, <1>"
}

test "a negative number is stored in two's complement" {
  expect rewritten("<(-1) (~0x80000000)>") == "<0xffffffff 0x7fffffff>"
  expect rewritten("/bits/ 8 <(-128) 255>") == "/bits/ 8 <0x80 0xff>"
}

test "a number that's too large for its cell is an error" {
  expect value_of(
    each("<0x100000000>", "<(0xffffffff + 1)>", "<0xffffffffffffffff>")
  ) fails Problem { message: "this doesn't fit in 32 bits", .. }
  expect value_of("/bits/ 8 <256>") fails Problem { message: "this doesn't fit in 8 bits", .. }
}

test "a malformed value is an error" {
  expect value_of(
    each(
      "",
      "1",
      "<1",
      "<1, 2>",
      "[0]",
      "[0g]",
      "[00",
      "&",
      `&{soc}`,
      `&{/soc`,
      "<1>,",
      "/bits/ 7 <1>",
      "/bits/ 16 <&a>",
      `/incbin/("a")`,
    )
  ) fails Problem { .. }
}

test "any string reads back" (bytes: List<u8>) {
  expect value_of(quote(bytes)) == [Part.string(bytes)]
}
