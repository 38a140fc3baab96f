import ./helpers { input_of, place }

fn value_of(text: Str) -> List<Part> {
  var input = input_of(text)
  parse(edit input)
}

fn rewritten(text: Str) -> Text { source_text(value_of(text)) }

test "each kind of value is written in one standard way" {
  expect rewritten(`"a\tb","é\"\xff"`) == `"a\x09b", "é\"\xff"`
  expect rewritten("< 1 16 (2 > 1) &gpio &\{/soc/a@1} >, <>") == `<1 0x10 1 &gpio &{/soc/a@1}>, <>`
  expect rewritten("[00A1 /* c */ ff], [], &uart0") == "[00 a1 ff], [], &uart0"
  expect rewritten("/bits/ 64 <(-1)>, /bits/ 32 <1>") == "/bits/ 64 <0xffffffffffffffff>, <1>"
}

test "a negative number is stored in two's complement" {
  expect rewritten("<(-1) (~0x80000000)>") == "<0xffffffff 0x7fffffff>"
  expect rewritten("/bits/ 8 <(-128) 255>") == "/bits/ 8 <0x80 0xff>"
}

test "a number that's too large for its cell is an error" {
  expect value_of(
    each("<0x100000000>", "<(0xffffffff + 1)>", "<0xffffffffffffffff>")
  ) fails Problem { message: "this doesn't fit in 32 bits", .. }
  expect value_of("/bits/ 8 <256>") fails Problem { message: "this doesn't fit in 8 bits", .. }
}

test "a number below the least that 64 bits can hold is an error" {
  expect rewritten("/bits/ 64 <(-0x8000000000000000)>") == "/bits/ 64 <0x8000000000000000>"
  expect value_of(
    each("/bits/ 64 <(-0x8000000000000001)>", "<((0 - 0xffffffffffffffff) / 1)>")
  ) fails Problem { message: "this doesn't fit in 64 bits", .. }
}

test "a small number fits in a cell, even if it's made from wide masks" {
  expect rewritten("<(~0xffffffff00000000)>") == "<0xffffffff>"
  expect rewritten("<(~0 ^ 0xffffffffffffff00) (~0 - 0xffffffffffffff00)>") == "<0xff 0xff>"
  expect rewritten("<(0xffffffffffffffff - ~0xff) (~0xffffffffffffff00 << 8)>") == "<0xff 0xff00>"
}

test "a malformed value is an error" {
  expect value_of(
    each(
      "",
      "1",
      "<1",
      "<1, 2>",
      "[0]",
      "[0g]",
      "[00",
      "&",
      `&{soc}`,
      `&{/soc`,
      "<1>,",
      "/bits/ 7 <1>",
      "/bits/ 16 <&a>",
      `/incbin/("a")`,
    )
  ) fails Problem { .. }
}

test "any string reads back" (bytes: List<u8>) {
  expect value_of(quote(bytes)) == [Part.string(bytes)]
}

// A part, with its references at a fixed place and to fixed targets.
type SampleCell = number(u64) | label | path
type Sample = string(List<u8>) | array(Width, List<SampleCell>) | bytes(List<u8>) | label | path

fn reference_to(target: Target) -> Reference { Reference { target, at: place(0) } }

fn Sample.part(self) -> Part {
  (label, path) = (reference_to(:label("gpio_0")), reference_to(:path("/soc/a@1,f")))
  match self {
    :string(bytes) => :string(bytes)
    :bytes(bytes) => :bytes(bytes)
    :label => :path_of(label)
    :path => :path_of(path)
    :array(width, cells) => :array(width, cells.map(cell => match cell {
      :number(number) => Cell.number((number >> (64 - width.bits)) | (number & 0xf))
      :label => if width == :bits32 { Cell.phandle_of(label) } else { Cell.number(9) }
      :path => if width == :bits32 { Cell.phandle_of(path) } else { Cell.number(10) }
    }))
  }
}

fn without_places(part: Part) -> Part {
  match part {
    :path_of(reference) => :path_of(reference_to(reference.target))
    :array(width, cells) => :array(width, cells.map(cell => match cell {
      :phandle_of(reference) => Cell.phandle_of(reference_to(reference.target))
      :number(_) => cell
    }))
    :string(_) | :bytes(_) => part
  }
}

test "any value reads back" (first: Sample, rest: List<Sample>) {
  parts = [first.part()] + rest.map(sample => sample.part())
  expect value_of(source_text(parts)).map(part => without_places(part)) == parts
}
