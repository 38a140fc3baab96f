import ./helpers { merged, one_cell }

fn overlaps_in(contents: Str) -> List<Text> {
  board = merged("/ \{ {one_cell} {contents} };").tree
  regions = address_map.build(board).regions
  find(regions).map(overlap => {
    (a, b) = (regions[overlap.first].device, regions[overlap.second].device)
    "{board.path(a)} {board.path(b)} {overlap.common.label()}"
  })
}

test "one shared byte is an overlap, and touching isn't" {
  expect overlaps_in(`b { reg = <4 4>; }; a { reg = <0 4>; };`).is_empty()
  expect overlaps_in(`b { reg = <4 4>; }; a { reg = <0 5>; };`) == ["/a /b 0x00000004-0x00000004"]
}

test "a large device overlaps all that it covers, past a disabled one" {
  expect overlaps_in(`
    big { reg = <0 100>; };
    a { reg = <1 1>; };
    off { reg = <1 9>; status = "disabled"; };
    b { reg = <9 1>; };
    `)
    == ["/big /a 0x00000001-0x00000001", "/big /b 0x00000009-0x00000009"]
}

test "a device doesn't overlap itself" {
  expect overlaps_in(`a { reg = <0 4>, <2 4>; };`).is_empty()
}

test "devices on I2C buses only overlap on the same bus" {
  i2c = "#address-cells = <1>; #size-cells = <0>; a \{ reg = <8>; };"
  expect overlaps_in("rom \{ reg = <0 99>; }; x \{ {i2c} }; y \{ {i2c} b \{ reg = <8>; }; };")
    == ["/y/a /y/b 0x00000008-0x00000008"]
}
