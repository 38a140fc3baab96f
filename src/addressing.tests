import ./helpers { merged, span_of }

fn node_with(properties: Str) -> Node {
  board = merged("/ \{ {properties} };").tree
  board.node(board.root())
}

fn reg_of(cells: Str, address: u32, size: u32) -> List<Span?> {
  reg(node_with("reg = {cells};").properties["reg"], CellCounts { address, size })
}

test "each cell count has a default" {
  expect cell_counts(node_with("#size-cells = <0>;")) == CellCounts { address: 2, size: 0 }
  expect cell_counts(node_with("#address-cells = <3>;")) == CellCounts { address: 3, size: 1 }
  expect cell_counts(node_with(each("#size-cells;", "#size-cells = <1 1>;"))) fails Problem {
    message: "'#size-cells' must be one cell",
    ..,
  }
}

test "the same cells mean different addresses under different counts" {
  expect reg_of("<1 2 3 4>", 1, 1) == [span_of(1, 3), span_of(3, 7)]
  expect reg_of("<1 2 3 4>", 2, 2) == [span_of(0x1_0000_0002, 0x4_0000_0006)]
  expect reg_of("<1 2>", 1, 0) == [span_of(1, 2), span_of(2, 3)]
  expect reg_of("<1 0>", 1, 1) == [none]
}

test "only the bytes matter, and not how they're written" {
  cells = each("<1>, <2 3>", "/bits/ 64 <0x100000002>, <3>", "<1 2>, [00 00], /bits/ 16 <3>")
  expect reg_of(cells, 2, 1) == [span_of(0x1_0000_0002, 0x1_0000_0005)]
  expect reg_of(`"abcdefg"`, 1, 1) == reg_of("<0x61626364 0x65666700>", 1, 1)
}

test "a reg that doesn't fit the counts is an error" {
  expect reg_of("<1 2>", 2, 1) fails Problem {
    message: "'reg' has 2 cells, but each entry takes 2 + 1",
    ..,
  }

  expect reg_of(each("<>", "<1 2 3>", "<&a 1>", `"abcdef"`, "<1 2>, [00]"), 1, 1) fails Problem {
    ..,
  }

  count = each(0, u32.max_value())
  expect reg_of("<1>", count, count) fails Problem { .. }
}

test "ranges takes its middle field's width from the parent" {
  (own, parent) = (CellCounts { address: 1, size: 1 }, CellCounts { address: 2, size: 2 })
  expect ranges(node_with(""), own, parent) == :closed
  expect ranges(node_with(each("ranges;", "ranges = <>;")), own, parent) == :identity
  expect ranges(node_with("ranges = <8 1 0 4>, <0 0 0 0>;"), own, parent)
    == :windows([Window { child: span_of(8, 12), parent_start: Nat.from_u64(1 << 32) }])
  expect ranges(node_with("ranges = <8 0 4>;"), own, parent) fails Problem {
    message: "'ranges' has 3 cells, but each entry takes 1 + 2 + 1",
    ..,
  }
}
