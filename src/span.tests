import ./helpers { span_of }

test "cells make a number of any size" {
  expect hex(from_cells([])) == "0x00000000"
  expect hex(from_cells([1, 0, 0xffff_ffff, 0, 2])) == "0x100000000ffffffff0000000000000002"
}

test "a span is labeled by its first and last addresses" {
  expect span_of(0xffff_f000, 0x1_0000_0001).label() == "0xfffff000-0x100000000"
}

test "spans that only touch have nothing in common" {
  expect span_of(0, 4).intersection(span_of(4, 8)) is none
  expect span_of(0, 5).intersection(span_of(4, 8)) == span_of(4, 5)
}

test "a hole splits, trims or removes a span" {
  expect without([span_of(0, 9), span_of(4, 7), span_of(3, 5)], span_of(3, 5))
    == [span_of(0, 3), span_of(5, 9), span_of(5, 7)]
}

test "spans are sorted and joined" {
  expect joined([span_of(8, 9), span_of(4, 6), span_of(0, 4), span_of(1, 2)])
    == [span_of(0, 6), span_of(8, 9)]
}
