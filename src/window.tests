import ./helpers { span_of }

fn window_of(child_start: u64, parent_start: u64, size: u64) -> Window {
  Window {
    child: span_of(child_start, child_start + size),
    parent_start: Nat.from_u64(parent_start),
  }
}

test "a span keeps its offset in the window" {
  windows = [window_of(0, 900, 10), window_of(100, 20, 50)]
  expect translate([span_of(110, 150)], windows) == [span_of(30, 70)]
  expect unreachable([span_of(110, 150)], windows).is_empty()
}

test "a span is split at the edges of windows" {
  windows = [window_of(10, 500, 10), window_of(20, 300, 10)]
  expect translate([span_of(5, 35)], windows) == [span_of(300, 310), span_of(500, 510)]
  expect unreachable([span_of(5, 35)], windows) == [span_of(5, 10), span_of(30, 35)]
}

test "pieces that land side by side are joined" {
  expect translate([span_of(5, 15)], [window_of(10, 110, 10), window_of(0, 100, 10)])
    == [span_of(105, 115)]
}

test "a span in two windows appears twice" {
  expect translate([span_of(1, 2)], [window_of(0, 100, 10), window_of(0, 200, 10)])
    == [span_of(101, 102), span_of(201, 202)]
}

test "translation doesn't wrap at 64 bits" {
  shown = translate([span_of(1, 3)], [window_of(0, u64.max_value(), 10)])
  expect shown.map(each => each.label()) == ["0x10000000000000000-0x10000000000000001"]
}
