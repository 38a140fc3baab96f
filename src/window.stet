// Translates addresses from a bus to its parent, through the entries of its `ranges`.
import big { Nat }
import ./span { Address, Span, covers }

// One entry of `ranges`: the bus's addresses in `child` appear from `parent_start` on its parent.
pub data Window { child: Span, parent_start: Nat }

// Returns the address on the bus that would appear at `address` on its parent.
pub spec fn Window.origin_of(self, address: Address) -> Address {
  Address { value: @child.start.value() + (address.value - @parent_start.value()) }
}

// Returns where an address on the bus would appear on its parent.
pub spec fn Window.image_of(self, address: Address) -> Address {
  Address { value: @parent_start.value() + (address.value - @child.start.value()) }
}

// Whether the window shows an address from `spans` at `address` on the parent.
pub spec fn Window.shows(self, spans: [Span], address: Address) -> Bool {
  @child.has(@origin_of(address)) and covers(spans, @origin_of(address))
}

fn Window.to_parent(self, address: Nat) -> Nat {
  claim result.value() == @parent_start.value() + (address.value() - @child.start.value())

  offset = address.checked_sub(@child.start) else panic("the address is in the window")
  @parent_start.add(offset)
}

fn Window.translate(self, spans: [Span]) -> List<Span> {
  claim every address: Address { covers(result, address) == @shows(spans, address) }

  var shown = List<Span>()
  for each in spans {
    inside = each.intersection(@child) else continue
    shown.push(Span { start: @to_parent(inside.start), end: @to_parent(inside.end) })
  }

  shown
}

// Returns where these addresses appear on the parent. An address that's in two windows appears
// twice, so that an overlap at either place is found.
pub fn translate(spans: [Span], windows: [Window]) -> List<Span> {
  claim every address: Address {
    covers(result, address) == any window in windows { window.shows(spans, address) }
  }

  var shown = List<Span>()
  for at, window in windows {
    invariant every address: Address {
      covers(shown, address) == any done in windows[..at] { done.shows(spans, address) }
    }

    shown.append(window.translate(spans))
  }

  span.joined(shown)
}

// Returns the addresses that are in no window, which the parent can't reach.
pub fn unreachable(spans: [Span], windows: [Window]) -> List<Span> {
  claim every address: Address {
    covers(result, address)
      == (covers(spans, address) and every window in windows { not window.child.has(address) })
  }

  var rest = copy spans
  for window in windows { rest = span.without(rest, window.child) }

  rest
}
