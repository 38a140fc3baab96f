// Exact arithmetic on runs of addresses. A bus may use any number of cells, so nothing here has a
// fixed width.
import big { Nat }

// The addresses from `start` up to, but not including, `end`. There's always at least one.
pub data Span { start: Nat, end: Nat } where start.compare(end) < 0

// A claim about every Int would only cover 64 bits. One about every Address has no limit.
pub spec data Address { value: Int }

pub spec fn Span.has(self, address: Address) -> Bool {
  @start.value() <= address.value < @end.value()
}

pub spec fn covers(spans: [Span], address: Address) -> Bool {
  any span in spans { span.has(address) }
}

pub spec fn cells_value(cells: [u32]) -> Int {
  claim result >= 0

  last = cells.last() else return 0
  cells_value(cells[..cells.size - 1]) * 0x1_0000_0000 + last
}

// Reads a number whose most significant cell comes first.
pub fn from_cells(cells: [u32]) -> Nat {
  claim result.value() == cells_value(cells)

  var number = Nat.zero()
  for cell in cells {
    number = number.mul(Nat.from_u64(0x1_0000_0000)).add(Nat.from_u64(cell))
  }

  number
}

// Returns none if that's no addresses at all.
pub fn between(start: Nat, end: Nat) -> Span? {
  claim (result is none) == (end.value() <= start.value())
  claim if result is some(span) { span.start == start and span.end == end }

  if start.compare(end) < 0 { Span { start, end } } else { none }
}

fn lower(a: Nat, b: Nat) -> Nat {
  if a.compare(b) <= 0 { a } else { b }
}

fn higher(a: Nat, b: Nat) -> Nat {
  if a.compare(b) >= 0 { a } else { b }
}

pub fn Span.intersection(self, other: Span) -> Span? {
  claim every address: Address {
    (result is some(common) and common.has(address)) == (@has(address) and other.has(address))
  }

  between(higher(@start, other.start), lower(@end, other.end))
}

pub fn Span.last(self) -> Nat {
  claim result.value() == @end.value() - 1

  @end.checked_sub(Nat.from_u64(1)) else panic("a span isn't empty")
}

// Returns the first and last addresses, as in "0x00001000-0x00001fff".
pub fn Span.label(self) -> Text { "{hex(@start)}-{hex(@last())}" }

pub fn hex(address: Nat) -> Text { "0x{address.to_radix(16).pad_start(8, '0')}" }

// Returns the addresses in `spans` that aren't in `hole`.
pub fn without(spans: [Span], hole: Span) -> List<Span> {
  claim every address: Address {
    covers(result, address) == (covers(spans, address) and not hole.has(address))
  }

  var rest = List<Span>()
  for at, span in spans {
    invariant every address: Address {
      covers(rest, address) == (covers(spans[..at], address) and not hole.has(address))
    }

    if between(span.start, lower(span.end, hole.start)) is some(below) { rest.push(below) }
    if between(higher(span.start, hole.end), span.end) is some(above) { rest.push(above) }
  }

  rest
}

// Returns the same addresses in order, with spans that touch or overlap made into one.
pub fn joined(take spans: List<Span>) -> List<Span> {
  claim every address: Address { covers(result, address) == covers(old spans, address) }

  spans.sort_with((a, b) => a.start.compare(b.start) < 0)
  var runs = List<Span>()
  for at, span in spans {
    invariant every address: Address { covers(runs, address) == covers(spans[..at], address) }

    if runs.last() is some(run) and run.touches(span) {
      runs[runs.size - 1] = Span {
        start: lower(run.start, span.start),
        end: higher(run.end, span.end),
      }
    } else {
      runs.push(span)
    }
  }

  runs
}

fn Span.touches(self, other: Span) -> Bool {
  @start.compare(other.end) <= 0 and other.start.compare(@end) <= 0
}
