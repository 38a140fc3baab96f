// Text that's put together from a file and its macros, and knows where each part of it came from.

// The text from `start` up to the next piece came from the file at the offset `origin`. If it was
// copied, its bytes follow the file's. Otherwise they all have that one place.
pub data Piece { start: Size, origin: Size, is_copied: Bool }

pub type Traced { pub readonly text: Text = "", pub readonly pieces: List<Piece> = [] }
  claim are_in_order(@pieces)
  claim every piece in @pieces { piece.start <= @text.size }

spec fn are_in_order(pieces: [Piece]) -> Bool {
  every later in 0..pieces.size {
    every earlier in 0..later { pieces[earlier].start <= pieces[later].start }
  }
}

pub fn Traced.new() -> Traced { Traced {} }

// Returns the offset in the file that an offset in the text came from.
pub fn origin_of(pieces: [Piece], offset: Size) -> Size {
  count = pieces.partition_point(piece => piece.start <= offset)
  if count == 0 { return offset }

  piece = pieces[count - 1]
  if piece.is_copied { piece.origin + (offset - piece.start) } else { piece.origin }
}

// Returns true if text from this origin would only make the last piece longer.
pub fn Traced.continues(self, origin: Size, is_copied: Bool) -> Bool {
  @pieces.last()?.is_copied == is_copied and origin_of(@pieces, @text.size) == origin
}

pub fn Traced.add(edit self, more: Str, origin: Size, is_copied: Bool) {
  require origin + more.size <= 1 << 56  // as any offset in a file is
  claim @text == old @text + more

  // What's added has its true place, whatever came before it, and nothing earlier moves.
  claim every at in 0..more.size {
    origin_of(@pieces, old @text.size + at) == if is_copied { origin + at } else { origin }
  }

  claim every offset in 0..old @text.size {
    origin_of(@pieces, offset) == origin_of(old @pieces, offset)
  }

  if not @continues(origin, is_copied) {
    @pieces.push(Piece { start: @text.size, origin, is_copied })
  }

  @text.add(more)
}

test "every byte is traced to where it came from" (parts: List<(Text, u8, Bool)>) {
  var traced = Traced.new(), origins = List<Int>()
  for (text, number, is_copied) in parts {
    origin = Int(number % 8)  // With so few, a part often continues the one before it.
    traced.add(text, origin, is_copied)
    for at in 0..text.size {
      origins.push(if is_copied { origin + at } else { origin })
    }
  }

  expect traced.text == parts.map(part => part.0).join("")
  for offset, origin in origins { expect origin_of(traced.pieces, offset) == origin }
}
