// Continued lines. A backslash joins its line to the next if only blanks follow it.
import scan { Scanner }
import ./source { line_ends }
import ./traced { Traced }

// What cpp takes for blanks within a line.
pub const spaces = ascii_set(" \t\u{b}\u{c}\0")

const part_stops = ascii_set_where(c => c == '\\' or line_ends.has(c))

// Reads a backslash that continues its line, and that line's end. Otherwise it reads nothing.
pub inline fn eat(edit scanner: Scanner) -> Bool {
  if scanner.peek_byte() != '\\' { return false }

  var ahead = copy scanner
  _ = ahead.next()
  ahead.skip_while(spaces)
  if not source.eat_line_end(edit ahead) and not ahead.is_at_end() { return false }

  scanner = ahead
  true
}

// Reads up to the line's end, or else past its continuation. Returns how many bytes came before
// that, and whether the line is continued.
pub inline fn eat_part(edit scanner: Scanner) -> (Size, Bool) {
  start = scanner.offset()
  loop {
    _ = scanner.eat_until_one_of(part_stops)
    size = scanner.offset() - start
    if eat(edit scanner) { return (size, true) }
    if not scanner.eat("\\") { return (size, false) }
  }
}

// Reads a line and all that continue it, up to the last one's end, and returns them as one.
pub fn joined_lines(edit scanner: Scanner) -> Traced {
  var joined = Traced.new()
  loop {
    start = scanner.offset()
    (size, is_continued) = eat_part(edit scanner)
    joined.add(scanner.text_since(start)[..size], start, is_copied: true)
    if not is_continued { return joined }
  }
}
