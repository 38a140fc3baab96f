// A position in one source file, with the pieces that all of the parsers share.
import scan
import ./include_name
import ./source { FileId, Location, Problem, line_ends }
import ./traced { Piece }

pub const word_chars = ascii_set_where(c => c is 'a'..='z' | 'A'..='Z' | '0'..='9' | '_')
pub const name_chars = ascii_set_where(c => word_chars.has(c) or ",.+*#?@-".has(c))
pub const blanks = ascii_set(" \t\r\n\u{b}\u{c}")

pub type Input { file: FileId, pieces: [Piece], scanner: scan.Scanner }

// The pieces say where the text came from. With none, it's the file's own.
pub fn Input.new(file: FileId, text: Str, pieces: [Piece] = []) -> Input {
  Input { file, pieces, scanner: scan.new(text) }
}

// Returns how much of the text has been read.
pub fn Input.offset(self) -> Size { @scanner.offset() }

fn Input.location(self, offset: Size) -> Location {
  Location { file: @file, offset: traced.origin_of(@pieces, offset) }
}

// Skips blanks and comments, and returns where the next token starts.
pub fn Input.next_token(edit self) -> Location {
  @skip_to_token()
  @location(@scanner.offset())
}

fn Input.skip_to_token(edit self) {
  loop {
    @scanner.skip_while(blanks)
    start = @scanner.offset()
    if @scanner.eat("//") {
      _ = @scanner.eat_until_one_of(line_ends)
    } else if @scanner.eat("/*") {
      _ = @scanner.eat_until_text("*/")
      if not @scanner.eat("*/") {
        fail Problem { at: @location(start), message: "this comment is never closed" }
      }
    } else {
      return
    }
  }
}

// Returns the first byte of the next token, or none at the end of the file.
pub fn Input.peek(edit self) -> u8? {
  @skip_to_token()
  @scanner.peek_byte()
}

// Returns true if the unread text begins with this. It doesn't skip blanks.
pub fn Input.is_at(self, text: Str) -> Bool {
  var ahead = copy @scanner
  ahead.eat(text)
}

pub fn Input.eat(edit self, token: Str) -> Bool {
  @skip_to_token()
  @scanner.eat(token)
}

// Reads the longest run of these characters at the next token, which may be empty.
pub fn Input.word(edit self, chars: AsciiSet) -> Text {
  @skip_to_token()
  @scanner.eat_while(chars)
}

// Like `word`, but it doesn't skip comments, since a path may begin as one does.
pub fn Input.path(edit self, chars: AsciiSet) -> Text {
  @scanner.skip_while(blanks)
  @scanner.eat_while(chars)
}

// Reads a <name>, and returns it without the blanks at its ends.
pub fn Input.bracketed(edit self) -> Text {
  at = @next_token()
  @demand("<")
  name = include_name.eat(edit @scanner).trim_chars(blanks)
  if not @scanner.eat(">") {
    fail Problem { at, message: "this '<' has no '>' on its line" }
  }

  name
}

pub fn Input.demand(edit self, token: Str) {
  if not @eat(token) { fail @expected("'{token}'") }
}

pub fn Input.expected(edit self, what: Str) -> Problem {
  at = @next_token()
  found: Text = match @scanner.peek() {
    some(char) if char is '!'..='~' => "'{char}'"
    // Any other may be invisible, or look like the one that was expected.
    some(char) => "U+{Int(char).hex(4).upper_ascii()}"
    none => "the end of the file"
  }

  Problem { at, message: "expected {what}, but found {found}" }
}

// Reads a string or a character in these quotes, and returns its bytes with C's escapes decoded.
pub fn Input.quoted(edit self, quote: Str) -> List<u8> {
  at = @next_token()
  @demand(quote)
  var bytes = List<u8>()
  while not @scanner.eat(quote) {
    start = @scanner.offset()
    char = @scanner.next() else fail Problem { at, message: "this quote is never closed" }
    if char == '\\' {
      byte = @escape()
        else fail Problem { at: @location(start), message: "this escape isn't valid" }
      bytes.push(byte)
    } else {
      bytes.extend("{char}")
    }
  }

  bytes
}

// Reads what follows a backslash.
fn Input.escape(edit self) -> u8? {
  if @scanner.eat("x") { return @escaped_number(16, 2) }
  if @scanner.peek_byte() is some('0'..='7') { return @escaped_number(8, 3) }

  match try @scanner.next() {
    'a' => 7
    'b' => 8
    't' => 9
    'n' => 10
    'v' => 11
    'f' => 12
    'r' => 13
    '\\' => '\\'
    '"' => '"'
    '\'' => '\''
    else => none
  }
}

fn Input.escaped_number(edit self, radix: Int, max_digits: Int) -> u8? {
  start = @scanner.offset()
  for _ in 0..max_digits {
    if @scanner.peek()?.to_digit(radix) is none { break }
    _ = @scanner.next()
  }

  u8.of(try @scanner.text_since(start).parse_digits(radix))
}
