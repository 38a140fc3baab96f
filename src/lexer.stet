// Cuts source into the tokens that macros and directives are made of.
//
// It has to agree with the parsers about where the strings, comments and includes are. Its tokens
// are smaller than theirs, so that a macro can be part of a name or a path.
import scan
import ./include_name
import ./input { blanks, name_chars, word_chars }
import ./source { FileId, Location, Problem, line_ends }

pub type Kind =
  | blank  // a run of white space, or a comment
  | word
  // one that will never expand: it's in an include's name, or was found in its own macro
  | spent_word
  | number
  | quoted   // a string or a character
  | include  // /include/ or #include
  | symbol
  | unclosed_quote
  | unclosed_comment

// The offset is its place in the file. If it's copied, the file has this very text there.
pub data Token {
  kind: Kind,
  text: Text,
  offset: Size,
  is_copied: Bool = false,
  is_verbatim: Bool = false,  // spacing.stet leaves it as it's written
}

pub fn Token.is_symbol(self, symbol: Str) -> Bool { @kind == :symbol and @text == symbol }

pub fn Token.unclosed(self, file: FileId) -> Problem {
  what = if @kind == :unclosed_quote { "quote" } else { "comment" }
  Problem { at: Location { file, offset: @offset }, message: "this {what} is never closed" }
}

// Nothing begins a comment or a quote in the path of &{…} or in an include's <name>.
pub type Mode =
  | plain
  | after_ampersand
  | after_hash  // at the start of a line
  | after_include
  | before_path
  | in_path  // which ends at a blank or a '}'
  | in_name

pub type Lexer {
  pub scanner: scan.Scanner,
  pub readonly is_at_line_start: Bool = true,  // but for blanks and comments
  mode: Mode = :plain,
  keyword_end: Size = 0,  // of the latest, since its last slash doesn't begin a comment
}

const keywords: List<Text> = [
  "/dts-v1/", "/delete-node/", "/delete-property/", "/memreserve/", "/bits/",
]

const long_symbols: List<Text> = ["<<", ">>", "<=", ">=", "==", "!=", "&&", "||", "##", "..."]
const comment_chars = ascii_set("/*")
const ordinary_stops = ascii_set_where(c => line_ends.has(c) or `"'/#&`.has(c))
const quote_stops = ascii_set_where(c => line_ends.has(c) or `"'\`.has(c))

pub fn Lexer.new(text: Str) -> Lexer { Lexer { scanner: scan.new(text) } }

// Returns none at the end of the text.
pub fn Lexer.next(edit self, quotes_span_lines: Bool) -> Token? {
  (offset, is_verbatim) = (@scanner.offset(), @mode == :in_name)
  kind = try @skip(quotes_span_lines)
  Token { kind, text: @scanner.text_since(offset), offset, is_copied: true, is_verbatim }
}

// Forgets what the latest tokens began, since those may have been skipped.
pub fn Lexer.start_afresh(edit self) { @mode = :plain }

// Passes any tokens up to the line's end that can't begin a quote, a comment, a path or an include.
pub fn Lexer.skip_ordinary(edit self) {
  if @mode == :plain and not @is_at_line_start { _ = @scanner.eat_until_one_of(ordinary_stops) }
}

// Passes one token without copying it.
pub fn Lexer.skip(edit self, quotes_span_lines: Bool) -> Kind? {
  byte = try @scanner.peek_byte()
  if @mode == :in_name { return @skip_in_name(byte) }

  if blanks.has(byte) {
    if @mode == :in_path { @mode = :plain }
    return @skip_blanks()
  }

  if @mode == :before_path { @mode = :in_path }
  if @mode == :in_path and byte == '}' { @mode = :plain }
  if @mode == :in_path { return @skip_in_path(byte) }
  if byte == '/' and @skip_comment() is some(kind) { return kind }

  kind = @skip_outside_path(byte, quotes_span_lines)
  @is_at_line_start = false
  kind
}

fn Lexer.skip_blanks(edit self) -> Kind {
  if @scanner.eat_while(blanks).find_in(line_ends) is not none { @is_at_line_start = true }
  :blank
}

fn Lexer.skip_in_path(edit self, byte: u8) -> Kind {
  @is_at_line_start = false
  if @scanner.eat_while(comment_chars).is_empty() { @skip_word_or_symbol(byte) } else { :symbol }
}

// A name is read as a path is, but it may have blanks, and its words are never macros.
fn Lexer.skip_in_name(edit self, byte: u8) -> Kind {
  start = @scanner.offset()
  kind = if blanks.has(byte) { @skip_blanks() } else { @skip_in_path(byte) }
  if include_name.is_ended_by(@scanner.text_since(start)) { @mode = :plain }
  if kind == :word { :spent_word } else { kind }
}

fn Lexer.skip_comment(edit self) -> Kind? {
  if @scanner.offset() < @keyword_end { return none }

  if @scanner.eat("//") {
    _ = @scanner.eat_until_one_of(line_ends)
    return :blank
  }

  if not @scanner.eat("/*") { return none }
  _ = @scanner.eat_until_text("*/")
  if @scanner.eat("*/") { :blank } else { :unclosed_comment }
}

fn Lexer.skip_outside_path(edit self, byte: u8, quotes_span_lines: Bool) -> Kind {
  before = replace(edit @mode, :plain)
  match byte {
    '"' | '\'' => return @skip_quoted(byte, quotes_span_lines)
    '{' if before == :after_ampersand => @mode = :before_path
    '<' if before == :after_include => {
      @mode = :in_name
      _ = @scanner.next()
      return :symbol
    }
    '&' if not @scanner.rest.starts_with("&&") => @mode = :after_ampersand
    'i' if before == :after_hash and @scanner.rest.starts_with("include") => @mode = :after_include
    '/' | '#' => {
      if @eat_include() {
        @mode = :after_include
        return :include
      }

      if byte == '#' and @is_at_line_start { @mode = :after_hash }
      if keywords.first_where(each => @scanner.rest.starts_with(each)) is some(keyword) {
        @keyword_end = @scanner.offset() + keyword.size
      }
    }
    else => {}
  }

  @skip_word_or_symbol(byte)
}

fn Lexer.eat_include(edit self) -> Bool {
  if @scanner.eat("/include/") { return true }

  var ahead = copy @scanner
  is_inside_name = @scanner.text_since(0).bytes.last() is some(byte) and name_chars.has(byte)
  not is_inside_name and ahead.eat_while(name_chars) == "#include" and @scanner.eat("#include")
}

fn Lexer.skip_word_or_symbol(edit self, byte: u8) -> Kind {
  if word_chars.has(byte) {
    @scanner.skip_while(word_chars)
    return if byte.is_digit() { :number } else { :word }
  }

  if not long_symbols.any(symbol => symbol[0] == byte and @scanner.eat(symbol)) {
    _ = @scanner.next()
  }

  :symbol
}

fn Lexer.skip_quoted(edit self, quote: u8, spans_lines: Bool) -> Kind {
  _ = @scanner.next()
  loop {
    _ = @scanner.eat_until_one_of(quote_stops)
    is_escaped = @scanner.eat("\\")
    byte = @scanner.peek_byte() else return :unclosed_quote
    if line_ends.has(byte) and not spans_lines { return :unclosed_quote }

    _ = @scanner.next()
    if byte == quote and not is_escaped { return :quoted }
  }
}

// Returns true if the end of one text and the start of the next would read as one token.
pub fn would_join(before: Str, after: Str) -> Bool {
  last = before.bytes.last() else return false
  first = after.bytes.first() else return false
  (word_chars.has(last) and word_chars.has(first))
    or (last == '/' and comment_chars.has(first))
    or long_symbols.any(
      symbol => symbol[0] == last and symbol[1] == first and not name_chars.has(last)
    )
}

// Returns the tokens of one line, such as a directive's. None of them counts as copied.
pub fn tokens_in(line: Str) -> List<Token> {
  var mode = Mode.plain
  tokens_after(edit mode, line)
}

// Like `tokens_in`, but it goes on from where an earlier part of the line left off.
pub fn tokens_after(edit mode: Mode, line: Str) -> List<Token> {
  var lexer = Lexer { scanner: scan.new(line), mode }, tokens = List<Token>()
  while lexer.next(quotes_span_lines: false) is some(token) {
    tokens.push(Token { ..token, is_copied: false })
  }

  mode = lexer.mode
  tokens
}

pub fn spelling(tokens: [Token]) -> Text { tokens.map(token => token.text).join("") }
