// Cuts source into the tokens that macros and directives are made of.
//
// It has to agree with the parsers about where the strings, comments and includes are. Its tokens
// are smaller than theirs, so that a macro can be part of a name or a path.
import scan
import ./input { blanks, name_chars, word_chars }
import ./source { FileId, Location, Problem, line_ends }

pub type Kind =
  | blank  // a run of white space, or a comment
  | word
  // one that will never expand: it's in an include's name, or was found in its own macro
  | spent_word
  | number
  | quoted   // a string or a character
  | include  // /include/ or #include
  | symbol
  | unclosed_quote
  | unclosed_comment

// The offset is its place in the file. If it's copied, the file has this very text there.
pub data Token {
  kind: Kind,
  text: Text,
  offset: Size,
  is_copied: Bool = false,
  is_in_name: Bool = false,  // of an include, whose blanks and symbols must stay as they're written
}

pub fn Token.is_symbol(self, symbol: Str) -> Bool { @kind == :symbol and @text == symbol }

pub fn Token.unclosed(self, file: FileId) -> Problem {
  what = if @kind == :unclosed_quote { "quote" } else { "comment" }
  Problem { at: Location { file, offset: @offset }, message: "this {what} is never closed" }
}

// Nothing begins a comment or a quote in the path of &{…} or in an include's <name>.
pub type Mode =
  | plain
  | after_ampersand
  | after_hash  // at the start of a line
  | after_include
  | before_path
  | in_path  // which ends at a blank or a '}'
  | in_name  // which ends at a '>' or with its line

pub type Lexer {
  pub scanner: scan.Scanner,
  pub readonly is_at_line_start: Bool = true,  // but for blanks and comments
  mode: Mode = :plain,
  keyword_end: Size = 0,  // of the latest, since its last slash doesn't begin a comment
}

const keywords: List<Text> = [
  "/dts-v1/", "/delete-node/", "/delete-property/", "/memreserve/", "/bits/",
]

const long_symbols: List<Text> = ["<<", ">>", "<=", ">=", "==", "!=", "&&", "||", "##", "..."]
const comment_chars = ascii_set("/*")
const ordinary_stops = ascii_set_where(c => line_ends.has(c) or `"'/#&`.has(c))
const quote_stops = ascii_set_where(c => line_ends.has(c) or `"'\`.has(c))

pub fn Lexer.new(text: Str) -> Lexer { Lexer { scanner: scan.new(text) } }

// Returns none at the end of the text.
pub fn Lexer.next(edit self, quotes_span_lines: Bool) -> Token? {
  (offset, is_in_name) = (@scanner.offset(), @mode == :in_name)
  kind = try @skip(quotes_span_lines)
  Token { kind, text: @scanner.text_since(offset), offset, is_copied: true, is_in_name }
}

// Forgets what the latest tokens began, since those may have been skipped.
pub fn Lexer.start_afresh(edit self) { @mode = :plain }

// Passes any tokens up to the line's end that can't begin a quote, a comment, a path or an include.
pub fn Lexer.skip_ordinary(edit self) {
  if @mode == :plain and not @is_at_line_start { _ = @scanner.eat_until_one_of(ordinary_stops) }
}

// Passes one token without copying it.
pub fn Lexer.skip(edit self, quotes_span_lines: Bool) -> Kind? {
  byte = try @scanner.peek_byte()
  if blanks.has(byte) {
    ends_line = @scanner.eat_while(blanks).find_in(line_ends) is not none
    if ends_line { @is_at_line_start = true }
    if @mode == :in_path or (@mode == :in_name and ends_line) { @mode = :plain }
    return :blank
  }

  if @mode == :before_path { @mode = :in_path }
  if (@mode == :in_path and byte == '}') or (@mode == :in_name and byte == '>') { @mode = :plain }

  is_in_path = @mode is :in_path | :in_name
  if byte == '/' and not is_in_path and @skip_comment() is some(kind) { return kind }

  kind: Kind = if not is_in_path {
    @skip_outside_path(byte, quotes_span_lines)
  } else if @scanner.eat_while(comment_chars).is_empty() {
    @skip_word_or_symbol(byte)
  } else {
    :symbol
  }

  @is_at_line_start = false
  if kind == :word and @mode == :in_name { :spent_word } else { kind }
}

fn Lexer.skip_comment(edit self) -> Kind? {
  if @scanner.offset() < @keyword_end { return none }

  if @scanner.eat("//") {
    _ = @scanner.eat_until_one_of(line_ends)
    return :blank
  }

  if not @scanner.eat("/*") { return none }
  _ = @scanner.eat_until_text("*/")
  if @scanner.eat("*/") { :blank } else { :unclosed_comment }
}

fn Lexer.skip_outside_path(edit self, byte: u8, quotes_span_lines: Bool) -> Kind {
  before = replace(edit @mode, :plain)
  match byte {
    '"' | '\'' => return @skip_quoted(byte, quotes_span_lines)
    '{' if before == :after_ampersand => @mode = :before_path
    '<' if before == :after_include => {
      @mode = :in_name
      _ = @scanner.next()
      return :symbol
    }
    '&' if not @scanner.rest.starts_with("&&") => @mode = :after_ampersand
    'i' if before == :after_hash and @scanner.rest.starts_with("include") => @mode = :after_include
    '/' | '#' => {
      if @eat_include() {
        @mode = :after_include
        return :include
      }

      if byte == '#' and @is_at_line_start { @mode = :after_hash }
      if keywords.first_where(each => @scanner.rest.starts_with(each)) is some(keyword) {
        @keyword_end = @scanner.offset() + keyword.size
      }
    }
    else => {}
  }

  @skip_word_or_symbol(byte)
}

fn Lexer.eat_include(edit self) -> Bool {
  if @scanner.eat("/include/") { return true }

  var ahead = copy @scanner
  is_inside_name = @scanner.text_since(0).bytes.last() is some(byte) and name_chars.has(byte)
  not is_inside_name and ahead.eat_while(name_chars) == "#include" and @scanner.eat("#include")
}

fn Lexer.skip_word_or_symbol(edit self, byte: u8) -> Kind {
  if word_chars.has(byte) {
    @scanner.skip_while(word_chars)
    return if byte.is_digit() { :number } else { :word }
  }

  if not long_symbols.any(symbol => symbol[0] == byte and @scanner.eat(symbol)) {
    _ = @scanner.next()
  }

  :symbol
}

fn Lexer.skip_quoted(edit self, quote: u8, spans_lines: Bool) -> Kind {
  _ = @scanner.next()
  loop {
    _ = @scanner.eat_until_one_of(quote_stops)
    is_escaped = @scanner.eat("\\")
    byte = @scanner.peek_byte() else return :unclosed_quote
    if line_ends.has(byte) and not spans_lines { return :unclosed_quote }

    _ = @scanner.next()
    if byte == quote and not is_escaped { return :quoted }
  }
}

// Returns true if the end of one text and the start of the next would read as one token.
pub fn would_join(before: Str, after: Str) -> Bool {
  last = before.bytes.last() else return false
  first = after.bytes.first() else return false
  (word_chars.has(last) and word_chars.has(first))
    or (last == '/' and comment_chars.has(first))
    or long_symbols.any(
      symbol => symbol[0] == last and symbol[1] == first and not name_chars.has(last)
    )
}

// Returns the tokens of one line, such as a directive's. None of them counts as copied.
pub fn tokens_in(line: Str) -> List<Token> {
  var mode = Mode.plain
  tokens_after(edit mode, line)
}

// Like `tokens_in`, but it goes on from where an earlier part of the line left off.
pub fn tokens_after(edit mode: Mode, line: Str) -> List<Token> {
  var lexer = Lexer { scanner: scan.new(line), mode }, tokens = List<Token>()
  while lexer.next(quotes_span_lines: false) is some(token) {
    tokens.push(Token { ..token, is_copied: false })
  }

  mode = lexer.mode
  tokens
}

// Adds a token to a list in which each run of blanks and comments is one space, unless it's
// in an include's name.
pub fn push(edit tokens: List<Token>, take token: Token) {
  if token.kind != :blank or token.is_in_name {
    tokens.push(token)
  } else if tokens.last()?.kind != :blank {
    tokens.push(Token { kind: :blank, text: " ", offset: token.offset })
  }
}

// Returns the tokens with no blank at either end, and one space for each run of them between.
pub fn trimmed(take tokens: List<Token>) -> List<Token> {
  var kept = List<Token>()
  for token in take tokens {
    if token.kind != :blank or not kept.is_empty() { push(edit kept, token) }
  }

  if kept.last()?.kind == :blank { _ = kept.pop() }
  kept
}

pub fn spelling(tokens: [Token]) -> Text { tokens.map(token => token.text).join("") }
