// Reads a directive's line, with any lines that continue it. reader.stet obeys it.
import scan { Scanner }
import ./input { name_chars }
import ./lexer { Lexer, Token }
import ./source { FileId, Location, Problem, line_ends }
import ./traced { Traced }

// What cpp takes for blanks within a line.
pub const spaces = ascii_set(" \t\u{b}\u{c}\0")

pub table Word      | text: Str {
  define            | "#define"
  undefine          | "#undef"
  begin_if          | "#if"
  if_defined        | "#ifdef"
  if_undefined      | "#ifndef"
  else_if           | "#elif"
  else_if_defined   | "#elifdef"
  else_if_undefined | "#elifndef"
  otherwise         | "#else"
  end_if            | "#endif"
  error             | "#error"
  pragma            | "#pragma"
  include           | "#include"
}

// Its place is that of its '#'. The tokens are those after its word, with no blank at either end.
pub data Directive { word: Word, at: Location, tokens: List<Token> }

pub fn word_for(text: Str) -> Word? { Word.all.first_where(word => word.text == text) }

// Quickly rules out most text that isn't a directive, such as #address-cells. An #include that
// needs nothing from this module is ruled out too, since any source may follow it.
pub fn may_begin(scanner: Scanner) -> Bool {
  if scanner.peek_byte() != '#' { return false }

  var ahead = copy scanner
  name = ahead.eat_while(name_chars)
  if name == "#include" {
    return continues_include(name + ahead.eat_until_one_of(line_ends))
  }

  name == "#" or ahead.eat("\\") or word_for(name) is not none
}

// A backslash in a comment after an #include means nothing, as it did before there were macros.
fn continues_include(line: Str) -> Bool {
  continued_part(line) is not none and lexer.tokens_in(line.trim_end()).last()?.kind != :blank
}

// Reads up to the directive's last line break. If none begins here, it reads nothing.
pub fn read(file: FileId, edit scanner: Scanner) -> Directive? {
  if not may_begin(scanner) { return none }

  var ahead = copy scanner
  tokens = read_line(file, edit ahead)
  (word, size) = try leading_word(tokens)
  at = Location { file, offset: scanner.offset() }
  scanner = ahead
  Directive { word, at, tokens: lexer.trimmed(tokens[size..]) }
}

// Returns the word, and how many tokens it takes.
fn leading_word(tokens: [Token]) -> (Word, Size)? {
  if tokens[0].kind == :include { return (:include, 1) }
  if tokens[0].text != "#" { return none }

  at = 1 + try tokens[1..].find_where(token => token.kind != :blank)
  is_longer_name = at == 1 and tokens.get(2) is some(next) and name_chars.has(next.text[0])
  if is_longer_name { return none }
  (try word_for("#{tokens[at].text}"), at + 1)
}

// A comment in a directive may take several lines, and the directive goes on after it.
fn read_line(file: FileId, edit scanner: Scanner) -> List<Token> {
  var tokens = List<Token>(), mode = lexer.Mode.plain
  loop {
    line = joined_lines(edit scanner)
    for token in lexer.tokens_after(edit mode, line.text) {
      tokens.push(Token { ..token, offset: traced.origin_of(line.pieces, token.offset) })
    }

    edit last = tokens.last() else panic("there's a '#'")
    if last.kind != :unclosed_comment { return tokens }

    _ = scanner.eat_until_text("*/")
    if not scanner.eat("*/") { fail last.unclosed(file) }
    last.kind = :blank
  }
}

fn joined_lines(edit scanner: Scanner) -> Traced {
  var joined = Traced.new()
  loop {
    offset = scanner.offset()
    line = scanner.eat_until_one_of(line_ends)
    part = continued_part(line)
    joined.add(part else line, offset, is_copied: true)
    if part is none or not source.eat_line_end(edit scanner) { return joined }
  }
}

// Returns what's before the backslash, if the line ends with one. Like cpp, it allows blanks there.
fn continued_part(line: Str) -> Str? { line.trim_end_chars(spaces).strip_suffix("\\") }
