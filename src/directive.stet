// Reads a directive's line, with any lines that continue it. reader.stet obeys it.
import scan { Scanner }
import ./continuation
import ./input { name_chars }
import ./lexer { Lexer, Token }
import ./source { FileId, Location, Problem }
import ./spacing
import ./traced

// What a directive does. Several words begin a conditional, and several its next branch.
pub type Action = define | undefine | begin | next_branch | end | error | pragma | include

pub table Word      | text: Str   | action: Action {
  define            | "#define"   | :define
  undefine          | "#undef"    | :undefine
  begin_if          | "#if"       | :begin
  if_defined        | "#ifdef"    | :begin
  if_undefined      | "#ifndef"   | :begin
  else_if           | "#elif"     | :next_branch
  else_if_defined   | "#elifdef"  | :next_branch
  else_if_undefined | "#elifndef" | :next_branch
  otherwise         | "#else"     | :next_branch
  end_if            | "#endif"    | :end
  error             | "#error"    | :error
  pragma            | "#pragma"   | :pragma
  include           | "#include"  | :include
}

// Its place is that of its '#'. The tokens are those after its word, with no blank at either end.
pub data Directive { word: Word, at: Location, tokens: List<Token> }

pub fn word_for(text: Str) -> Word? { Word.all.first_where(word => word.text == text) }

// Quickly rules out most text that isn't a directive, such as #address-cells. An #include that
// needs nothing from this module is ruled out too, since any source may follow it.
pub fn may_begin(scanner: Scanner) -> Bool {
  if scanner.peek_byte() != '#' { return false }

  var ahead = copy scanner
  name = ahead.eat_while(name_chars)
  if name == "#include" { return is_continued_include(scanner) }

  name == "#" or ahead.eat("\\") or word_for(name) is not none
}

// A backslash that ends a comment doesn't count. Source may follow an #include, so a comment such
// as `// from C:\` would otherwise swallow the next line of it, with no message.
fn is_continued_include(scanner: Scanner) -> Bool {
  var ahead = copy scanner
  (_, is_continued) = continuation.eat_part(edit ahead)
  line = ahead.text_since(scanner.offset()).trim_end()
  is_continued and lexer.tokens_in(line).last()?.kind != :blank
}

// Reads up to the directive's last line break. If none begins here, it reads nothing.
pub fn read(file: FileId, edit scanner: Scanner) -> Directive? {
  if not may_begin(scanner) { return none }

  var ahead = copy scanner
  tokens = read_line(file, edit ahead)
  (word, size) = try leading_word(tokens)
  at = Location { file, offset: scanner.offset() }
  scanner = ahead
  Directive { word, at, tokens: spacing.trimmed(tokens[size..]) }
}

// Returns the word, and how many tokens it takes.
fn leading_word(tokens: [Token]) -> (Word, Size)? {
  if tokens[0].kind == :include { return (:include, 1) }
  if tokens[0].text != "#" { return none }

  at = 1 + try tokens[1..].find_where(token => token.kind != :blank)
  is_longer_name = at == 1 and tokens.get(2) is some(next) and name_chars.has(next.text[0])
  if is_longer_name { return none }
  (try word_for("#{tokens[at].text}"), at + 1)
}

// A comment in a directive may take several lines, and the directive goes on after it.
fn read_line(file: FileId, edit scanner: Scanner) -> List<Token> {
  var tokens = List<Token>(), mode = lexer.Mode.plain
  loop {
    line = continuation.joined_lines(edit scanner)
    for token in lexer.tokens_after(edit mode, line.text) {
      tokens.push(Token { ..token, offset: traced.origin_of(line.pieces, token.offset) })
    }

    edit last = tokens.last() else panic("there's a '#'")
    if last.kind != :unclosed_comment { return tokens }

    _ = scanner.eat_until_text("*/")
    if not scanner.eat("*/") { fail last.unclosed(file) }
    last.kind = :blank
  }
}
