// Finds the lines that cpp takes for #elif or #else. It's looser than directive.stet, to which
// `#else,` is a name. Passing over such a line among skipped ones would build the wrong variant.
import scan { Scanner }
import ./directive { Word, spaces }
import ./input { word_chars }
import ./source { FileId, Location, Problem }

// Its place is that of its '#'.
pub data Branch { word: Word, at: Location }

pub fn Branch.passed_over(self) -> Problem {
  message = "cpp takes this for {@word.text}, so write that plainly, with a blank after it"
  Problem { at: @at, message }
}

// Looks at the line that begins here, without reading it.
pub fn find(file: FileId, scanner: Scanner) -> Branch? {
  var ahead = copy scanner
  skip_gap(edit ahead)
  at = Location { file, offset: ahead.offset() }
  if not ahead.eat("#") { return none }

  skip_gap(edit ahead)
  var text = "#{ahead.eat_while(word_chars)}"
  while eat_continuation(edit ahead) { text.add(ahead.eat_while(word_chars)) }
  word = try directive.word_for(text)
  if word is not (:else_if | :else_if_defined | :else_if_undefined | :otherwise) { return none }
  Branch { word, at }
}

fn skip_gap(edit scanner: Scanner) {
  loop {
    scanner.skip_while(spaces)
    if not eat_continuation(edit scanner) and not eat_comment(edit scanner) { return }
  }
}

fn eat_comment(edit scanner: Scanner) -> Bool {
  if not eat_pair(edit scanner, "/", "*") { return false }

  loop {
    _ = scanner.eat_until('*')
    if eat_pair(edit scanner, "*", "/") or not scanner.eat("*") { return true }
  }
}

// To cpp, a line may be continued even between these two.
fn eat_pair(edit scanner: Scanner, first: Str, second: Str) -> Bool {
  var ahead = copy scanner
  if not ahead.eat(first) { return false }
  while eat_continuation(edit ahead) {}
  if not ahead.eat(second) { return false }

  scanner = ahead
  true
}

fn eat_continuation(edit scanner: Scanner) -> Bool {
  var ahead = copy scanner
  if not ahead.eat("\\") { return false }
  ahead.skip_while(spaces)
  if not source.eat_line_end(edit ahead) { return false }

  scanner = ahead
  true
}
