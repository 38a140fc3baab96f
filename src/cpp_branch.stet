// Finds the skipped lines that cpp takes for #elif or #else, since passing over one of those would
// build the wrong variant. cpp is looser than directive.stet in two ways:
// - Its word ends at any symbol, while here `#else,` and `#elif-1` are names.
// - It takes a NUL for a blank, and joins continued lines before it looks for the '#'.
import scan { Scanner }
import ./continuation { spaces }
import ./directive { Word }
import ./input { word_chars }
import ./source { FileId, Location, Problem }

// Its place is that of its '#'.
data Branch { word: Word, at: Location }

// Watches the skipped lines between two directives.
pub type Lookout { due: Branch? = none, looked_to: Size = 0 }

pub fn Lookout.new() -> Lookout { Lookout {} }

// Looks at the line that begins here, unless that's part of one that it has looked at.
pub fn Lookout.look(edit self, file: FileId, scanner: Scanner) {
  if @due is not none or scanner.offset() < @looked_to { return }

  var ahead = copy scanner
  @due = read_branch(file, edit ahead)
  @looked_to = ahead.offset()
}

// Fails if skipping up to this offset passes over a branch's '#'.
pub fn Lookout.check(self, offset: Size) {
  if @due is some(Branch { word, at }) and offset > at.offset {
    message = "cpp takes this for {word.text}, so write that plainly, with a blank after it"
    fail Problem { at, message }
  }
}

fn read_branch(file: FileId, edit scanner: Scanner) -> Branch? {
  skip_gap(edit scanner)
  at = Location { file, offset: scanner.offset() }
  if not scanner.eat("#") { return none }

  skip_gap(edit scanner)
  var text = "#{scanner.eat_while(word_chars)}"
  while continuation.eat(edit scanner) { text.add(scanner.eat_while(word_chars)) }
  word = try directive.word_for(text)
  if word.action != :next_branch { return none }
  Branch { word, at }
}

fn skip_gap(edit scanner: Scanner) {
  loop {
    scanner.skip_while(spaces)
    if not continuation.eat(edit scanner) and not eat_comment(edit scanner) { return }
  }
}

fn eat_comment(edit scanner: Scanner) -> Bool {
  if not eat_pair(edit scanner, "/", "*") { return false }

  loop {
    _ = scanner.eat_until('*')
    if eat_pair(edit scanner, "*", "/") or not scanner.eat("*") { return true }
  }
}

// To cpp, a line may be continued even between these two.
fn eat_pair(edit scanner: Scanner, first: Str, second: Str) -> Bool {
  var ahead = copy scanner
  if not ahead.eat(first) { return false }
  while continuation.eat(edit ahead) {}
  if not ahead.eat(second) { return false }

  scanner = ahead
  true
}
