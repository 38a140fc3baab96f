// Goes through a layer and all that it includes, in order, before any of it is parsed. What's in an
// included file can then change how the rest of its includer is read.
import ./files { File, Identity }
import ./input { Input }
import ./lexer { Token }
import ./reader { Reader }
import ./source { FileId, Location, Problem, Sources }
import ./syntax { Include }
import ./traced { Traced }

const max_open_files = 500

// One file's text, ready to be parsed. Its includes are still in it.
pub data Expanded { file: FileId, included_at: Location?, text: Traced = Traced.new() }

// The files that a layer includes, in the order that they're applied. If one couldn't be read, the
// failure waits behind the others, so that an earlier mistake is found first.
pub data Included { files: Deque<Expanded> = Deque(), failure: Problem? = none }

type Preprocessor {
  folders: [Text],
  open_files: List<Identity> = [],  // the file that's being read, and those that included it
  files: List<Expanded> = [],
  failure: Problem? = none,
}

pub fn expand(edit sources: Sources, folders: [Text], layer: File) -> (Expanded, Included) {
  var preprocessor = Preprocessor { folders }
  preprocessor.expand_file(edit sources, layer, none)
  var expanded = Deque.of(take preprocessor.files)
  top = expanded.pop_front() else panic("the layer is the first file")
  (top, Included { files: expanded, failure: preprocessor.failure })
}

// Returns the file for the next include that's applied.
pub fn Included.next(edit self, include: Include) -> Expanded {
  next = @files.pop_front()
  if next is some(file) and file.included_at == include.at { return file }
  fail @failure else Problem { at: include.at, message: "an include can't be made of pieces" }
}

fn Preprocessor.expand_file(edit self, edit sources: Sources, file: File, included_at: Location?) {
  id = sources.add(file.name, file.text)
  slot = @files.size
  @files.push(Expanded { file: id, included_at })
  @open_files.push(file.identity)

  var reader = Reader.new(id, source.without_mark(file.text)), output = Traced.new()
  loop {
    (plain, offset) = reader.plain_text()
    output.add(plain, offset, is_copied: true)
    token = reader.next() else break
    if token.kind == :include {
      tokens = [token] + include_name(edit reader)
      for each in tokens { write(edit output, each) }
      if @failure is none {
        @include(edit sources, id, tokens) catch Problem(problem) { @failure = problem }
      }
    } else {
      write(edit output, token)
    }
  }

  @files[slot].text = output
  _ = @open_files.pop()
}

fn write(edit output: Traced, token: Token) {
  output.add(token.text, token.offset, token.is_copied)
}

// Reads the tokens of "name" or <name>, or whatever stands in their place.
fn include_name(edit reader: Reader) -> List<Token> {
  var tokens = List<Token>(), is_in_brackets = false
  while reader.next() is some(token) {
    tokens.push(token)
    if token.kind == :symbol and token.text.starts_with("<") { is_in_brackets = true }
    if token.text.starts_with(">") or (token.kind != :blank and not is_in_brackets) { break }
  }

  tokens
}

fn Preprocessor.include(edit self, edit sources: Sources, includer: FileId, tokens: [Token]) {
  var written = Traced.new()
  for token in tokens { write(edit written, token) }
  var input = Input.new(includer, written.text, written.pieces)
  include = syntax.parse_include(edit input) else panic("the first token is an include")

  file = files.read_include(include, sources.name(includer), @folders)
  if @open_files.has(file.identity) {
    fail Problem { at: include.at, message: "\"{file.name}\" ends up including itself" }
  }

  if @open_files.size == max_open_files { fail too_deep(include) }
  @expand_file(edit sources, file, include.at)
}

pub fn too_deep(include: Include) -> Problem {
  Problem { at: include.at, message: "what this includes is nested too deeply" }
}
