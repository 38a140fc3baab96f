// Expands a layer and all that it includes, in order, before any of it is parsed. The macros of an
// included file can then be used in the rest of its includer.
import ./context { Context }
import ./expansion { Expander }
import ./files { File, Identity }
import ./include_name
import ./input { Input }
import ./lexer { Lexer, Token }
import ./reader { Reader }
import ./source { FileId, Location, Problem }
import ./spacing
import ./syntax { Include }
import ./traced { Traced }

const max_open_files = 500

// One file's text, ready to be parsed. Its includes are still in it.
pub data Expanded {
  file: FileId,
  included_at: Location?,
  text: Traced = Traced.new(),
  doubtful_from: Size? = none,  // where macros may begin to be missing, after an unread include
}

// The files that a layer includes, in the order that they're applied. If one couldn't be read, the
// failure waits behind the others, so that an earlier mistake is found first.
pub data Included { files: Deque<Expanded> = Deque(), failure: Problem? = none }

// `changes` is the context's count when it was opened.
type OpenFile { identity: Identity, changes: Int }

type Preprocessor {
  folders: [Text],
  open_files: List<OpenFile> = [],  // the file that's being read, and those that included it
  files: List<Expanded> = [],
  failure: Problem? = none,
  has_unread_file: Bool = false,  // whether that's the failure
}

pub fn expand(edit context: Context, folders: [Text], layer: File) -> (Expanded, Included) {
  var preprocessor = Preprocessor { folders }
  preprocessor.expand_file(edit context, layer, none) catch Problem(problem) {
    fail preprocessor.failure else problem
  }

  // Macros may be missing after a failure, so what was made of the rest can't be trusted.
  if context.has_directives and preprocessor.failure is some(problem) { fail problem }

  var expanded = Deque.of(take preprocessor.files)
  top = expanded.pop_front() else panic("the layer is the first file")
  (top, Included { files: expanded, failure: preprocessor.failure })
}

// Returns the file for the next include that's applied.
pub fn Included.next(edit self, include: Include) -> Expanded {
  next = @files.pop_front()
  if next is some(file) and file.included_at == include.at { return file }
  fail @failure else Problem { at: include.at, message: "an include can't be made of pieces" }
}

// Returns the failure, if a syntax error at this offset may only be a macro that it kept from being
// defined. The usual cause is a missing -I.
pub fn Included.cause_of_error(self, file: Expanded, offset: Size) -> Problem? {
  if offset < (try file.doubtful_from) { return none }

  var lexer = Lexer.new(file.text.text), follows_word = false
  while lexer.next(quotes_span_lines: true) is some(token) {
    if token.kind == :blank { continue }
    if token.offset >= offset {
      return if follows_word or token.kind == :word { @failure } else { none }
    }

    follows_word = token.kind == :word
  }

  if follows_word { @failure } else { none }
}

fn Preprocessor.expand_file(edit self, edit context: Context, file: File, included_at: Location?) {
  id = context.sources.add(file.name, file.text)
  slot = @files.size
  @files.push(Expanded { file: id, included_at })
  if context.read_once.has(file.identity) { return }

  @open_files.push(OpenFile { identity: file.identity, changes: context.changes })
  text = source.without_mark(file.text)
  var reader = Reader.new(id, file.identity, text)
  var expander = Expander.new(), output = Traced.new()
  loop {
    if expander.is_idle() {
      (plain, offset) = reader.plain_text(context)
      spacing.write_text(edit output, plain, offset, is_copied: true)
    }

    token = expander.next(edit reader, edit context) else break
    if token.kind == :include {
      tokens = [token] + name_tokens(edit expander, edit reader, edit context)
      for each in tokens { spacing.write(edit output, each) }
      if @failure is none {
        @include(edit context, id, tokens) catch Problem(problem) { @failure = problem }
        if @has_unread_file { @files[slot].doubtful_from = output.text.size }
      }
    } else {
      spacing.write(edit output, token)
      if token.kind is :unclosed_quote | :unclosed_comment and @failure is none {
        @failure = token.unclosed(id)
      }
    }
  }

  output.add("", text.size, is_copied: true)  // This is the place of the file's end.
  @files[slot].text = output
  _ = @open_files.pop()
}

// Reads the tokens of "name" or <name>, or whatever stands in their place.
fn name_tokens(edit expander: Expander, edit reader: Reader, edit context: Context) -> List<Token> {
  var tokens = List<Token>(), is_in_brackets = false
  while expander.next_unexpanded(edit reader, edit context) is some(token) {
    tokens.push(token)
    if token.kind == :symbol and token.text.starts_with("<") { is_in_brackets = true }
    is_last = if is_in_brackets {
      include_name.is_ended_by(token.text)
    } else {
      token.kind != :blank
    }

    if is_last { break }
  }

  tokens
}

fn Preprocessor.include(edit self, edit context: Context, includer: FileId, tokens: [Token]) {
  var written = Traced.new()
  for token in tokens { spacing.write(edit written, token) }
  var input = Input.new(includer, written.text, written.pieces)

  // It's only the start of a name if a macro put more of one after it.
  include = syntax.parse_include(edit input) else return

  file = files.read_include(
    include,
    context.sources.name(includer),
    @folders,
  ) catch Problem(problem) {
    @has_unread_file = true
    fail problem
  }

  is_too_deep = @open_files.size == max_open_files

  // A file may end a cycle by itself, but not if nothing has changed since it was last opened.
  if @open_files.last_where(each => each.identity == file.identity) is some(earlier)
      and (earlier.changes == context.changes or is_too_deep) {
    fail Problem { at: include.at, message: "\"{file.name}\" ends up including itself" }
  }

  if is_too_deep { fail too_deep(include) }
  @expand_file(edit context, file, include.at)
}

pub fn too_deep(include: Include) -> Problem {
  Problem { at: include.at, message: "what this includes is nested too deeply" }
}
