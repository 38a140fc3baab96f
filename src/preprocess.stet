// Expands a layer and all that it includes, in order, before any of it is parsed. The macros of an
// included file can then be used in the rest of its includer.
import ./context { Context }
import ./expansion { Expander }
import ./files { File, Identity }
import ./include_failure { HeldFailure }
import ./include_name
import ./input { Input }
import ./lexer { Token }
import ./reader { Reader }
import ./source { FileId, Location, Problem }
import ./spacing
import ./syntax { Include }
import ./traced { Traced }

const max_open_files = 500

// One file's text, ready to be parsed. Its includes are still in it.
pub data Expanded { file: FileId, included_at: Location?, text: Traced = Traced.new() }

// The files that a layer includes, in the order that they're applied, up to any that failed.
pub data Included { files: Deque<Expanded> = Deque(), failure: HeldFailure = HeldFailure.new() }

type OpenFile {
  id: FileId,
  identity: Identity,
  changes: Int,             // the context's count when it was opened
  expanded_size: Size = 0,  // up to the end of its latest include
}

type Preprocessor {
  folders: [Text],
  open_files: List<OpenFile> = [],  // the file that's being read, and those that included it
  files: List<Expanded> = [],
  failure: HeldFailure = HeldFailure.new(),
}

pub fn expand(edit context: Context, folders: [Text], layer: File) -> (Expanded, Included) {
  var preprocessor = Preprocessor { folders }
  preprocessor.expand_file(edit context, layer, none) catch Problem(problem) {
    fail preprocessor.failure.in_place_of(problem)
  }

  preprocessor.failure.fail_if_macros_are_used(context)
  var expanded = Deque.of(take preprocessor.files)
  top = expanded.pop_front() else panic("the layer is the first file")
  (top, Included { files: expanded, failure: preprocessor.failure })
}

// Returns the file for the next include that's applied.
pub fn Included.next(edit self, include: Include) -> Expanded {
  next = @files.pop_front()
  if next is some(file) and file.included_at == include.at { return file }
  fail @failure.in_place_of(Problem {
    at: include.at,
    message: "an include can't be made of pieces",
  })
}

// Runs a parser on one of the layer's files. A syntax error may be blamed on an include.
pub fn Included.parse<T>(self, expanded: Expanded, parser: fn(edit Input) -> T fails Problem) -> T {
  var input = Input.new(expanded.file, expanded.text.text, expanded.text.pieces)
  parser(edit input) catch Problem(problem) {
    is_explained = @failure.may_explain(expanded.file, expanded.text.text, input.offset())
    fail if is_explained { @failure.in_place_of(problem) } else { problem }
  }
}

fn Preprocessor.expand_file(edit self, edit context: Context, file: File, included_at: Location?) {
  id = context.sources.add(file.name, file.text)
  slot = @files.size
  @files.push(Expanded { file: id, included_at })
  if context.read_once.has(file.identity) { return }

  @open_files.push(OpenFile { id, identity: file.identity, changes: context.changes })
  text = source.without_mark(file.text)
  var reader = Reader.new(id, file.identity, text)
  var expander = Expander.new(), output = Traced.new()
  loop {
    if expander.is_idle() {
      (plain, offset) = reader.plain_text(context)
      spacing.write_text(edit output, plain, offset, is_copied: true)
    }

    token = expander.next(edit reader, edit context) else break
    spacing.write(edit output, token)
    if token.kind == :include {
      name = name_tokens(edit expander, edit reader, edit context)
      for each in name { spacing.write(edit output, each) }
      @try_include(edit context, [token] + name, output.text.size)
    } else if token.kind is :unclosed_quote | :unclosed_comment {
      @failure.hold_unclosed(token.unclosed(id))
    }
  }

  output.add("", text.size, is_copied: true)  // This is the place of the file's end.
  @files[slot].text = output
  _ = @open_files.pop()
}

// Reads the tokens of "name" or <name>, or whatever stands in their place.
fn name_tokens(edit expander: Expander, edit reader: Reader, edit context: Context) -> List<Token> {
  var tokens = List<Token>(), is_in_brackets = false
  while expander.next_unexpanded(edit reader, edit context) is some(token) {
    tokens.push(token)
    if token.kind == :symbol and token.text.starts_with("<") { is_in_brackets = true }
    is_last = if is_in_brackets {
      include_name.is_ended_by(token.text)
    } else {
      token.kind != :blank
    }

    if is_last { break }
  }

  tokens
}

// Holds any failure for later, and does nothing once there has been one.
fn Preprocessor.try_include(
  edit self,
  edit context: Context,
  tokens: [Token],
  expanded_size: Size,
) {
  if not @failure.is_empty() { return }

  edit includer = @open_files.last() else panic("an include is in an open file")
  includer.expanded_size = expanded_size
  id = includer.id
  @include(edit context, id, tokens) catch Problem(problem) { @failure.hold(problem) }
}

fn Preprocessor.include(edit self, edit context: Context, includer: FileId, tokens: [Token]) {
  var written = Traced.new()
  for token in tokens { spacing.write(edit written, token) }
  var input = Input.new(includer, written.text, written.pieces)

  // It's only the start of a name if a macro put more of one after it.
  include = syntax.parse_include(edit input) else return

  file = files.read_include(
    include,
    context.sources.name(includer),
    @folders,
  ) catch Problem(problem) {
    return @failure.hold_unread(problem, @open_files.map(each => (each.id, each.expanded_size)))
  }

  is_too_deep = @open_files.size == max_open_files

  // A file may end a cycle by itself, but not if nothing has changed since it was last opened.
  if @open_files.last_where(each => each.identity == file.identity) is some(earlier)
      and (earlier.changes == context.changes or is_too_deep) {
    fail Problem { at: include.at, message: "\"{file.name}\" ends up including itself" }
  }

  if is_too_deep { fail too_deep(include) }
  @expand_file(edit context, file, include.at)
}

pub fn too_deep(include: Include) -> Problem {
  Problem { at: include.at, message: "what this includes is nested too deeply" }
}
