// Expands macros as cpp does. What a use gives is put back to be read again, ahead of the file's
// next token, and the macro can't expand until all of that has been read.
import ./context { Context }
import ./lexer { Token }
import ./macro { Macro, Parameters }
import ./reader { Reader }
import ./source { Problem }

const max_depth_of_use = 500
const max_tokens_of_use = 1_000_000

// An argument is expanded by itself, so nothing is read past its end until that's done.
type Pending = token(Token) | end_of(name: Text) | end_of_argument

type Tokens = List<Token>

pub type Expander {
  pending: List<Pending> = [],  // the last is read first
  active: Set<Text> = Set(),    // the macros whose ends are pending
  depth: Int = 0,               // the number of ends that are pending
  use_offset: Size = 0,         // of the outermost macro's name
  produced: Int = 0,            // tokens, since that name
}

pub fn Expander.new() -> Expander { Expander {} }

// Returns true if the next token will come straight from the reader.
pub fn Expander.is_idle(self) -> Bool { @pending.is_empty() }

// Returns the next token that doesn't expand, or none at the end of the file or of an argument.
pub fn Expander.next(edit self, edit reader: Reader, edit context: Context) -> Token? {
  loop {
    token = try @next_unexpanded(edit reader, edit context)
    if token.kind != :word { return token }

    found = context.macros.get(token.text) else return token
    macro = copy found
    if macro.parameters is not none and not @is_at_parenthesis(reader) { return token }

    if @depth == 0 {
      @use_offset = token.offset
      @produced = 0
      context.sources.mark_use(reader.location(token.offset), macro.name, macro.at)
    }

    @expand(edit reader, edit context, macro)
  }
}

pub fn Expander.next_unexpanded(edit self, edit reader: Reader, edit context: Context) -> Token? {
  while @pending.pop() is some(pending) {
    match take pending {
      :token(token) => {
        is_spent = token.kind == :word and @active.has(token.text)
        return if is_spent { Token { ..token, kind: :spent_word } } else { token }
      }
      :end_of(name) => {
        _ = @active.swap_remove(name)
        @depth -= 1
      }
      :end_of_argument => {
        @pending.push(:end_of_argument)
        return none
      }
    }
  }

  reader.next(edit context)
}

fn Expander.is_at_parenthesis(self, reader: Reader) -> Bool {
  for _, pending in reverse @pending {
    match pending {
      :token(token) => if token.kind != :blank { return token.is_symbol("(") }
      :end_of(_) => {}
      :end_of_argument => return false
    }
  }

  reader.peek() is some(token) and token.is_symbol("(")
}

fn Expander.expand(edit self, edit reader: Reader, edit context: Context, macro: Macro) {
  var written = List<Tokens>()
  if macro.parameters is some(parameters) {
    written = @read_arguments(edit reader, edit context, macro.name, parameters)
  }

  // One that the body doesn't use is never expanded, and so can't be an error.
  var expanded = List.filled<Tokens?>(written.size, none)
  for part in macro.body {
    if part is :expanded(at) and expanded[at] is none {
      expanded[at] = @expand_argument(edit reader, edit context, replace(edit written[at], []))
    }
  }

  var replacement = Tokens()
  for part in macro.body {
    match part {
      :token(token) => @produce(reader, edit replacement, token)
      :expanded(at) => for token in (expanded[at] else panic("it has just been expanded")) {
        @produce(reader, edit replacement, token)
      }
    }
  }

  @active.add(macro.name)
  @put_back(reader, replacement, :end_of(macro.name))
}

// Returns one for each parameter.
fn Expander.read_arguments(
  edit self,
  edit reader: Reader,
  edit context: Context,
  name: Str,
  parameters: Parameters,
) -> List<Tokens> {
  wanted = parameters.names.size
  var arguments = List<Tokens>(), argument = Tokens(), open = 0
  loop {
    token = @next_unexpanded(edit reader, edit context)
      else fail @problem(reader, "the arguments of '{name}' are never closed")
    takes_rest = parameters.is_variadic and arguments.size + 1 == wanted
    is_end = open == 1 and (token.is_symbol(")") or (token.is_symbol(",") and not takes_rest))
    is_inside = open > 0
    if token.is_symbol("(") { open += 1 } else if token.is_symbol(")") { open -= 1 }
    if is_end {
      arguments.push(lexer.trimmed(replace(edit argument, [])))
      if open == 0 { break }
    } else if is_inside {
      argument.push(token)
    }
  }

  if wanted == 0 and arguments is [[]] { return [] }
  if parameters.is_variadic and arguments.size + 1 == wanted { arguments.push([]) }
  if arguments.size != wanted {
    count: Text = if parameters.is_variadic {
      "at least {(wanted - 1).with_noun("argument", "arguments")}"
    } else {
      wanted.with_noun("argument", "arguments")
    }

    fail @problem(reader, "'{name}' takes {count}, but is given {arguments.size}")
  }

  arguments
}

fn Expander.expand_argument(
  edit self,
  edit reader: Reader,
  edit context: Context,
  take argument: Tokens,
) -> Tokens {
  @put_back(reader, argument, :end_of_argument)
  var expanded = Tokens()
  while @next(edit reader, edit context) is some(token) { lexer.push(edit expanded, token) }
  _ = @pending.pop()
  @depth -= 1
  expanded
}

// Everything that a use gives comes through here, and so takes the use's place.
fn Expander.put_back(edit self, reader: Reader, take tokens: Tokens, take end: Pending) {
  if @depth == max_depth_of_use {
    fail @problem(reader, "this macro's use is nested too deeply")
  }

  @depth += 1
  @pending.push(end)
  while tokens.pop() is some(token) {
    @pending.push(:token(Token { ..token, offset: @use_offset, is_copied: false }))
  }
}

fn Expander.produce(edit self, reader: Reader, edit replacement: Tokens, take token: Token) {
  @count(reader, token)
  lexer.push(edit replacement, token)
}

// A long token counts as several, or a use could fill memory with a few that keep doubling.
fn Expander.count(edit self, reader: Reader, token: Token) {
  if token.kind != :blank { @produced += 1 + token.text.size / 1000 }
  if @produced > max_tokens_of_use {
    fail @problem(reader, "this macro's use produces over a million tokens")
  }
}

fn Expander.problem(self, reader: Reader, message: Str) -> Problem {
  Problem { at: reader.location(@use_offset), message }
}
