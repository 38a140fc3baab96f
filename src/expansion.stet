// Expands macros as cpp does. What a use gives is put back to be read again, ahead of the file's
// next token, and the macro can't expand until all of that has been read.
import ./context { Context }
import ./lexer { Lexer, Token }
import ./macro { Macro, Parameters, Part }
import ./reader { Reader }
import ./source { Problem }
import ./spacing

const max_depth_of_use = 500
const max_tokens_of_use = 1_000_000

// An argument is expanded by itself, so nothing is read past its end until that's done.
type Pending = token(Token) | end_of(name: Text) | end_of_argument

type Tokens = List<Token>

// What was written is only kept after it's expanded if a # or a ## needs it.
type Argument { written: Tokens, is_kept: Bool = false, expanded: Tokens? = none }

pub type Expander {
  pending: List<Pending> = [],  // the last is read first
  active: Set<Text> = Set(),    // the macros whose ends are pending
  depth: Int = 0,               // the number of ends that are pending
  use_offset: Size = 0,         // of the outermost macro's name
  produced: Int = 0,            // tokens, since that name
}

pub fn Expander.new() -> Expander { Expander {} }

// Returns true if the next token will come straight from the reader.
pub fn Expander.is_idle(self) -> Bool { @pending.is_empty() }

// Returns the next token that doesn't expand, or none at the end of the file or of an argument.
pub fn Expander.next(edit self, edit reader: Reader, edit context: Context) -> Token? {
  loop {
    token = try @next_unexpanded(edit reader, edit context)
    if token.kind != :word { return token }

    found = context.macros.get(token.text) else return token
    macro = copy found
    if macro.parameters is not none and not @is_at_parenthesis(reader) { return token }

    if @depth == 0 {
      @use_offset = token.offset
      @produced = 0
      context.sources.mark_use(reader.location(token.offset), macro.name, macro.at)
    }

    @expand(edit reader, edit context, macro)
  }
}

pub fn Expander.next_unexpanded(edit self, edit reader: Reader, edit context: Context) -> Token? {
  while @pending.pop() is some(pending) {
    match take pending {
      :token(token) => {
        is_spent = token.kind == :word and @active.has(token.text)
        return if is_spent { Token { ..token, kind: :spent_word } } else { token }
      }
      :end_of(name) => {
        _ = @active.swap_remove(name)
        @depth -= 1
      }
      :end_of_argument => {
        @pending.push(:end_of_argument)
        return none
      }
    }
  }

  reader.next(edit context)
}

fn Expander.is_at_parenthesis(self, reader: Reader) -> Bool {
  for _, pending in reverse @pending {
    match pending {
      :token(token) => if token.kind != :blank { return token.is_symbol("(") }
      :end_of(_) => {}
      :end_of_argument => return false
    }
  }

  reader.peek() is some(token) and token.is_symbol("(")
}

fn Expander.expand(edit self, edit reader: Reader, edit context: Context, macro: Macro) {
  var arguments = List<Argument>(), has_rest = false
  if macro.parameters is some(parameters) {
    given = @read_arguments(edit reader, edit context, macro.name, parameters)
    has_rest = given.size == parameters.names.size and given is not [[]]
    for written in take given { arguments.push(Argument { written }) }
    arguments.grow_to(parameters.names.size, Argument { written: [] })
  }

  for part in macro.body {
    if part is :written(at) | :string(at) { arguments[at].is_kept = true }
  }

  // One that the body doesn't use is never expanded, and so can't be an error.
  for part in macro.body {
    if part is :expanded(at) and arguments[at].expanded is none {
      @expand_argument(edit reader, edit context, edit arguments[at])
    }
  }

  replacement = @substitute(reader, macro.body, arguments, has_rest)
  @active.add(macro.name)
  @put_back(reader, replacement, :end_of(macro.name))
}

fn Expander.substitute(
  edit self,
  reader: Reader,
  body: [Part],
  arguments: [Argument],
  has_rest: Bool,
) -> Tokens {
  var replacement = Tokens(), run_start = 0  // of the latest parts that have ## between them
  for index, part in body {
    start = replacement.size
    is_pasted = part is :paste or (index > 0 and body[index - 1] is :paste)
    if not is_pasted { run_start = start }

    match part {
      :token(token) => @produce(reader, edit replacement, [token])
      :expanded(at) => @produce(
        reader,
        edit replacement,
        arguments[at].expanded else panic("it has been expanded"),
      )
      :written(at) => @produce(reader, edit replacement, arguments[at].written)
      :string(at) => @produce(reader, edit replacement, [stringified(arguments[at].written)])
      :comma_before_rest(comma) => if has_rest { @produce(reader, edit replacement, [comma]) }
      :paste => {}
    }

    if run_start < start < replacement.size { paste_at(edit replacement, start) }
  }

  replacement
}

// Joins a token to the one before it. If they don't make one token, as in gpio@##1, they stay two.
fn paste_at(edit tokens: Tokens, at: Size) {
  if lexer.tokens_in(tokens[at - 1].text + tokens[at].text) is [joined]
      and joined.kind is :word | :number | :symbol | :include {
    tokens[at - 1] = joined
    _ = tokens.remove(at)
  }
}

fn stringified(tokens: [Token]) -> Token {
  var text = "\""
  for token in tokens {
    is_quoted = token.kind == :quoted
    text.add(if is_quoted { token.text.replace(`\`, `\\`).replace(`"`, `\"`) } else { token.text })
  }

  text.add("\"")

  // A stray backslash can escape the wrong quote.
  var check = Lexer.new(text)
  is_whole = check.skip(quotes_span_lines: true) == :quoted and check.scanner.is_at_end()
  Token { kind: if is_whole { :quoted } else { :unclosed_quote }, text, offset: 0 }
}

// Returns one for each parameter, but the last of a variadic macro's may be left out.
fn Expander.read_arguments(
  edit self,
  edit reader: Reader,
  edit context: Context,
  name: Str,
  parameters: Parameters,
) -> List<Tokens> {
  wanted = parameters.names.size
  var arguments = List<Tokens>(), argument = Tokens(), open = 0
  loop {
    token = @next_unexpanded(edit reader, edit context)
      else fail @problem(reader, "the arguments of '{name}' are never closed")
    takes_rest = parameters.is_variadic and arguments.size + 1 == wanted
    is_end = open == 1 and (token.is_symbol(")") or (token.is_symbol(",") and not takes_rest))
    is_inside = open > 0
    if token.is_symbol("(") { open += 1 } else if token.is_symbol(")") { open -= 1 }
    if is_end {
      arguments.push(spacing.trimmed(replace(edit argument, [])))
      if open == 0 { break }
    } else if is_inside {
      argument.push(token)
    }
  }

  if wanted == 0 and arguments is [[]] { return [] }
  if parameters.is_variadic and arguments.size + 1 == wanted { return arguments }
  if arguments.size != wanted {
    count: Text = if parameters.is_variadic {
      "at least {(wanted - 1).with_noun("argument", "arguments")}"
    } else {
      wanted.with_noun("argument", "arguments")
    }

    fail @problem(reader, "'{name}' takes {count}, but is given {arguments.size}")
  }

  arguments
}

fn Expander.expand_argument(
  edit self,
  edit reader: Reader,
  edit context: Context,
  edit argument: Argument,
) {
  // Deeply nested uses would fill memory with copies of their arguments, if those weren't counted.
  var tokens = Tokens()
  if argument.is_kept {
    @produce(reader, edit tokens, argument.written)
  } else {
    swap(edit tokens, edit argument.written)
  }

  @put_back(reader, tokens, :end_of_argument)
  var expanded = Tokens()
  while @next(edit reader, edit context) is some(token) { spacing.push(edit expanded, token) }
  _ = @pending.pop()
  @depth -= 1
  argument.expanded = expanded
}

// Everything that a use gives comes through here, and so takes the use's place.
fn Expander.put_back(edit self, reader: Reader, take tokens: Tokens, take end: Pending) {
  if @depth == max_depth_of_use {
    fail @problem(reader, "this macro's use is nested too deeply")
  }

  @depth += 1
  @pending.push(end)
  while tokens.pop() is some(token) {
    @pending.push(:token(Token { ..token, offset: @use_offset, is_copied: false }))
  }
}

// A long token counts as several, or a use could fill memory with a few that keep doubling.
fn Expander.produce(edit self, reader: Reader, edit produced: Tokens, tokens: [Token]) {
  for token in tokens {
    if token.kind != :blank { @produced += 1 + token.text.size / 1000 }
    if @produced > max_tokens_of_use {
      fail @problem(reader, "this macro's use produces over a million tokens")
    }

    spacing.push(edit produced, token)
  }
}

fn Expander.problem(self, reader: Reader, message: Str) -> Problem {
  Problem { at: reader.location(@use_offset), message }
}
