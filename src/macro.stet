// A macro's definition. expansion.stet uses it.
import ./lexer { Token }
import ./source { Location, Problem }
import ./spacing

pub data Macro {
  name: Text,
  at: Location,
  parameters: Parameters?,  // none if it's plain
  body: List<Part>,
  spelling: Text,  // of the body
}

// Each name has its position. If it's variadic, the last takes all of the remaining arguments.
pub data Parameters { names: Map<Text, Size> = Map(), is_variadic: Bool = false }

pub type Part =
  | token(Token)
  | expanded(argument: Size)
  | written(argument: Size)  // as it is beside a ##
  | string(argument: Size)
  | paste
  | comma_before_rest(Token)  // in `, ## __VA_ARGS__`, where it goes if those are left out

pub fn Macro.means_same_as(self, other: Macro) -> Bool {
  @parameters == other.parameters and @spelling == other.spelling
}

// Returns the name that a directive's tokens begin with.
pub fn name_in(tokens: [Token], directive_at: Location) -> Text {
  first = tokens.first() else fail Problem { at: directive_at, message: "expected a macro's name" }
  if first.kind != :word or first.text == "defined" {
    fail problem(first, directive_at, "'{first.text}' can't be a macro's name")
  }

  first.text
}

// Reads what follows #define.
pub fn parse(tokens: [Token], at: Location) -> Macro {
  name = name_in(tokens, at)
  var parameters: Parameters? = none, body_start = 1
  if tokens.get(1) is some(next) and next.is_symbol("(") {
    end = tokens.find_where(token => token.is_symbol(")"))
      else fail problem(next, at, "this list of parameters is never closed")
    parameters = parse_parameters(tokens[2..end + 1], at)
    body_start = end + 1
  }

  written = spacing.trimmed(tokens[body_start..])
  body = parse_body(written, parameters else Parameters {}, at)
  Macro { name, at, parameters, body, spelling: lexer.spelling(written) }
}

// Reads the NAME or NAME=VALUE that follows -D.
pub fn parse_option(text: Str, at: Location) -> Macro {
  (name, value) = text.cut('=')
  [word] = lexer.tokens_in(name)
    else fail Problem { at, message: "'{name}' can't be a macro's name" }
  parse([word] + lexer.tokens_in(" {value else "1"}"), at)
}

// The tokens end with the list's ')'.
fn parse_parameters(written: [Token], at: Location) -> Parameters {
  var parameters = Parameters {}, next = 0
  tokens = written.filter(token => token.kind != :blank)
  if tokens.size == 1 { return parameters }

  loop {
    first = tokens[next]
    if first.kind == :word {
      next += 1
    } else if not first.is_symbol("...") {
      fail problem(first, at, "expected a parameter's name")
    }

    name: Str = if first.kind == :word { first.text } else { "__VA_ARGS__" }
    if parameters.names.has(name) { fail problem(first, at, "there are two parameters '{name}'") }
    parameters.names[name] = parameters.names.size
    if tokens[next].is_symbol("...") {
      parameters.is_variadic = true
      next += 1
    }

    if tokens[next].is_symbol(")") { return parameters }
    if parameters.is_variadic { fail problem(tokens[next], at, "expected ')'") }
    if not tokens[next].is_symbol(",") { fail problem(tokens[next], at, "expected ',' or ')'") }
    next += 1
  }
}

fn parse_body(tokens: [Token], parameters: Parameters, at: Location) -> List<Part> {
  for end in [tokens.first(), tokens.last()] {
    if end is some(token) and token.is_symbol("##") {
      fail problem(token, at, "'##' needs something on each side")
    }
  }

  var parts = List<Part>()
  for token in tokens {
    if token.is_symbol("##") {
      add_paste(edit parts)
    } else if parameters.names.get(token.text) is some(argument) {
      add_argument(
        edit parts,
        argument,
        parameters.is_variadic and argument + 1 == parameters.names.size,
      )
    } else if token.kind != :blank or parts.last() is not some(:paste) {
      parts.push(:token(token))
    }
  }

  parts
}

fn add_paste(edit parts: List<Part>) {
  if parts.last() is some(:token(token)) and token.kind == :blank { _ = parts.pop() }
  if parts.last() is some(:expanded(argument)) { parts[parts.size - 1] = :written(argument) }
  parts.push(:paste)
}

// A '#' that isn't followed by a parameter stays as it is, as in #size-cells.
fn add_argument(edit parts: List<Part>, argument: Size, is_variadic: Bool) {
  (replaced, added): (Size, List<Part>) = match parts[..] {
    [.., :token(hash)] if hash.is_symbol("#") => (1, [:string(argument)])
    [.., :token(hash), :token(blank)] if hash.is_symbol("#") and blank.kind == :blank =>
      (2, [:string(argument)])
    [.., :token(comma), :paste] if is_variadic and comma.is_symbol(",") =>
      (2, [:comma_before_rest(comma), :paste, :written(argument)])
    [.., :paste] => (0, [:written(argument)])
    else => (0, [:expanded(argument)])
  }

  parts.truncate(parts.size - replaced)
  parts.append(added)
}

fn problem(token: Token, directive_at: Location, message: Str) -> Problem {
  Problem { at: Location { ..directive_at, offset: token.offset }, message }
}
