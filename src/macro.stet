// A macro's definition. expansion.stet uses it.
import ./lexer { Token }
import ./source { Location, Problem }

pub data Macro {
  name: Text,
  at: Location,
  parameters: Parameters?,  // none if it's plain
  body: List<Part>,
  spelling: Text,  // of the body
}

// Each name has its position. If it's variadic, the last takes all of the remaining arguments.
pub data Parameters { names: Map<Text, Size> = Map(), is_variadic: Bool = false }

pub type Part = token(Token) | expanded(argument: Size)

pub fn Macro.means_same_as(self, other: Macro) -> Bool {
  @parameters == other.parameters and @spelling == other.spelling
}

// Returns the name that a directive's tokens begin with.
pub fn name_in(tokens: [Token], directive_at: Location) -> Text {
  first = tokens.first() else fail Problem { at: directive_at, message: "expected a macro's name" }
  if first.kind != :word or first.text == "defined" {
    fail problem(first, directive_at, "'{first.text}' can't be a macro's name")
  }

  first.text
}

// Reads what follows #define.
pub fn parse(tokens: [Token], at: Location) -> Macro {
  name = name_in(tokens, at)
  var parameters: Parameters? = none, body_start = 1
  if tokens.get(1) is some(next) and next.is_symbol("(") {
    end = tokens.find_where(token => token.is_symbol(")"))
      else fail problem(next, at, "this list of parameters is never closed")
    parameters = parse_parameters(tokens[2..end + 1], at)
    body_start = end + 1
  }

  written = lexer.trimmed(tokens[body_start..])
  body = parse_body(written, parameters else Parameters {})
  Macro { name, at, parameters, body, spelling: lexer.spelling(written) }
}

// The tokens end with the list's ')'.
fn parse_parameters(written: [Token], at: Location) -> Parameters {
  var parameters = Parameters {}, next = 0
  tokens = written.filter(token => token.kind != :blank)
  if tokens.size == 1 { return parameters }

  loop {
    first = tokens[next]
    if first.kind == :word {
      next += 1
    } else if not first.is_symbol("...") {
      fail problem(first, at, "expected a parameter's name")
    }

    name: Str = if first.kind == :word { first.text } else { "__VA_ARGS__" }
    if parameters.names.has(name) { fail problem(first, at, "there are two parameters '{name}'") }
    parameters.names[name] = parameters.names.size
    if tokens[next].is_symbol("...") {
      parameters.is_variadic = true
      next += 1
    }

    if tokens[next].is_symbol(")") { return parameters }
    if parameters.is_variadic { fail problem(tokens[next], at, "expected ')'") }
    if not tokens[next].is_symbol(",") { fail problem(tokens[next], at, "expected ',' or ')'") }
    next += 1
  }
}

fn parse_body(tokens: [Token], parameters: Parameters) -> List<Part> {
  tokens.map(token => match parameters.names.get(token.text) {
    some(argument) => Part.expanded(argument)
    none => Part.token(token)
  })
}

fn problem(token: Token, directive_at: Location, message: Str) -> Problem {
  Problem { at: Location { ..directive_at, offset: token.offset }, message }
}
