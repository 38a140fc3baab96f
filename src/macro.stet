// A macro's definition. expansion.stet uses it.
import ./lexer { Token }
import ./source { Location, Problem }

// Two definitions mean the same if they have the same spelling.
pub data Macro { name: Text, at: Location, body: List<Token>, spelling: Text }

// Returns the name that a directive's tokens begin with.
pub fn name_in(tokens: [Token], directive_at: Location) -> Text {
  first = tokens.first() else fail Problem { at: directive_at, message: "expected a macro's name" }
  if first.kind != :word or first.text == "defined" {
    fail problem(first, directive_at, "'{first.text}' can't be a macro's name")
  }

  first.text
}

// Reads what follows #define.
pub fn parse(tokens: [Token], at: Location) -> Macro {
  name = name_in(tokens, at)
  body = lexer.trimmed(tokens[1..])
  Macro { name, at, spelling: lexer.spelling(body), body }
}

fn problem(token: Token, directive_at: Location, message: Str) -> Problem {
  Problem { at: Location { ..directive_at, offset: token.offset }, message }
}
