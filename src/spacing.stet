// Spaces tokens as they're put together again. A run of blanks and comments becomes one space, and
// tokens that only a macro has put side by side stay apart, so that 1 and 2 never make 12.
//
// Neither is done to a verbatim token. Those are the parts of an include's <name>, which would then
// name a different file.
import ./lexer { Token }
import ./traced { Traced }

// Adds a token to a list in which each run of blanks is one space.
pub fn push(edit tokens: List<Token>, take token: Token) {
  if token.kind != :blank or token.is_verbatim {
    tokens.push(token)
  } else if tokens.last()?.kind != :blank {
    tokens.push(Token { kind: :blank, text: " ", offset: token.offset })
  }
}

// Returns the tokens with no blank at either end, and one space for each run of them between.
pub fn trimmed(take tokens: List<Token>) -> List<Token> {
  var kept = List<Token>()
  for token in take tokens {
    if token.kind != :blank or not kept.is_empty() { push(edit kept, token) }
  }

  if kept.last()?.kind == :blank { _ = kept.pop() }
  kept
}

// Adds a token to the text that will be parsed.
pub fn write(edit output: Traced, token: Token) {
  if token.is_verbatim {
    output.add(token.text, token.offset, token.is_copied)
  } else {
    write_text(edit output, token.text, token.offset, token.is_copied)
  }
}

pub fn write_text(edit output: Traced, text: Str, origin: Size, is_copied: Bool) {
  if text.is_empty() { return }

  if lexer.would_join(output.text, text) and not (is_copied and output.continues(origin, true)) {
    output.add(" ", origin, is_copied: false)
  }

  output.add(text, origin, is_copied)
}
