// Expands macros as cpp does. What a use gives is put back to be read again, ahead of the file's
// next token, and the macro can't expand until all of that has been read.
import ./context { Context }
import ./lexer { Token }
import ./macro { Macro }
import ./reader { Reader }
import ./source { Problem }

const max_depth_of_use = 500
const max_tokens_of_use = 1_000_000

type Pending = token(Token) | end_of(name: Text)

pub type Expander {
  pending: List<Pending> = [],  // the last is read first
  active: Set<Text> = Set(),    // the macros whose ends are pending
  depth: Int = 0,
  use_offset: Size = 0,  // of the outermost macro's name
  produced: Int = 0,     // tokens, since that name
}

pub fn Expander.new() -> Expander { Expander {} }

// Returns true if the next token will come straight from the reader.
pub fn Expander.is_idle(self) -> Bool { @pending.is_empty() }

// Returns the next token that doesn't expand, or none at the end of the file.
pub fn Expander.next(edit self, edit reader: Reader, edit context: Context) -> Token? {
  loop {
    token = try @next_unexpanded(edit reader, edit context)
    if token.kind != :word { return token }

    found = context.macros.get(token.text) else return token
    macro = copy found
    if @depth == 0 {
      @use_offset = token.offset
      @produced = 0
      context.sources.mark_use(reader.location(token.offset), macro.name, macro.at)
    }

    @expand(reader, macro)
  }
}

pub fn Expander.next_unexpanded(edit self, edit reader: Reader, edit context: Context) -> Token? {
  while @pending.pop() is some(pending) {
    match take pending {
      :token(token) => {
        is_spent = token.kind == :word and @active.has(token.text)
        return if is_spent { Token { ..token, kind: :spent_word } } else { token }
      }
      :end_of(name) => {
        _ = @active.swap_remove(name)
        @depth -= 1
      }
    }
  }

  reader.next(edit context)
}

fn Expander.expand(edit self, reader: Reader, macro: Macro) {
  @count(reader, macro.body)
  @active.add(macro.name)
  @put_back(reader, macro.body, :end_of(macro.name))
}

// Everything that a use gives comes through here, and so takes the use's place.
fn Expander.put_back(edit self, reader: Reader, take tokens: List<Token>, take end: Pending) {
  if @depth == max_depth_of_use {
    fail @problem(reader, "this macro's use is nested too deeply")
  }

  @depth += 1
  @pending.push(end)
  while tokens.pop() is some(token) {
    @pending.push(:token(Token { ..token, offset: @use_offset, is_copied: false }))
  }
}

// A long token counts as several, or a use could fill memory with a few that keep doubling.
fn Expander.count(edit self, reader: Reader, tokens: [Token]) {
  @produced += tokens.sum(token => if token.kind == :blank {
    0
  } else {
    1 + token.text.size / 1000
  })

  if @produced > max_tokens_of_use {
    fail @problem(reader, "this macro's use produces over a million tokens")
  }
}

fn Expander.problem(self, reader: Reader, message: Str) -> Problem {
  Problem { at: reader.location(@use_offset), message }
}
