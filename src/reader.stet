// Reads the tokens that are written in one file, obeys the directives between them, and leaves
// out the lines that those skip.
import ./condition
import ./conditionals { Conditionals }
import ./context { Context }
import ./cpp_branch { Lookout }
import ./directive { Directive }
import ./expansion { Expander }
import ./files { Identity }
import ./lexer { Lexer, Token }
import ./macro
import ./source { FileId, Location, Problem }

pub type Reader {
  file: FileId,
  identity: Identity,
  lexer: Lexer,
  queued: Deque<Token> = Deque(),  // from a directive's line, ahead of the lexer's
  conditionals: Conditionals = Conditionals.new(),
}

pub fn Reader.new(file: FileId, identity: Identity, text: Str) -> Reader {
  Reader { file, identity, lexer: Lexer.new(text) }
}

pub fn Reader.location(self, offset: Size) -> Location { Location { file: @file, offset } }

// Returns none at the end of the file.
pub fn Reader.next(edit self, edit context: Context) -> Token? {
  var lookout = Lookout.new()
  loop {
    if @queued.pop_front() is some(token) { return token }

    if @lexer.is_at_line_start and directive.read(@file, edit @lexer.scanner) is some(found) {
      context.has_directives = true
      @lexer.start_afresh()
      @obey(edit context, found)
      lookout = Lookout.new()
      continue
    }

    // Skipped lines may be prose, in which a stray quote mustn't hide the lines after it.
    is_skipping = @conditionals.is_skipping()
    if is_skipping and @lexer.is_at_line_start { lookout.look(@file, @lexer.scanner) }
    token = @lexer.next(quotes_span_lines: not is_skipping) else break
    if not is_skipping { return token }
    lookout.check(@lexer.scanner.offset())
    if token.kind == :unclosed_comment { fail token.unclosed(@file) }
  }

  @conditionals.end_file()
  none
}

// Returns the next token that isn't blank, without reading it. It doesn't look past a directive.
pub fn Reader.peek(self) -> Token? {
  for token in @queued {
    if token.kind != :blank { return token }
  }

  var ahead = copy @lexer
  loop {
    token = try ahead.next(quotes_span_lines: true)
    if token.kind != :blank { return token }
  }
}

// Reads as far as the next token that needs more than copying, and returns all of that with its
// offset. It's much quicker than taking those tokens one by one.
pub fn Reader.plain_text(edit self, context: Context) -> (Str, Size) {
  start = @lexer.scanner.offset()
  while @queued.is_empty() {
    if context.macros.is_empty() { @lexer.skip_ordinary() }
    if @lexer.is_at_line_start and directive.may_begin(@lexer.scanner) { break }

    var ahead = copy @lexer
    is_plain = match ahead.skip(quotes_span_lines: true) {
      some(:word) => not context.macros.has(ahead.scanner.text_since(@lexer.scanner.offset()))
      some(:blank | :spent_word | :number | :quoted | :symbol) => true
      some(:include | :unclosed_quote | :unclosed_comment) | none => false
    }

    if not is_plain { break }
    @lexer = ahead
  }

  (@lexer.scanner.text_since(start), start)
}

fn Reader.obey(edit self, edit context: Context, found: Directive) {
  Directive { word, at, tokens } = found
  match word.action {
    :begin => {
      @conditionals.begin(at)
      @try_branch(edit context, found)
    }
    :next_branch => {
      @conditionals.next_branch(found)
      @try_branch(edit context, found)
    }
    :end => {
      @conditionals.end(found)
      if not @conditionals.is_skipping() { @ignore_rest(edit context, found, 0) }
    }
    _ if @conditionals.is_skipping() => {}
    :define => context.define(macro.parse(tokens, at))
    :undefine => context.undefine(@only_name(edit context, found))
    :error => fail Problem { at, message: "#error {lexer.spelling(tokens)}".trim_end() }
    :pragma => {
      if not (tokens.first() is some(first) and first.text == "once") {
        fail Problem { at, message: "no #pragma is supported but #pragma once" }
      }

      @ignore_rest(edit context, found, 1)
      context.mark_once(@identity)
    }
    :include => {
      @queued = Deque.of([Token { kind: :include, text: "#include ", offset: at.offset }] + tokens)
    }
  }
}

fn Reader.try_branch(edit self, edit context: Context, found: Directive) {
  if not @conditionals.is_waiting() { return }

  holds = match found.word {
    :if_defined | :else_if_defined | :if_undefined | :else_if_undefined => {
      name = @only_name(edit context, found)
      context.macros.has(name) == (found.word is :if_defined | :else_if_defined)
    }
    :otherwise => {
      @ignore_rest(edit context, found, 0)
      true
    }
    else => condition.holds(@expand_condition(edit context, found), found.at)
  }

  if holds { @conditionals.take_branch() }
}

// Returns the tokens that aren't blank, with each `defined` replaced by its answer.
fn Reader.expand_condition(self, edit context: Context, found: Directive) -> List<Token> {
  var line = Reader.new(@file, @identity, ""), expander = Expander.new(), tokens = List<Token>()
  line.queued = Deque.of(found.tokens)
  while expander.next(edit line, edit context) is some(token) {
    if token.text == "defined" {
      name = line.operand_of_defined(edit expander, edit context) else fail Problem {
        at: @location(token.offset),
        message: "expected NAME or (NAME) after 'defined'",
      }

      tokens.push(Token {
        ..token,
        kind: :number,
        text: if context.macros.has(name) { "1" } else { "0" },
      })
    } else if token.kind != :blank {
      tokens.push(token)
    }
  }

  tokens
}

fn Reader.operand_of_defined(edit self, edit expander: Expander, edit context: Context) -> Text? {
  var tokens = List<Token>()
  while tokens.is_empty() or (tokens[0].is_symbol("(") and tokens.size < 3) {
    token = try expander.next_unexpanded(edit self, edit context)
    if token.kind != :blank { tokens.push(token) }
  }

  if tokens.size == 3 and not tokens[2].is_symbol(")") { return none }
  name = tokens[tokens.size / 2]
  if name.kind is :word | :spent_word { name.text } else { none }
}

fn Reader.only_name(self, edit context: Context, found: Directive) -> Text {
  name = macro.name_in(found.tokens, found.at)
  @ignore_rest(edit context, found, 1)
  name
}

// Warns of any tokens after the first `used`.
fn Reader.ignore_rest(self, edit context: Context, found: Directive, used: Size) {
  if found.tokens[used..].first_where(token => token.kind != :blank) is some(extra) {
    message = "the rest of this {found.word.text} is ignored"
    context.warnings.push(Problem { at: @location(extra.offset), message })
  }
}
