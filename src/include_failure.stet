// Decides which error is shown when an include fails.
//
// A whole layer is expanded before any of it is parsed, so a failure can be found ahead of a
// mistake that comes before it in the source. It's held while the rest is expanded, with no more
// includes. The first of these that applies then decides:
// 1. If the run has a directive or a -D, the failure is the error. Macros may be missing, so
//    nothing that was made of the rest can be trusted.
// 2. If a file couldn't be read, that's shown in place of a later syntax error at or just after a
//    word, which may be a macro that the file would have defined. The usual cause is a missing -I.
// 3. Otherwise the failure waits until its include is applied, so any other mistake comes first.
import ./context { Context }
import ./lexer { Lexer }
import ./source { FileId, Problem }

// `doubtful_from` has each file that was open when one couldn't be read, and how much of its text
// had been expanded by then.
pub type HeldFailure { problem: Problem? = none, doubtful_from: Map<FileId, Size> = Map() }

pub fn HeldFailure.new() -> HeldFailure { HeldFailure {} }

pub fn HeldFailure.is_empty(self) -> Bool { @problem is none }

// Holds what stopped an included file, in place of any failure from within that file.
pub fn HeldFailure.hold(edit self, take problem: Problem) { @problem = problem }

pub fn HeldFailure.hold_unread(edit self, take problem: Problem, open_files: [(FileId, Size)]) {
  @problem = problem
  for (file, size) in open_files { @doubtful_from[file] = size }
}

// A quote or a comment that's never closed is held too, since it may have hidden an #endif.
pub fn HeldFailure.hold_unclosed(edit self, take problem: Problem) {
  if @is_empty() { @problem = problem }
}

// Returns the failure, if there is one, since it may have caused this problem.
pub fn HeldFailure.in_place_of(self, take problem: Problem) -> Problem { @problem else problem }

// This is the first case, once the layer has been expanded.
pub fn HeldFailure.fail_if_macros_are_used(self, context: Context) {
  uses_macros = context.has_directives or not context.macros.is_empty()
  if uses_macros and @problem is some(problem) { fail problem }
}

// This is the second case, for a syntax error at this offset in a file's expanded text.
pub fn HeldFailure.may_explain(self, file: FileId, text: Str, offset: Size) -> Bool {
  @doubtful_from.get(file) is some(start) and offset >= start and is_by_word(text, offset)
}

// Returns true if the token at this offset, or the one before it, is a word.
fn is_by_word(text: Str, offset: Size) -> Bool {
  var lexer = Lexer.new(text), follows_word = false
  while lexer.next(quotes_span_lines: true) is some(token) {
    if token.kind == :blank { continue }
    if token.offset >= offset { return follows_word or token.kind == :word }

    follows_word = token.kind == :word
  }

  follows_word
}
