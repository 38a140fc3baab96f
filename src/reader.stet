// Reads the tokens that are written in one file.
import ./lexer { Lexer, Token }
import ./source { FileId, Location }

pub type Reader { file: FileId, lexer: Lexer }

pub fn Reader.new(file: FileId, text: Str) -> Reader { Reader { file, lexer: Lexer.new(text) } }

pub fn Reader.location(self, offset: Size) -> Location { Location { file: @file, offset } }

// Returns none at the end of the file.
pub fn Reader.next(edit self) -> Token? { @lexer.next(quotes_span_lines: true) }

// Reads as far as the next token that needs more than copying, and returns all of that with its
// offset. It's much quicker than taking those tokens one by one.
pub fn Reader.plain_text(edit self) -> (Str, Size) {
  start = @lexer.scanner.offset()
  loop {
    var ahead = copy @lexer
    is_plain = match ahead.skip(quotes_span_lines: true) {
      some(:blank | :word | :number | :quoted | :symbol) => true
      some(:include | :unclosed_quote | :unclosed_comment) | none => false
    }

    if not is_plain { return (@lexer.scanner.text_since(start), start) }
    @lexer = ahead
  }
}
