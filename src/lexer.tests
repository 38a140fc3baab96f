fn tokens_of(text: Str, quotes_span_lines: Bool = true) -> List<Token> {
  var lexer = Lexer.new(text), tokens = List<Token>()
  while lexer.next(quotes_span_lines) is some(token) { tokens.push(token) }
  tokens
}

// Returns the tokens that aren't blank, with a space between them.
fn cut(text: Str) -> Text {
  tokens_of(text).filter(token => token.kind != :blank).map(token => token.text).join(" ")
}

test "a name is cut into words, numbers and symbols" {
  expect cut("a_1: gpio@0x1e-B,é") == "a_1 : gpio @ 0x1e - B , é"
  expect tokens_of("a1-1a").map(token => token.kind) == [:word, :symbol, :number]
  expect cut("a<<=b##c&&...") == "a << = b ## c && ..."
}

test "a string, a character or a comment is one token" {
  expect cut(`"a \" /* b" '"' '\\' /* " */ c // '`) == `"a \" /* b" '"' '\\' c`
  expect tokens_of("/*/ a").map(token => token.kind) == [:unclosed_comment]
  expect tokens_of(each(`"a`, `"a\"`, `"\`)).map(token => token.kind) == [:unclosed_quote]
}

test "a quote may be made to end with its line" {
  expect tokens_of("'a\nb'").map(token => token.kind) == [:quoted]
  expect tokens_of(each("'a\nb", "'a\\\nb"), quotes_span_lines: false).map(token => token.kind)
    == [:unclosed_quote, :blank, :word]
}

test "a path has no comments or quotes" {
  expect cut(`&{//a/*b"} // c`) == `& { // a /* b " }`
  expect cut(`& /* c */ { /*a /* c */ }`) == `& { /* a }`
  expect cut(`#include <<//a'> // c`) == `#include < < // a ' >`
  expect cut(`a { // c`) == `a {` and cut(`= <//c`) == `= <`
}

test "a keyword's last slash doesn't begin a comment" {
  expect cut("/delete-node/*a; /bits//* c */8") == "/ delete - node / * a ; / bits / 8"
}

test "an include is a whole name" {
  expect cut("/include/*a #include #include-cells") == "/include/ * a #include # include - cells"
  expect cut("a,#include") == "a , # include"
}

test "only blanks and comments come before the start of a line" {
  (text, is_at_start) =
    each(("", true), ("a", false), ("a\n\t/* \n */", true), ("a /* \n */", false), ("a //\n", true))
  var lexer = Lexer.new(text)
  while lexer.skip(true) is not none {}
  expect lexer.is_at_line_start == is_at_start
}

test "words, numbers, operators and comments can be made by joining, but names aren't counted" {
  expect [("a", "b"), ("1", "2"), ("<", "<"), ("&", "&"), ("/", "/"), ("/", "*")].all(
    ((before, after)) => would_join(before, after)
  )
  expect not [("a", "-"), ("@", "1"), ("1", "."), ("#", "#"), ("", "a"), ("a", "")].any(
    ((before, after)) => would_join(before, after)
  )
}

test "any text is cut into tokens with nothing left out" (text: Text, quotes_span_lines: Bool) {
  tokens = tokens_of(text, quotes_span_lines)
  expect tokens.map(token => token.text).join("") == text
  expect tokens.all(token => text[token.offset..].starts_with(token.text))
}

const pieces: List<Text> = [
  "a",
  " ",
  "\n",
  "#",
  "#include",
  "/include/",
  "/bits/",
  "&",
  "\{",
  "}",
  "<",
  ">",
  "/",
  "*",
  `"`,
  "'",
]

// Returns each token that the preprocessor must see, and whether it's first on its line.
fn notable_in(text: Str, is_quick: Bool) -> List<(Token, Bool)> {
  var lexer = Lexer.new(text), found = List<(Token, Bool)>()
  loop {
    if is_quick { lexer.skip_ordinary() }
    is_first = lexer.is_at_line_start
    token = lexer.next(quotes_span_lines: true) else return found
    if token.text[0] is '#' | '/' | '"' | '\'' { found.push((token, is_first)) }
  }
}

test "passing ordinary tokens quickly changes nothing about the others" (choices: List<u8>) {
  text = choices.map(choice => pieces[Int(choice) % pieces.size]).join("")
  expect notable_in(text, true) == notable_in(text, false)
}
