import ./helpers { place }

fn directive_in(text: Str) -> Directive? {
  var scanner = scan.new(text)
  read(place(0).file, edit scanner)
}

// Returns the directive as it would be written on one line.
fn reread(text: Str) -> Text {
  found = directive_in(text) else return "none"
  "{found.word.text} {lexer.spelling(found.tokens)}"
}

test "each word begins a directive, with or without blanks after the '#'" {
  word = each(Word.all)
  expect reread("#{each(" ", "\t/* c */", "\\\n")}{word.text[1..]} a\nb") == "{word.text} a"
  if word != :include { expect reread("{word.text}(a)") == "{word.text} (a)" }
}

test "other names aren't directives" {
  text = each("#address-cells", "#error-cells", "#if,x", "#iffy", "##if", "#", "# ;", "#\nif", "a")
  expect directive_in(text) is none
}

test "a backslash at a line's end continues a directive, even within a token" {
  join = each("\\\n", "\\\r\n", "\\ \t\n", "\\\u{b}\u{c}\0\n", "\\\n\\\n")
  expect reread("#def{join}ine A{join}B \"a{join}b\" {join} c // d{join}e\nf")
    == `#define AB "ab" c`
  expect reread("#include {join}<a>") == "#include <a>"
  expect reread("#undef A\\") == "#undef A"
}

test "a directive goes on after a comment of several lines" {
  expect reread("#define A 1/* a\n#endif\n*/2 /*\n*/\n3") == "#define A 1 2"
  expect reread("#define A /* a\n") fails Problem(problem) and problem.at == place(10)
}

test "a quote ends with the directive, and an include's name has no comments" {
  expect reread("#error it's /* so\n*/ '") == "#error it's /* so"
  expect reread("# include <a//b> // c") == "#include <a//b>"
}

test "tokens keep their places, whatever continued lines come before them" {
  text = "#if a \\\r\n b /*\n*/ c\\\n+\\\nd"
  found = directive_in(text) else panic("it's a directive")
  expect found.tokens.filter(token => token.kind != :blank).map(token => token.offset)
    == ["a", "b", "c", "+", "d"].filter_map(each => text.find_bytes(each))
}
