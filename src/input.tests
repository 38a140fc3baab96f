import ./helpers { input_of, place }
import ./traced { Traced }

fn string(text: Str) -> List<u8> {
  var input = input_of(text)
  input.quoted("\"")
}

test "blanks and comments are skipped between tokens" {
  var input = input_of(" // one\n a /* two\n * / */ ; // three")
  expect input.word(word_chars) == "a"
  expect input.eat(";")
  expect input.peek() is none
}

test "strings have C's escapes" {
  expect string(`"a\n\t\"\\\x41\x7z\101\0"`) == "a\n\t\"\\A\u{7}zA\0".bytes
  expect string(`"\a\b\v\f\r\'"`) == [7, 8, 11, 12, 13, '\'']
  expect string(`"\xff0é /* kept */"`) == concat([[0xff], "0é /* kept */"])
  expect string(each(`"\q"`, `"\x"`, `"\400"`, `"\`)) fails Problem {
    message: "this escape isn't valid",
    ..,
  }
}

test "what's left open is an error" {
  expect string(`"abc`) fails Problem { message: "this quote is never closed", .. }
  expect string(`/*/ "abc"`) fails Problem { message: "this comment is never closed", .. }
  expect string("") fails Problem { message: `expected '"', but found the end of the file`, .. }
}

test "places are those in the file that the text came from" {
  var text = Traced.new()
  text.add("a b ", 10, is_copied: true)
  text.add("c d ", 20, is_copied: false)
  text.add(`"e\q"`, 30, is_copied: true)
  var input = Input.new(place(0).file, text.text, text.pieces)
  for offset in [10, 12, 20, 20] {
    expect input.next_token() == place(offset)
    _ = input.word(word_chars)
  }

  expect input.quoted("\"") fails Problem(problem) and problem.at == place(32)
}
