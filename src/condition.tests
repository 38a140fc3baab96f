import ./helpers { place }

fn is_true(text: Str) -> Bool {
  holds(lexer.tokens_in(text).filter(token => token.kind != :blank), place(99))
}

fn offset_and_message(text: Str) -> Text {
  _ = is_true(text) catch Problem(problem) { return "{problem.at.offset}: {problem.message}" }
  "no error"
}

const most = "0x7fffffffffffffff"
const least = "(-0x7fffffffffffffff - 1)"

test "a condition holds if it isn't 0, and an unknown name is 0" {
  expect is_true(each("1", "-1", "0x100000000", "!UNKNOWN", "0, 1", "'a' == 97", "010 == +8"))
  expect not is_true(each("0", "UNKNOWN", "true", "1, 0", "'\\0'"))
}

test "operators have C's precedence" {
  expect is_true(
    each(
      "1 + 2 * 3 == 7",
      "10 - 3 - 2 == 5",
      "1 << 2 + 1 == 8",
      "(1 | 6 ^ 3 & 5) == 7",
      "1 || 0 && 0",
      "(0 ? 1 : 0 ? 2 : 3) == 3",
      "2 <= 2 && 2 >= 2 && 3 > 2 && 2 != 3",
      "!(2 < 2 || 2 > 2)",
    )
  )
}

test "numbers are signed unless one is unsigned" {
  expect is_true(
    each(
      "-1 < 0",
      "-1L < 0",
      "~0 == -1",
      "-7 / 2 == -3",
      "-7 % 2 == -1",
      "-8 >> 1u < 0",
      "'\\xff' < 0",
      "-1 > 0u",
      "-1 > 0LU",
      "-1 > 0ull",
      "-1 > 0x8000000000000000",
      "-1 < {most}",
      "~0u >> 63 == 1",
      "(1 ? -1 : 0u) > 0",
      "(0u < 1) - 2 < 0",
      "!0u - 2 < 0",
      "(1 ? -1 : 1u / 0) > 0",
      "(1 ? -1 : 1 / 0u) < 0",
    )
  )
}

test "unsigned numbers wrap" {
  expect is_true(
    each("~0u + 1 == 0", "0u - 1 == ~0", "~0u * ~0u == 1", "1u << 64 == 0", "-1u == ~0")
  )
}

test "a shift may be by any count" {
  expect is_true(
    each("4 << -1 == 2", "4 >> -1 == 8", "-1 >> 99 == -1", "0 << ~0u == 0", "-1 << 63 == {least}")
  )
}

test "a signed overflow or a division by 0 is an error at its operator, if it's used" {
  (left, rest, message) = each(
    ("{most} ", "+ 1", "this doesn't fit in 64 signed bits"),
    ("{least} ", "- 1", "this doesn't fit in 64 signed bits"),
    ("{least} ", "/ -1", "this doesn't fit in 64 signed bits"),
    ("{most} ", "* 2", "this doesn't fit in 64 signed bits"),
    ("", "-{least}", "this doesn't fit in 64 signed bits"),
    ("1 ", "<< 63", "this doesn't fit in 64 signed bits"),
    ("-1 ", "<< 64", "this doesn't fit in 64 signed bits"),
    ("1 ", "/ 0", "division by zero"),
    ("1u ", "% 0", "division by zero"),
  )
  bad = "({left}{rest})"
  for before in ["", "1 && ", "0 || ", "0 ? 1 : ", "0 * ", "(0 && 1) + ", "(1 ? 1 : 1) + "] {
    expect offset_and_message(before + bad) == "{before.size + 1 + left.size}: {message}"
  }

  expect is_true("1 || {bad}") and is_true("!(0 && (1 && {bad}))")
  expect is_true("1 ? 1 : {bad}") and is_true("0 ? (1 ? {bad} : 0) : 1")
}

test "a malformed condition is an error, even in a part that isn't used" {
  expect offset_and_message("") == "99: expected a number, but found the end of the condition"
  expect offset_and_message("1 || (") == "99: expected a number, but found the end of the condition"
  expect offset_and_message("(1") == "99: expected ')', but found the end of the condition"
  expect offset_and_message("1 ? 2 3") == "6: expected ':', but found '3'"
  expect offset_and_message("F(1)") == "1: expected an operator, but found '('"
  expect offset_and_message("1 = 1") == "2: expected an operator, but found '='"
  expect offset_and_message(`"a"`) == `0: expected a number, but found '"a"'`
  expect offset_and_message("1 || 08") == "5: '08' isn't a valid number"
  expect offset_and_message("0x10000000000000000") == "0: this doesn't fit in 64 bits"
  expect offset_and_message(" 'ab'") == "1: expected one character"
  expect offset_and_message(` '\q'`) == "1: this escape isn't valid"
}

test "a condition that's too deep doesn't overflow the stack" {
  expect offset_and_message(each("(", "-", "1?").repeat(10_000))
    .ends_with("this is nested too deeply")
}

test "any operator takes any operands" (operator: Operator, left: Number, right: Number) {
  _ = apply(operator, left, right)
}
