import ./helpers { input_of }

fn value_of(text: Str) -> i128 {
  var input = input_of(text)
  parse_integer(edit input)
}

test "literals are decimal, hex, octal or characters" {
  expect value_of(each("42", "0x2a", "0X2AULL", "052", "42U", "42L", "'*'", `'\x2a'`)) == 42
  expect value_of("0") == 0
  expect value_of("0xffffffffffffffff") == two_to_64 - 1
}

test "a bad literal is an error" {
  expect value_of(
    each("08", "0x", "12ab", "0xg", "''", "'ab'", "GPIO_LOW", "-1", "(1", "(1 +)")
  ) fails Problem { .. }
}

test "operators have C's precedence, and group to the left" {
  expect value_of("(1 + 2 * 3)") == 7
  expect value_of("(10 - 3 - 2)") == 5
  expect value_of("(100 / 10 / 5 % 3)") == 2
  expect value_of("(1 << 2 + 1)") == 8
  expect value_of("(1 < 1 << 1)") == 1
  expect value_of("(2 == 2 >= 1)") == 0
  expect value_of("(1 & 2 != 0)") == 1
  expect value_of("(1 | 6 ^ 3 & 5)") == 7
  expect value_of("(1 || 0 && 0)") == 1
  expect value_of("(2 <= 2 && 3 > 2 && !0)") == 1
  expect value_of("(0 ? 1 : 0 ? 2 : 3 /* c */)") == 3
  expect value_of("(2 ? 4 : 5)") == 4
  expect value_of("(-1 + 2)") == 1
  expect value_of("(~0 << 4)") == -16
  expect value_of("(-~0xffffffffffffffff)") == 0
}

test "each comparison is right below, at and above its boundary" {
  (symbol, answers) = each(
    ("<", [1, 0, 0]),
    ("<=", [1, 1, 0]),
    ("==", [0, 1, 0]),
    ("!=", [1, 0, 1]),
    (">=", [0, 1, 1]),
    (">", [0, 0, 1]),
  )
  for left, answer in answers { expect value_of("({left} {symbol} 1)") == answer }
}

test "the operators on bits and on truth differ" {
  expect value_of("(12 | 10)") == 14 and value_of("(12 ^ 10)") == 6 and value_of("(12 & 10)") == 8
  expect value_of("(2 && 1)") == 1 and value_of("(2 && 0)") == 0 and value_of("(0 && 2)") == 0
  expect value_of("(0 || 2)") == 1 and value_of("(0 || 0)") == 0 and value_of("(!2)") == 0
}

test "division, right shifts and comparisons are unsigned" {
  expect value_of("(~0 >> 40)") == 0xff_ffff
  expect value_of("(-1 < 0)") == 0
  expect value_of("(-2 / 2)") == 0x7fff_ffff_ffff_ffff
  expect value_of("(5 >> 64)") == 0
}

test "nothing wraps" {
  expect value_of(
    each(
      "0x10000000000000000",
      "(0xffffffffffffffff + 1)",
      "(1 << 64)",
      "(2 << 63)",
      "(0xffffffffffffffff * 0xffffffffffffffff)",
      "(-0xffffffffffffffff)",
    )
  ) fails Problem { message: "this doesn't fit in 64 bits", .. }
}

test "an overflow doesn't matter in a part that isn't used" {
  // This is how a macro for a mask of n bits usually comes out of the preprocessor.
  expect value_of("(((64) == 64) ? ~0ULL : ((1ULL << (64)) - 1))") == -1
  expect value_of("(0 ? 1 << 64 : 7)") == 7
  expect value_of("(0 && 1 << 64)") == 0
  expect value_of("(2 || 1 << 64)") == 1
}

test "an overflow that's used is an error at its operator" {
  (before, after) = each(
    ("(", " ? 1 : 1)"),
    ("(1 ? ", " : 1)"),
    ("(0 ? 1 : ", ")"),
    ("(1 && ", ")"),
    ("(0 || ", ")"),
    ("(", " || 1)"),
    ("(0 * ", ")"),
    ("(!", ")"),
  )
  expect value_of("{before}(1 << 64){after}") fails Problem(problem)
    and problem.at.offset == before.size + 3
}

test "division by zero is an error, as it is for dtc, even in a part that isn't used" {
  expect value_of(each("(1 / 0)", "(1 % 0)", "(0 ? 1 / 0 : 1)")) fails Problem {
    message: "division by zero",
    ..,
  }
}

test "an expression that's too deep doesn't overflow the stack" {
  expect value_of("(" + each("(", "-", "1?").repeat(100_000)) fails TooDeep {}
}

test "any operator takes any operands" (operator: Operator, left: Integer, right: Integer) {
  if unsigned(right) != 0 { _ = apply(operator, left, right) }
}
