// Reads integers: literals, and C's expressions in parentheses.
//
// The usual compiler, dtc, works these out in unsigned 64 bits, and wraps. Here an answer has the
// same 64 bits as there, or else it's an error because it didn't fit.
import ./input { Input, word_chars }
import ./source { Location, Problem }

pub const two_to_63: i128 = 0x8000_0000_0000_0000
pub const two_to_64: i128 = 0x1_0000_0000_0000_0000

// A signed or an unsigned 64-bit number. The sign is kept so that -1, which fits in any cell,
// differs from 0xffffffffffffffff.
pub type Integer = i128 where -two_to_63 <= it < two_to_64

// An overflow is only an error if it's used, which `?:`, `&&` and `||` may decide later.
type Answer = number(Integer) | overflow(Location)

// An operator comes before any other whose symbol begins its own.
pub table Operator | symbol: Str | precedence: Int {
  either           | "||"        | 1
  both             | "&&"        | 2
  bit_or           | "|"         | 3
  bit_xor          | "^"         | 4
  bit_and          | "&"         | 5
  equal            | "=="        | 6
  unequal          | "!="        | 6
  shift_left       | "<<"        | 8
  shift_right      | ">>"        | 8
  at_most          | "<="        | 7
  at_least         | ">="        | 7
  less             | "<"         | 7
  greater          | ">"         | 7
  plus             | "+"         | 9
  minus            | "-"         | 9
  times            | "*"         | 10
  divide           | "/"         | 10
  remainder        | "%"         | 10
}

// Returns the value's 64 bits, in two's complement.
pub fn unsigned(value: Integer) -> u64 {
  // Nothing wraps: read as unsigned or as signed, the bits give the value back.
  claim result == value or (result >= two_to_63 and result - two_to_64 == value)

  u64(value.floor_mod(two_to_64))
}

// Reads a number, a character, or an expression in parentheses.
pub fn parse_integer(edit input: Input) -> Integer {
  match parse_primary(edit input) {
    :number(value) => value
    :overflow(at) => fail too_large(at)
  }
}

fn parse_primary(edit input: Input) -> Answer {
  at = input.next_token()
  match input.peek() {
    some('0'..='9') => :number(literal(input.word(word_chars), at))
    some('\'') => {
      [byte] = input.quoted("'") else fail Problem { at, message: "expected one character" }
      :number(i128(byte))
    }
    some('(') => {
      input.demand("(")
      value = parse_conditional(edit input)
      input.demand(")")
      value
    }
    some('a'..='z' | 'A'..='Z' | '_') => {
      name = input.word(word_chars)
      fail Problem { at, message: "expected a number, but found '{name}' (no macro replaced it)" }
    }
    else => fail input.expected("a number")
  }
}

pub fn literal(word: Str, at: Location) -> Integer {
  lower = word.lower_ascii()
  number = lower.trim_suffix("l").trim_suffix("l").trim_suffix("u")
  (digits, radix) = if number.strip_prefix("0x") is some(hex) {
    (hex, 16)
  } else {
    (number, if number.starts_with("0") { 8 } else { 10 })
  }

  invalid = Problem { at, message: "'{word}' isn't a valid number" }
  if digits.is_empty() { fail invalid }

  var value: Integer = 0
  for char in digits.bytes {
    digit = char.to_digit(radix) else fail invalid
    value = Integer.of(value * radix + digit) else fail too_large(at)
  }

  value
}

fn too_large(at: Location) -> Problem { Problem { at, message: "this doesn't fit in 64 bits" } }

fn parse_conditional(edit input: Input) -> Answer {
  max_depth 500

  condition = parse_binary(edit input, 1)
  if not input.eat("?") { return condition }

  if_true = parse_conditional(edit input)
  input.demand(":")
  if_false = parse_conditional(edit input)
  :number(value) = condition else return condition
  if unsigned(value) != 0 { if_true } else { if_false }
}

fn parse_binary(edit input: Input, min_precedence: Int) -> Answer {
  var left = parse_unary(edit input)
  loop {
    at = input.next_token()
    operator = Operator.all.first_where(each => input.is_at(each.symbol)) else return left
    if operator.precedence < min_precedence { return left }

    input.demand(operator.symbol)
    right = parse_binary(edit input, operator.precedence + 1)
    if operator is :divide | :remainder and right is :number(divisor) and unsigned(divisor) == 0 {
      fail Problem { at, message: "division by zero" }
    }

    left = combine(operator, left, right, at)
  }
}

fn combine(operator: Operator, left: Answer, right: Answer, at: Location) -> Answer {
  :number(a) = left else return left
  if operator == :either and unsigned(a) != 0 { return :number(1) }
  if operator == :both and unsigned(a) == 0 { return :number(0) }

  :number(b) = right else return right
  :number(apply(operator, a, b) else return :overflow(at))
}

fn parse_unary(edit input: Input) -> Answer {
  max_depth 500

  at = input.next_token()
  if input.eat("-") {
    return combine(:minus, :number(0), parse_unary(edit input), at)
  }

  if input.eat("~") {
    return combine(:bit_xor, :number(-1), parse_unary(edit input), at)
  }

  if input.eat("!") {
    return combine(:equal, :number(0), parse_unary(edit input), at)
  }

  parse_primary(edit input)
}

fn truth(holds: Bool) -> Integer {
  if holds { 1 } else { 0 }
}

// Returns none if the answer doesn't fit. A negative number may stand for a mask, as ~0 does, so
// where its sign would make the answer too large, its unsigned bits are used.
fn apply(operator: Operator, left: Integer, right: Integer) -> Integer? {
  (a, b) = (unsigned(left), unsigned(right))
  exact: i128 = match operator {
    :either => truth(a != 0 or b != 0)
    :both => truth(a != 0 and b != 0)
    :bit_or => left | right
    :bit_xor => Integer.of(left ^ right) else i128(a ^ b)
    :bit_and => left & right
    :equal => truth(a == b)
    :unequal => truth(a != b)
    :shift_left => if b < 64 { left << Int(b) } else if left == 0 { 0 } else { return none }
    :shift_right => if b < 64 { i128(a >> Int(b)) } else { 0 }
    :at_most => truth(a <= b)
    :at_least => truth(a >= b)
    :less => truth(a < b)
    :greater => truth(a > b)
    :plus => left + right
    :minus => Integer.of(left - right) else i128(try a.checked_sub(b))
    :times => try left.checked_mul(right)
    :divide => i128(a / b)
    :remainder => i128(a % b)
  }

  Integer.of(exact)
}
