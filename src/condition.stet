// Works out the condition of an #if or an #elif, once its macros have been expanded.
//
// This is C's arithmetic on 64 bits. It's signed unless an operand is unsigned, where a cell's, in
// expression.stet, is always unsigned.
import ./expression { Operator, two_to_63, two_to_64 }
import ./input { Input }
import ./lexer { Token }
import ./source { Location, Problem }

type Number = signed(Int) | unsigned(u64)

// `is_used` is false in a part that `?:`, `&&` or `||` leaves unused.
type Parser { tokens: [Token], directive_at: Location, next: Size = 0, is_used: Bool = true }

// There are no blanks among the tokens, and each `defined` has been replaced by its answer.
pub fn holds(tokens: [Token], directive_at: Location) -> Bool {
  var parser = Parser { tokens, directive_at }
  number = parser.sequence() catch TooDeep(_) {
    fail Problem { at: parser.place(), message: "this is nested too deeply" }
  }

  if parser.next < tokens.size { fail parser.expected("an operator") }
  number.is_true()
}

fn Parser.place(self) -> Location {
  Location { ..@directive_at, offset: @tokens.get(@next)?.offset else @directive_at.offset }
}

fn Parser.expected(self, what: Str) -> Problem {
  found: Text = @tokens.get(@next).map(token => "'{token.text}'") else "the end of the condition"
  Problem { at: @place(), message: "expected {what}, but found {found}" }
}

fn Parser.is_at(self, symbol: Str) -> Bool {
  @tokens.get(@next) is some(token) and token.is_symbol(symbol)
}

fn Parser.eat(edit self, symbol: Str) -> Bool {
  is_there = @is_at(symbol)
  if is_there { @next += 1 }
  is_there
}

fn Parser.demand(edit self, symbol: Str) {
  if not @eat(symbol) { fail @expected("'{symbol}'") }
}

fn Parser.sequence(edit self) -> Number {
  loop {
    number = @conditional()
    if not @eat(",") { return number }
  }
}

fn Parser.conditional(edit self) -> Number {
  max_depth 500

  condition = @binary(1)
  if not @eat("?") { return condition }

  was_used = @is_used
  @is_used = was_used and condition.is_true()
  if_true = @sequence()
  @demand(":")
  @is_used = was_used and not condition.is_true()
  if_false = @conditional()
  @is_used = was_used

  chosen = if condition.is_true() { if_true } else { if_false }
  if if_true is :signed(_) and if_false is :signed(_) { chosen } else { :unsigned(chosen.bits()) }
}

fn Parser.binary(edit self, min_precedence: Int) -> Number {
  var left = @unary()
  loop {
    at = @place()
    operator = Operator.all.first_where(each => @is_at(each.symbol)) else return left
    if operator.precedence < min_precedence { return left }

    @next += 1
    was_used = @is_used
    if operator == (if left.is_true() { Operator.either } else { :both }) { @is_used = false }
    right = @binary(operator.precedence + 1)
    @is_used = was_used
    left = @combine(operator, left, right, at)
  }
}

fn Parser.combine(self, operator: Operator, left: Number, right: Number, at: Location) -> Number {
  if apply(operator, left, right) is some(number) { return number }

  if not @is_used { return left }  // Only whether it's signed matters, and cpp goes by the left.

  is_by_zero = operator is :divide | :remainder and not right.is_true()
  message = if is_by_zero { "division by zero" } else { "this doesn't fit in 64 signed bits" }
  fail Problem { at, message }
}

fn Parser.unary(edit self) -> Number {
  max_depth 500

  at = @place()
  if @eat("+") { return @unary() }
  for (symbol, left, operator) in [
    ("-", 0, Operator.minus),
    ("~", -1, :bit_xor),
    ("!", 0, :equal),
  ] {
    if @eat(symbol) {
      right = @unary()
      return @combine(operator, :signed(left), right, at)
    }
  }

  if @eat("(") {
    number = @sequence()
    @demand(")")
    return number
  }

  token = @tokens.get(@next) else fail @expected("a number")
  number: Number = match token.kind {
    :word | :spent_word => :signed(0)
    :number => literal(token.text, at)
    :quoted if token.text.starts_with("'") => character(token.text, at)
    else => fail @expected("a number")
  }

  @next += 1
  number
}

fn literal(word: Str, at: Location) -> Number {
  // C lets the u come after the l, which a cell doesn't.
  lower = word.lower_ascii()
  value = expression.literal(if lower.ends_with("lu") { word[..word.size - 1] } else { word }, at)
  if lower.has('u') or value >= two_to_63 { :unsigned(u64(value)) } else { :signed(Int(value)) }
}

fn character(text: Str, at: Location) -> Number {
  var input = Input.new(at.file, text)
  bytes = input.quoted("'") catch Problem(problem) { fail Problem { ..problem, at } }
  [byte] = bytes else fail Problem { at, message: "expected one character" }
  :signed(Int(i8.wrap(byte)))
}

fn Number.value(self) -> i128 {
  match self {
    :signed(value) => i128(value)
    :unsigned(value) => i128(value)
  }
}

fn Number.bits(self) -> u64 { u64(@value().floor_mod(two_to_64)) }
fn Number.is_true(self) -> Bool { @value() != 0 }

fn truth(is_so: Bool) -> Number {
  :signed(if is_so { 1 } else { 0 })
}

// Whether the operator works on these as signed numbers.
fn is_signed(operator: Operator, left: Number, right: Number) -> Bool {
  left is :signed(_) and (right is :signed(_) or operator is :shift_left | :shift_right)
}

spec fn exactly(operator: Operator, a: Int, b: Int) -> Int {
  match operator {
    :plus => a + b
    :minus => a - b
    :times => a * b
    else => if b == 0 { 0 } else { a / b }
  }
}

// Returns none for a signed overflow or a division by 0. Unsigned numbers wrap, as they do in C.
fn apply(operator: Operator, left: Number, right: Number) -> Number? {
  // Signed arithmetic never wraps, and is only refused if it has no answer that fits.
  claim if left is :signed(a)
      and right is :signed(b)
      and operator is :plus | :minus | :times | :divide {
    if (operator == :divide and b == 0) or not -two_to_63 <= exactly(operator, a, b) < two_to_63 {
      result is none
    } else {
      result is some(:signed(answer)) and answer == exactly(operator, a, b)
    }
  }

  claim if left is :signed(a) and right is :signed(b) and operator == :less {
    result == Number.signed(if a < b { 1 } else { 0 })
  }

  has_sign = is_signed(operator, left, right)
  (a, b) = if has_sign {
    (left.value(), right.value())
  } else {
    (i128(left.bits()), i128(right.bits()))
  }

  exact: i128 = match operator {
    :either => return truth(a != 0 or b != 0)
    :both => return truth(a != 0 and b != 0)
    :equal => return truth(a == b)
    :unequal => return truth(a != b)
    :at_most => return truth(a <= b)
    :at_least => return truth(a >= b)
    :less => return truth(a < b)
    :greater => return truth(a > b)
    :bit_or => a | b
    :bit_xor => a ^ b
    :bit_and => a & b
    :shift_left => shifted(a, right.value(), has_sign)
    :shift_right => shifted(a, -right.value(), has_sign)
    :plus => a + b
    :minus => a - b
    :times => if has_sign { a * b } else { i128(left.bits() *% right.bits()) }
    :divide => if b == 0 { return none } else { a / b }
    :remainder => if b == 0 { return none } else { a % b }
  }

  if has_sign { :signed(try Int.of(exact)) } else { :unsigned(u64(exact.floor_mod(two_to_64))) }
}

// Shifts left, or right if the count is negative. No bit is left after 64, so more change nothing.
fn shifted(value: i128, count: i128, has_sign: Bool) -> i128 {
  if count < 0 { return value >> Int(min(-count, 64)) }
  if count < 64 { return value << Int(count) }
  if has_sign { value << 64 } else { 0 }
}
