// Compares expressions with a plain model of C's, on unsigned 64-bit numbers as dtc has them.
import ./expression
import ./helpers { input_of }
import ./source { Problem }

table Operand | value: u64 {
  zero        | 0
  one         | 1
  five        | 5
  last_shift  | 63
  past_shift  | 64
  cell_mask   | 0xffff_ffff
  below_top   | 0x7fff_ffff_ffff_ffff
  top_bit     | 0x8000_0000_0000_0000
  wide_mask   | 0xffff_ffff_0000_0000
  all_bits    | 0xffff_ffff_ffff_ffff
}

type Term =
  | number(Operand)
  | prefix(Prefix, Term)
  | infix(Term, Infix, Term)
  | choice(Term, Term, Term)

table Prefix | symbol: Str {
  negate     | "-"
  invert     | "!"
  complement | "~"
}

table Infix | symbol: Str {
  either    | "||"
  both      | "&&"
  bit_or    | "|"
  bit_xor   | "^"
  bit_and   | "&"
  less      | "<"
  left      | "<<"
  right     | ">>"
  plus      | "+"
  minus     | "-"
  times     | "*"
  divide    | "/"
  remainder | "%"
}

fn Term.text(self) -> Text {
  match self {
    :number(operand) => "{operand.value}"
    :prefix(prefix, term) => "({prefix.symbol}{term.text()})"
    :infix(left, infix, right) => "({left.text()} {infix.symbol} {right.text()})"
    :choice(condition, yes, no) => "({condition.text()} ? {yes.text()} : {no.text()})"
  }
}

// `wraps` says whether any step that C would take went outside the unsigned numbers.
data Run { wraps: Bool = false, divides_by_zero: Bool = false }

fn bit(holds: Bool) -> u64 {
  if holds { 1 } else { 0 }
}

fn Run.value(edit self, term: Term, is_used: Bool) -> u64 {
  (value, wraps) = match term {
    :number(operand) => (operand.value, false)
    :prefix(prefix, inner) => {
      a = @value(inner, is_used)
      match prefix {
        :negate => (u64(0) -% a, a != 0)
        :invert => (bit(a == 0), false)
        :complement => (~a, false)
      }
    }
    :infix(left, infix, right) => {
      a = @value(left, is_used)
      is_settled = (infix == :either and a != 0) or (infix == :both and a == 0)
      b = @value(right, is_used and not is_settled)
      if infix is :divide | :remainder and b == 0 { @divides_by_zero = true }
      step(a, infix, b)
    }
    :choice(condition, yes, no) => {
      holds = @value(condition, is_used) != 0
      a = @value(yes, is_used and holds)
      b = @value(no, is_used and not holds)
      (if holds { a } else { b }, false)
    }
  }

  if wraps and is_used { @wraps = true }
  value
}

// Returns the 64 bits, and whether they wrapped.
fn step(a: u64, infix: Infix, b: u64) -> (u64, Bool) {
  match infix {
    :either => (bit(a != 0 or b != 0), false)
    :both => (bit(a != 0 and b != 0), false)
    :bit_or => (a | b, false)
    :bit_xor => (a ^ b, false)
    :bit_and => (a & b, false)
    :less => (bit(a < b), false)
    :left => if b < 64 { (a <<% b, ((a <<% b) >> b) != a) } else { (0, a != 0) }
    :right => (if b < 64 { a >> b } else { 0 }, false)
    :plus => (a +% b, a.checked_add(b) is none)
    :minus => (a -% b, a < b)
    :times => (a *% b, a.checked_mul(b) is none)
    :divide => (if b == 0 { 0 } else { a / b }, false)
    :remainder => (if b == 0 { 0 } else { a % b }, false)
  }
}

// An expression that wraps may be negative, and so may be accepted. It still has dtc's bits.
fn expect_as_model(term: Term) {
  var run = Run {}, input = input_of(term.text())
  expected = run.value(term, true)
  found = expression.parse_integer(edit input) catch Problem(_) {
    expect run.wraps or run.divides_by_zero
    return
  }

  expect expression.unsigned(found) == expected

  // One that's small is known to be so, or it would be refused for its cell.
  if expected < 0x8000_0000_0000_0000 { expect found == expected }
}

test "any expression has dtc's answer, and is only refused if it wraps or divides by 0" (
  term: Term,
) {
  expect_as_model(term)
}

test "so does any step, whether or not its answer is used" {
  for infix in Infix.all {
    for a in Operand.all {
      for b in Operand.all {
        inner = Term.infix(:number(a), infix, :number(b))
        for guard in [Term.number(:zero), :number(:five)] {
          expect_as_model(:choice(guard, inner, :number(:one)))
          expect_as_model(:choice(guard, :number(:one), inner))
          expect_as_model(:infix(guard, :both, inner))
          expect_as_model(:infix(guard, :either, inner))
        }
      }
    }
  }
}

test "so does any step on masks" {
  plain = Operand.all.map(operand => Term.number(operand))
  masks = plain + plain.map(term => Term.prefix(:complement, term))
  for infix in Infix.all {
    for a in masks {
      for b in masks { expect_as_model(:infix(a, infix, b)) }
    }
  }
}
