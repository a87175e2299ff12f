// Writes out drawn sums in the ways that people do, and works out what they mean without the
// parser.
import big { Integer }
import subspaces { Equation, Expression, Field, Rational, Term }
import ./helpers { xyz }

type Digit = Int where 0 <= it < 10
type Digits = List<Digit> where it.size <= 40

type Sign = unsigned | plus | minus
type Axis = x | y | z

data Number { sign: Sign, first: Digit, whole: Digits, fraction: Digits, is_divisor: Bool }
type Numbers = List<Number> where it.size <= 2

// The numbers stand on either side of the variable, or of a 1 if there isn't one.
data Product { is_subtracted: Bool, before: Numbers, sign: Sign, axis: Axis?, after: Numbers }
type Sum = List<Product> where 1 <= it.size <= 8

// Some text, and what it means.
data Written { text: Text, meaning: Expression }

fn Sign.write(self) -> (Text, Rational) {
  match self {
    :unsigned => ("", Rational(1))
    :plus => ("+", Rational(1))
    :minus => ("-", Rational(-1))
  }
}

fn spell(digits: [Digit]) -> Text { digits.map(digit => "{digit}").join("") }

fn Number.write(self) -> (Text, Rational) {
  var top = Integer.from_int(@first)
  for digit in @whole + @fraction { top = top.mul_int(10).add(Integer.from_int(digit)) }
  size = Rational.of(top, Integer.from_int(10).pow(@fraction.size)) else never
  (sign, unit) = @sign.write()
  point = if @fraction.is_empty() { "" } else { "." }
  ("{sign}{@first}{spell(@whole)}{point}{spell(@fraction)}", unit.mul(size))
}

// The first factor can't be a divisor, and nor can 0.
fn append(edit text: Text, edit value: Rational, number: Number, gap: Str) {
  (digits, factor) = number.write()
  if number.is_divisor and not text.is_empty() and value.div(factor) is some(quotient) {
    text.add("{gap}/{gap}")
    value = quotient
  } else {
    if not text.is_empty() { text.add("{gap}*{gap}") }
    value = value.mul(factor)
  }

  text.add(digits)
}

fn write_sum(sum: Sum, gap: Str) -> Written {
  var out = "", terms = List<Term>(), constant = Rational(0)
  for product in sum {
    (sign, unit) = product.sign.write()
    var text = "", value = unit
    for number in product.before { append(edit text, edit value, number, gap) }
    if not text.is_empty() { text.add("{gap}*{gap}") }
    text.add("{sign}{product.axis.map(axis => xyz[Int(axis)]) else "1"}")
    for number in product.after { append(edit text, edit value, number, gap) }

    if not out.is_empty() {
      out.add("{gap}{if product.is_subtracted { "-" } else { "+" }}{gap}")
      if product.is_subtracted { value = value.neg() }
    }

    out.add(text)
    match product.axis {
      some(axis) => terms.push(Term { coefficient: value, variable: axis.name })
      none => constant = constant.add(value)
    }
  }

  Written { text: out, meaning: Expression(terms, constant) }
}

test "text is read as what it means" (first: Sum, second: Sum, is_spaced: Bool) {
  gap = if is_spaced { " " } else { "" }
  left = write_sum(first, gap)
  right = write_sum(second, gap)
  expect Expression<Rational>.parse(left.text) == left.meaning

  forward = "{left.text}{gap}={gap}{right.text}"
  expect Equation<Rational>.parse(forward) == Equation(left.meaning, right.meaning)
  expect Equation<Rational>.parse_list("{forward},{gap}{right.text}={left.text}")
    == [Equation(left.meaning, right.meaning), Equation(right.meaning, left.meaning)]
}

// The parser reads 18 digits at a time, and drawn numbers are seldom that long.
test "a number may have any count of digits on either side of its point" {
  digits: Digits = List.filled_by(40, n => Digit(n * 7 % 10))
  for before in 0..=40 {
    for after in 0..=40 {
      (whole, fraction) = (digits[..before], digits[..after])
      (text, value) = Number { sign: :minus, first: 9, whole, fraction, is_divisor: false }.write()
      expect Expression<Rational>.parse(text) == Expression.number(value)
    }
  }
}

test "zeros count wherever they stand in a decimal" {
  expect Expression<Rational>.parse("010.050").constant == Rational(201, 20)
}

test "text that's left over is refused, and not dropped" {
  rest = each(" x", " 2", "^2", "(y)", ".5.5", ",", ";", "%", " = 1 = 2")
  expect Expression<Rational>.parse("x + 2{rest}") fails _
  expect Equation<Rational>.parse("y = x + 2{rest}") fails _
  expect Equation<Rational>.parse_list("x = 0, y = x + 2{rest}") fails _
}
