import ../fields/modular { Modular }

fn term(coefficient: Int, variable: Str) -> Term {
  Term { coefficient: Rational(coefficient), variable }
}

test "terms are sorted and added up, and those that cancel are dropped" {
  sum = Expression(
    [term(1, "z"), term(2, "x"), term(3, "y"), term(-2, "x"), term(1, "z")],
    Rational(0),
  )
  expect sum.terms == [term(3, "y"), term(2, "z")]
}

test "expressions are added, subtracted and scaled" {
  x = Expression<Rational>.variable("x")
  y = Expression<Rational>.variable("y")
  one = Expression.number(Rational(1))
  expect "{y.sub(x).add(one).scaled(Rational(1, 2))}" == "-1/2*x + 1/2*y + 1/2"
  expect "{Expression.sum([x, one, y, x, one])}" == "2*x + y + 2"
  expect x.add(one).scaled(Rational(0)) == Expression.number(Rational(0))
}

test "an expression prints as people write it" {
  expect "{Expression([term(-1, "x"), term(-3, "y")], Rational(-2))}" == "-x - 3*y - 2"
  expect "{Expression([term(1, "x")], Rational(0))}" == "x"
  expect "{Expression.number(Rational(0))}" == "0"
  expect "{Expression.number(Rational(-1))}" == "-1"
  expect split_sign("-1+i") == (false, "(-1+i)")
}

test "an equation prints with its constant on the right" {
  left = Expression([term(2, "x")], Rational(1))
  expect "{Equation(left, Expression([term(1, "y")], Rational(4)))}" == "2*x - y = 3"
  expect "{Equation(left, left)}" == "0 = 0"
  expect "{Equation<Rational>.impossible()}" == "0 = 1"
}

fn reprinted(text: Str) -> Text { "{Equation<Rational>.parse(text)}" }

test reprinted {
  "x = 1"                                => "x = 1"
  " 2*x+1 = y - x "                      => "3*x - y = -1"
  "-x/2 + 3*y/4*2 = +0.250"              => "-1/2*x + 3/2*y = 1/4"
  "x + -2*y - -1 = z*-3"                 => "x - 2*y + 3*z = -1"
  "p1.x' = θ + _t"                       => "-_t + p1.x' - θ = 0"
  "x = 123456789012345678901234567890.1" => "x = 1234567890123456789012345678901/10"
  "x - x = 0"                            => "0 = 0"
  "x*y = 1"                              => fails ParseError { message: "this isn't linear", offset: 1, .. }
  "0*x*y = 0"                            => "0 = 0"
  "x*y*0 = 0"                            => fails ParseError { message: "this isn't linear", offset: 1, .. }
  "1/x = 1"                              => fails ParseError { message: "this isn't linear", offset: 1, .. }
  "x = 1/0"                              => fails ParseError { message: "this divides by zero", offset: 5, .. }
  "x = 1e5"                              => fails ParseError { message: "expected * between a number and a variable", .. }
  "x + = 1"                              => fails ParseError { message: "expected a number or a variable", offset: 4, .. }
  ""                                     => fails ParseError { offset: 0, .. }
  "x"                                    => fails ParseError { offset: 1, .. }
  "x = y = z"                            => fails ParseError { offset: 6, .. }
}

test "numbers are read in the expression's own field" {
  expect "{Expression<Modular<5>>.parse("x/2 - y + 7.0")}" == "3*x + 4*y + 2"
  expect Expression<Modular<2>>.parse("0.5") fails ParseError { offset: 0, .. }
  expect Expression<Modular<5>>.parse("x/10") fails ParseError {
    message: "this divides by zero",
    ..,
  }
}

test "modulo p, a decimal loses its trailing zeros, and isn't reduced any further" {
  expect "{Expression<Modular<5>>.parse("1.0")}" == "1"
  expect "{Expression<Modular<5>>.parse("1/2")}" == "3"
  expect Expression<Modular<5>>.parse("0.5") fails ParseError {
    message: "this divides by zero",
    ..,
  }
}

type Name = a | b | c

test "what's printed reads back the same" (parts: List<(Int, u8, Name)>, constant: Int) {
  terms = parts.map(((top, bottom, name)) => {
    Term { coefficient: Rational(top, Int(bottom) + 1), variable: name.name }
  })

  difference = Expression(terms, Rational(constant, 3))
  expect Expression<Rational>.parse("{difference}") == difference
  expect Equation<Rational>.parse("{Equation { difference }}") == Equation { difference }
}

test "a list of equations has commas between them" {
  expect "{Equation<Rational>.parse_list("x = 1,\n y = x")}" == "[x = 1, -x + y = 0]"
  expect Equation<Rational>.parse_list(" ").is_empty()
  expect Equation<Rational>.parse_list("x = 1 y = 2") fails ParseError { offset: 6, .. }
}

const tokens = [
  "x", "θ'", "0", "2", "0.50", "1234567890123456789", "+", "-", "*", "/", "=", ",", " ",
]

type Token = Int where 0 <= it < 13

test "any run of tokens is refused, or gives what reads back the same" (drawn: List<Token>) {
  text = drawn.map(token => tokens[token]).join("")
  _ = Equation<Modular<2>>.parse_list(text) catch _ { [] }
  expression = Expression<Rational>.parse(text) catch error {
    expect error.offset <= text.size
    return
  }

  expect Expression<Rational>.parse("{expression}") == expression
}
