fn term(coefficient: Int, variable: Str) -> Term {
  Term { coefficient: Rational(coefficient), variable }
}

test "terms are sorted and added up, and those that cancel are dropped" {
  sum = Expression(
    [term(1, "z"), term(2, "x"), term(3, "y"), term(-2, "x"), term(1, "z")],
    Rational(0),
  )
  expect sum.terms == [term(3, "y"), term(2, "z")]
}

test "expressions are added, subtracted and scaled" {
  x = Expression<Rational>.variable("x")
  y = Expression<Rational>.variable("y")
  one = Expression.number(Rational(1))
  expect "{y.sub(x).add(one).scaled(Rational(1, 2))}" == "-1/2*x + 1/2*y + 1/2"
  expect "{Expression.sum([x, one, y, x, one])}" == "2*x + y + 2"
  expect x.add(one).scaled(Rational(0)) == Expression.number(Rational(0))
}

test "an expression prints as people write it" {
  expect "{Expression([term(-1, "x"), term(-3, "y")], Rational(-2))}" == "-x - 3*y - 2"
  expect "{Expression([term(1, "x")], Rational(0))}" == "x"
  expect "{Expression.number(Rational(0))}" == "0"
  expect "{Expression.number(Rational(-1))}" == "-1"
  expect split_sign("-1+i") == (false, "(-1+i)")
}

test "an equation prints with its constant on the right" {
  left = Expression([term(2, "x")], Rational(1))
  expect "{Equation(left, Expression([term(1, "y")], Rational(4)))}" == "2*x - y = 3"
  expect "{Equation(left, left)}" == "0 = 0"
  expect "{Equation<Rational>.impossible()}" == "0 = 1"
}
