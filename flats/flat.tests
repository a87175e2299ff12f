test "only the least misses are accepted" {
  line = Flat<Rational>.solve(["x", "y"], Equation.parse_list("x + y = 4")).flat
  wishes = Equation<Rational>.parse_list("x = 0, y = 0")
  expect "{try part_missing_by(line, wishes, [Rational(2), Rational(2)])}"
    == `{x, y | x = 2, y = 2}`

  // A point has these, but another misses by less.
  expect part_missing_by(line, wishes, [Rational(1), Rational(3)]) is none

  // No point has these.
  expect part_missing_by(line, wishes, [Rational(0), Rational(0)]) is none
}
