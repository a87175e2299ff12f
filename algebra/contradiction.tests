fn combined(equations: Str, factors: [Int]) -> Contradiction? {
  parsed = Equation<Rational>.parse_list(equations)
  Contradiction.of(List.filled_by(parsed.size, position => {
    Multiple { position, factor: Rational(factors[position]), equation: parsed[position] }
  }))
}

test "only multiples that add up to 0 = 1 are accepted" {
  expect combined("x = 1, x = 2", [-1, 1]) is not none
  expect combined("x = 1, x = 2", [1, -1]) is none
  expect combined("x = 1, y = 2", [-1, 1]) is none
  expect combined("x = 1, x = 1", [-1, 1]) is none
  expect combined("", []) is none
}
