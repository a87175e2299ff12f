fn combined(parts: [(Str, Int, Str)], conclusion: Str) -> Reason? {
  multiples = parts.map(((label, factor, equation)) => {
    LabeledMultiple { label, factor: Rational(factor), equation: Equation.parse(equation) }
  })

  Reason.of(multiples, Equation.parse(conclusion))
}

test "only multiples that add up to exactly the conclusion are accepted" {
  parts = [("p", 1, "x = y + 1"), ("q", 1, "y = 0")]
  expect combined(parts, "x = 1") is not none
  expect combined(parts, each("x = 2", "2*x = 2", "1 = x", "x + y = 1", "0 = 0")) is none
  expect combined([], "0 = 1") is none
}

test "a reason prints its labels as names are printed" {
  reason = try combined([("p", -1, "x = 1"), ("move x", 1, "x = 2"), ("", 2, "y = y")], "0 = 1")
  expect "{reason}" == `-1 * (p: x = 1) + 1 * ("move x": x = 2) + 2 * ("": 0 = 0) gives 0 = 1`
}

test "a reason with no multiples prints as nothing" {
  expect "{try combined([], "x = x")}" == "nothing gives 0 = 0"
}
