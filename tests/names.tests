// A variable may have any name, and text that has one can't be read as anything else.
import subspaces { Flat, Rational, coordinates }
import ./helpers { flat }

test "a set in which the variable named 0 is 1 doesn't look empty" {
  reachable = Flat.from_points(["0"], [coordinates<Rational>([("0", 1)])])
  expect "{reachable}" == `{"0" | "0" = 1}`
  expect "{Flat<Rational>.empty(["0"])}" == `{"0" | 0 = 1}`

  solved = flat(["0"], `"0" = 1`)
  expect solved == reachable
  expect solved.variables() == ["0"]
  expect solved.fixed() == coordinates<Rational>([("0", 1)])
}

test "a name with a hyphen isn't read back as a subtraction" {
  names: List<Text> = ["left", "margin", "margin-left"]
  point = coordinates<Rational>([("margin-left", 5)])
  drawing = Flat.from_points(["margin-left"], [point]).extend(names)
  expect flat(names, "{drawing.equations()[0]}") == drawing
  expect "{drawing}" == `{left, margin, "margin-left" | "margin-left" = 5}`
  expect "{flat(names, "margin-left = 5")}" == `{left, margin, "margin-left" | left - margin = -5}`
}
