// A variable may have any name, and text that has one can't be read as anything else.
import scan { ParseError }
import subspaces { Equation, Expression, Flat, Modular, Rational, coordinates }
import ./helpers { flat, refusal_of }

test "a set in which the variable named 0 is 1 doesn't look empty" {
  reachable = Flat.from_points(["0"], [coordinates<Rational>([("0", 1)])])
  expect "{reachable}" == `{"0" | "0" = 1}`
  expect "{Flat<Rational>.empty(["0"])}" == `{"0" | 0 = 1}`

  solved = flat(["0"], `"0" = 1`)
  expect solved == reachable
  expect solved.variables() == ["0"]
  expect solved.fixed() == coordinates<Rational>([("0", 1)])
}

test "a name with a hyphen isn't read back as a subtraction" {
  names: List<Text> = ["left", "margin", "margin-left"]
  point = coordinates<Rational>([("margin-left", 5)])
  drawing = Flat.from_points(["margin-left"], [point]).extend(names)
  expect flat(names, "{drawing.equations()[0]}") == drawing
  expect "{drawing}" == `{left, margin, "margin-left" | "margin-left" = 5}`
  expect "{flat(names, "margin-left = 5")}" == `{left, margin, "margin-left" | left - margin = -5}`
}

test "quoted names stand wherever plain ones do, and sort without their quotes" {
  equation = Equation<Rational>.parse(`"z z" - 2*"%3" + "a"/2 = θ + 1`)
  expect "{equation}" == `-2*"%3" + 1/2*a + "z z" - θ = 1`
  expect Equation<Rational>.parse("{equation}") == equation
  expect "{Expression<Rational>.parse(`"x" - x`)}" == "0"
}

test "a name with a comma is one variable, and so is the empty name" {
  expect "{Flat<Rational>.everything(["x, y"])}" == `{"x, y"}`
  expect "{Flat<Rational>.everything(["x", "y"])}" == `{x, y}`
  expect "{Flat<Rational>.everything([""])}" == `{""}`
  expect "{Flat<Rational>.everything([])}" == `{}`
  expect Equation<Rational>.parse_list(`"x, y" = 1, "" = 2`).map(equation => "{equation}")
    == [`"x, y" = 1`, `"" = 2`]
}

fn printed_name(name: Str) -> Text {
  variable = Expression<Rational>.variable(name)
  expect Expression<Rational>.parse("{variable}") == variable
  "{variable}"
}

test printed_name {
  "p.x"   => "p.x"
  "y'"    => "y'"
  "θ"     => "θ"
  "_1"    => "_1"
  "%3"    => `"%3"`
  "a[0]"  => `"a[0]"`
  ".x"    => `".x"`
  `"x"`   => `"\"x\""`
  `a"b\c` => `"a\"b\\c"`
  "a\nb"  => "\"a\nb\""
}

fn parse_error(text: Str) -> (Size, Text)? {
  _ = Equation<Rational>.parse(text) catch ParseError(error) {
    return (error.offset, error.message)
  }

  none
}

test parse_error {
  `"x = 1`     => (0, "this quote is never closed")
  `x = "a\`    => (4, "this quote is never closed")
  `x = "a\"`   => (4, "this quote is never closed")
  `"a\n" = 1`  => (2, "a backslash can only come before a quote or another backslash")
  `2"x" = 1`   => (1, "expected * between a number and a variable")
  `"a""b" = 1` => (3, "expected `=`")
  `a"b" = 1`   => (1, "expected `=`")
  `"a".b = 1`  => (3, "expected `=`")
  `"2"*x = 1`  => (3, "this isn't linear")
  `x/"2" = 1`  => (1, "this isn't linear")
}

test "a contradiction quotes its names" {
  text = `"0" = 1, "0" = 0`
  rational = Flat<Rational>.solve(["0"], Equation.parse_list(text)).contradiction
  expect rational.map(reason => "{reason}") == `1 * ("0" = 1) + -1 * ("0" = 0) gives 0 = 1`
  modular = Flat<Modular<7>>.solve(["0"], Equation.parse_list(text)).contradiction
  expect modular.map(reason => "{reason}") == `1 * ("0" = 1) + 6 * ("0" = 0) gives 0 = 1`
}

test "an error holds a name with no quotes, and prints it with any that it needs" {
  spaced = Equation<Rational>.parse(`"x " = 1`)
  refusal = refusal_of(() => Flat.solve(["x"], [spaced]))
  expect refusal == :unknown("x ")
  expect refusal.map(error => "{error}") == `"x " isn't one of the variables`

  plain = Equation<Rational>.parse("y = 1")
  expect refusal_of(() => Flat.solve(["x"], [plain])).map(error => "{error}")
    == "y isn't one of the variables"
}
