import subspaces { Equation, Expression, Field, Modular, Rational, System }
import ./fields { Surd }
import ./helpers { why, xy }

fn system_of<F: Field>(variables: [Text], constraints: [(Text, Text)]) -> System<F> {
  var system = System<F>(variables)
  for (label, equation) in constraints {
    expect system.add(label, Equation.parse(equation)) is :new
  }

  system
}

fn box() -> System {
  system_of(
    ["left", "right", "width"],
    [("size", "width = 20"), ("edges", "width = right - left"), ("pin", "left = 10")],
  )
}

fn box_with_end() -> System {
  var system = box()
  expect system.add("end", Equation.parse("right = 30")) is :redundant(_)
  system
}

// Changes a constraint, and says what happened.
fn change<F: Field>(edit system: System<F>, label: Str, equation: Str) -> Text {
  match system.change(label, Equation.parse(equation)) {
    :changed => "changed"
    :refused(reason) => "refused: {reason}"
  }
}

fn listing<F: Field>(system: System<F>) -> List<Text> { system.constraints().map(each => "{each}") }

test "a new size keeps its place, leaves a copy alone, and can be changed back" {
  var system = box()
  kept = copy system
  expect change(edit system, "size", "width = 25") == "changed"
  expect listing(system)
    == ["size: width = 25", "edges: left - right + width = 0", "pin: left = 10"]
  expect "{system.flat()}" == `{left, right, width | left = 10, right = 35, width = 25}`
  expect why(system, "right = 35")
    == "1 * (size: width = 25) + -1 * (edges: left - right + width = 0) + 1 * (pin: left = 10)"
      + " gives right = 35"
  expect listing(kept)[0] == "size: width = 20"
  expect "{kept.flat()}" == `{left, right, width | left = 10, right = 30, width = 20}`

  expect change(edit system, "size", "width = 20") == "changed"
  expect system == kept
}

test "a changed constraint is as old as its place, so a later one can become redundant" {
  var system = box()
  expect change(edit system, "size", "2*left = 20") == "changed"
  expect "{system.flat()}" == `{left, right, width | left = 10, right - width = 10}`
  expect system.redundant() == ["pin"]
  expect why(system, "left = 10") == "1/2 * (size: 2*left = 20) gives left = 10"
}

test "a change can make a redundant constraint needed" {
  var system = box_with_end()
  expect change(edit system, "size", "0 = 0") == "changed"
  expect "{system.flat()}" == `{left, right, width | left = 10, right = 30, width = 20}`
  expect system.redundant() == ["size"]
  expect why(system, "width = 20")
    == "1 * (edges: left - right + width = 0) + -1 * (pin: left = 10) + 1 * (end: right = 30)"
      + " gives width = 20"
}

test "a changed equation is listed as it was given" {
  var system = box()
  expect change(edit system, "pin", "left = 10") == "changed"
  expect system == box()
  expect change(edit system, "pin", "2*left = 20") == "changed"
  expect system.flat() == box().flat() and system != box()
  expect listing(system)[2] == "pin: 2*left = 20"
}

test "a change's label is checked first, and then its variables" {
  var system = box()
  expect change(edit system, "nope", "height = 5") fails :not_in_use("nope")
  expect system == box()
  expect change(edit system, "size", "height = 5") fails :unknown("height")
  expect system == box()
}

test "a change works modulo 7" {
  var system = system_of<Modular<7>>(xy, [("p", "x + y = 1"), ("q", "x = y")])
  expect change(edit system, "p", "x + y = 3") == "changed"
  expect system.constraints().map(each => each.label) == ["p", "q"]
  expect "{system.flat()}" == `{x, y | x = 5, y = 5}`
}

test "a change works over a caller's own field" {
  var system = system_of<Surd>(xy, [("p", "x = 0"), ("q", "x = y")])
  root = Expression.number(Surd { whole: Rational(0), roots: Rational(1) })
  expect system.change("p", Equation(Expression.variable("x"), root)) is :changed
  expect system.flat().implies(Equation(Expression.variable("y"), root))
}

test "a change that would leave no point is refused, even by a constraint that was redundant" {
  var system = box_with_end()
  expect change(edit system, "size", "width = 25")
    == "refused: -1/5 * (edges: left - right + width = 0) + 1/5 * (pin: left = 10)"
      + " + -1/5 * (end: right = 30) + 1/5 * (size: width = 25) gives 0 = 1"
  expect system == box_with_end() and system.redundant() == ["end"]
}

test "a change to an impossible equation is refused by itself" {
  before = each(box(), system_of<Rational>(["width"], [("size", "width = 20")]))
  var system = copy before
  expect change(edit system, "size", "0 = 2") == "refused: 1/2 * (size: 0 = 2) gives 0 = 1"
  expect system == before
}

test "reasons follow a system through new variables, a change and a removal" {
  var system = system_of<Rational>(["b", "d"], [("p", "b = d + 1"), ("q", "d = 0")])
  system.add_variables(["a", "c"])
  expect system.add("r", Equation.parse("c = b + 2")) is :new
  expect change(edit system, "q", "a = d") == "changed"
  expect why(system, "c = a + 3")
    == "1 * (p: b - d = 1) + -1 * (q: a - d = 0) + 1 * (r: -b + c = 2) gives -a + c = 3"

  system.remove("p")
  expect why(system, "c = a + 3") is none
  expect "{system.flat()}" == `{a, b, c, d | a - d = 0, b - c = -2}`
  expect why(system, "2*c = 2*b + 4") == "2 * (r: -b + c = 2) gives -2*b + 2*c = 4"
}
