import subspaces { Equation, Expression, Flat, Rational, coordinates }
import ./helpers { at, flat, xy, xyz }

test "a variable is fixed even if no one equation says so" {
  line = flat(xyz, "x + y + z = 5, x + z = 2")
  expect line.fixed() == coordinates<Rational>([("y", 3)])
  expect line.value_of(Expression.parse("2*x + 2*z + y/2")) == Rational(11, 2)
  expect line.value_of(Expression.parse("x")) is none
  expect "{line.simplify(Expression.parse("x + y"))}" == "-z + 5"
}

test "a flat implies the combinations of its equations, and no others" {
  line = flat(xyz, "x = y, y = z")
  expect line.implies(Equation.parse("x + y = 2*z"))
  expect not line.implies(Equation.parse("x + y = 2*z + 1"))
  expect line.implies(Equation.parse("x = w")) fails :unknown("w")
}

test "on the empty set everything holds, and nothing has a value" {
  nothing = Flat<Rational>.empty(xy)
  expect nothing.implies(Equation.parse("x = 7")) and nothing.implies(Equation.impossible())
  expect nothing.fixed().is_empty()
  expect nothing.value_of(Expression.parse("1")) is none
  expect "{nothing.simplify(Expression.parse("x + 1"))}" == "0"
}

test "points and flats are tested for being inside" {
  plane = flat(xyz, "x = y")
  expect plane.has(at(2, 2, 9)) and not plane.has(at(2, 3, 9))
  expect plane.has(coordinates([("x", 1), ("y", 1)])) fails :missing("z")
  expect plane.contains(flat(xy, "x = 1, y = 1")) and not flat(xy, "x = 1, y = 1").contains(plane)
  expect plane.contains(Flat.empty(["w"])) and not Flat.empty(xy).contains(plane)
}

test "a variable that the inner set lacks is free in it" {
  expect not flat(xy, "x = y").contains(flat(["x"], "x = 0"))
  expect not flat(xy, "y = 0").contains(flat(["x"], "x = 0"))
  expect flat(xy, "x = 0").contains(flat(["x"], "x = 0"))
}

test "a wrong name is refused in any question, even by the empty set" {
  set = flat(xy, each("", "x = y", "0 = 1"))
  expect set.has(at(1, 1, 0)) fails :unknown("z")
  expect set.has(coordinates([("x", 1)])) fails :missing("y")
  expect set.has(coordinates([])) fails :missing("x")
  expect set.implies(Equation.parse("x = z")) fails :unknown("z")
  expect set.simplify(Expression.parse("x + z")) fails :unknown("z")
  expect set.value_of(Expression.parse("x + z")) fails :unknown("z")
}
