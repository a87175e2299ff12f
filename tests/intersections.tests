import subspaces { Equation, Flat, Rational }
import ./helpers { flat, xy, xyz }

test "two planes meet in a line, and a third cuts that in a point" {
  line = flat(xyz, "x + y = 3").intersect(flat(xyz, "z = x"))
  expect line.flat == flat(xyz, "x = z, y = 3 - z") and line.contradiction is none
  point = line.flat.constrain(Equation.parse_list("y = 2*x")).flat
  expect point == flat(xyz, "x = 1, y = 2, z = 1")
}

test "sets over different variables are joined by name" {
  both = flat(xy, "x = 2*y").intersect(flat(["y", "z"], "y = z + 1")).flat
  expect both == flat(xyz, "x = 2*z + 2, y = z + 1")
  expect flat(xy, "").constrain(Equation.parse_list("z = 1")) fails :unknown("z")
}

test "parallel lines come with their contradiction" {
  crossing = flat(xy, "x + y = 1").intersect(flat(xy, "2*x + 2*y = 8"))
  expect crossing.flat == Flat.empty(xy)
  expect "{try crossing.contradiction}" == "-1/3 * (x + y = 1) + 1/3 * (x + y = 4) gives 0 = 1"
}

test "a contradiction names the first conflict, and no bystander" {
  equations = Equation<Rational>.parse_list("x = y, z = 5, 2*x = 2*y, y = 1, x = 3, z = 6")
  reason = try Flat.solve(xyz, equations).contradiction
  expect reason.multiples.map(multiple => Int(multiple.position)) == [0, 3, 4]
}

test "the empty set is its own contradiction" {
  reason = try flat(xy, "x = 1").intersect(Flat.empty(xy)).contradiction
  expect "{reason}" == "1 * (0 = 1) gives 0 = 1"
  expect reason.multiples[0].position == 1
}

test "constraining the empty set blames only its own equation, and still checks names" {
  nothing = Flat<Rational>.empty(xy)
  reason = try nothing.constrain(Equation.parse_list("x = 1, x = 2")).contradiction
  expect "{reason}" == "1 * (0 = 1) gives 0 = 1" and reason.multiples[0].position == 0
  expect nothing.constrain(Equation.parse_list("z = 1")) fails :unknown("z")
}

test "a set is constrained by all of the equations" {
  plane = Flat<Rational>.everything(xy)
  expect plane.constrain(Equation.parse_list("x = 1, y = 2")).flat == flat(xy, "x = 1, y = 2")
  expect plane.constrain([]).flat == plane
  expect plane.constrain(Equation.parse_list("x = 1, z = 2")) fails :unknown("z")

  conflict = flat(xy, "x = y").constrain(Equation.parse_list("x = x, x = 1, y = 2"))
  expect (try conflict.contradiction).multiples.map(multiple => Int(multiple.position)) == [0, 2, 3]
}
