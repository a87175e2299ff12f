import subspaces { Flat, Rational }
import ./helpers { flat, xy, xyz }

test "equations are reduced to one canonical form" {
  line = flat(xyz, "x + y + z = 6, x - y = 1")
  expect "{line}" == `{x, y, z | x + 1/2*z = 7/2, y + 1/2*z = 5/2}`
  expect line.dimension() == 1
  expect flat(["z", "x", "y", "x"], "2*y + z = 5, 0 = 0, 2*x + z = 7, 3*y = 3*x - 3") == line
  expect Set.of([line, flat(xyz, "y = x - 1, z = 7 - 2*x")]).size == 1
}

test "with no equations, each variable is free" {
  expect flat(xy, "") == Flat.everything(xy)
  expect "{flat(xy, "x = x")}" == `{x, y}`
  expect flat(xy, "").dimension() == 2
  expect flat(xy, "") != flat(xyz, "")
}

test "all contradictions give the same empty set" {
  nothing = flat(xy, "x = 1, x = 2")
  expect nothing == flat(xy, "y = 3, 0 = 5") and nothing == Flat.empty(xy)
  expect nothing.is_empty() and nothing.dimension() is none
  expect "{nothing}" == `{x, y | 0 = 1}`
}

test "the space with no variables has one point" {
  expect Flat<Rational>.everything([]).dimension() == 0
  expect flat([], "1 = 2").is_empty()
}

test "a misspelled variable is refused" { expect flat(xy, "x = why") fails :unknown("why") }

test "a term that comes to 0 is dropped before its name is checked" {
  expect "{flat(["x"], each("x + 0*typo = 1", "x + typo - typo = 1"))}" == `{x | x = 1}`
}

test "variables are ordered by the bytes of their names" {
  expect "{flat(["x2", "x10", "Y"], "x2 = 2*x10")}" == `{Y, x10, x2 | x10 - 1/2*x2 = 0}`
}
