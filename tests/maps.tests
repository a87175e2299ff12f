import subspaces { Expression, Flat, LinearMap, VariableError }
import ./helpers { flat, xy, xyz }

fn define(name: Str, expression: Str) -> (Text, Expression) { (name, Expression.parse(expression)) }

test "a line is pushed forward and pulled back through a map to other variables" {
  map = LinearMap(xy, [define("v", "x - y"), define("u", "x + y + 1")])
  line = flat(xy, "y = 2*x")
  expect line.image(map) == flat(["u", "v"], "u + 3*v = 1")
  expect line.image(map).preimage(map) == line
}

test "a map that collapses a direction has small images and large preimages" {
  map = LinearMap(xy, [define("u", "x + y"), define("v", "2*x + 2*y")])
  expect Flat.everything(["x"]).image(map) == flat(["u", "v"], "v = 2*u")
  expect flat(["v"], "v = 6").preimage(map) == flat(xy, "x + y = 3")
  expect flat(["u", "v"], "u = 1, v = 1").preimage(map) == Flat.empty(xy)
}

test "an assignment reads the old values, and leaves other variables alone" {
  swap = LinearMap.assignment(xyz, [define("x", "y + 1"), define("y", "x")])
  expect flat(xyz, "x = 1, y = z").image(swap) == flat(xyz, "y = 1, x = z + 1")
  expect flat(xyz, "x = z").preimage(swap) == flat(xyz, "y + 1 = z")
}

test "the empty set stays empty, even under a constant map" {
  map = LinearMap(xy, [define("u", "3")])
  expect Flat.empty(xy).image(map) == Flat.empty(["u"])
  expect Flat.empty([]).preimage(map) == Flat.empty(xy)
}

test "names that don't fit a map are refused" {
  map = LinearMap(xy, [define("u", "x")])
  expect flat(xyz, "").image(map) fails :unknown("z")
  expect flat(xy, "").preimage(map) fails :unknown("x")
  expect LinearMap(xy, [define("u", "z")]) fails :unknown("z")
  expect LinearMap(xy, [define("u", "x"), define("u", "y")]) fails :repeated("u")
  expect LinearMap.assignment(xy, [define("u", "x")]) fails :unknown("u")
  expect LinearMap.assignment(xy, [define("x", "1"), define("x", "y")]) fails :repeated("x")
}

test "each refusal names its variable" {
  expect "{VariableError.unknown("w")}" == "w isn't one of the variables"
  expect "{VariableError.missing("w")}" == "the point has no value for w"
  expect "{VariableError.repeated("w")}" == "the map defines w twice"
}

test "the empty set's names have to fit a map too" {
  map = LinearMap(xy, [define("u", "x")])
  expect Flat.empty(xyz).image(map) fails :unknown("z")
  expect Flat.empty(["u", "v"]).preimage(map) fails :unknown("v")
}
