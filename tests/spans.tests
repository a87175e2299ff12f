import subspaces { Flat, Rational, coordinates }
import ./helpers { at, flat, xy, xyz }

test "a plane is the same whether it's given by an equation, by points or by directions" {
  plane = flat(xyz, "x/2 + y/3 + z = 1")
  expect Flat.from_points(xyz, [at(2, 0, 0), at(0, 3, 0), at(0, 0, 1)]) == plane
  expect Flat.from_points(xyz, [at(2, 3, -1)], [at(2, -3, 0), at(4, -6, 0), at(0, 3, -1)]) == plane
}

test "directions with no point make the empty set" {
  expect Flat.from_points(xyz, [], [at(1, 0, 0)]) == Flat.empty(xyz)
}

test "a point gives every variable, and a direction needn't" {
  only_x = coordinates<Rational>([("x", 1)])
  expect Flat.from_points(xyz, [at(1, 2, 3)], [only_x]) == flat(xyz, "y = 2, z = 3")
  expect Flat.from_points(xyz, [only_x]) fails :missing("y")
  expect Flat.from_points(xy, [at(1, 2, 0)]) fails :unknown("z")
  expect Flat.from_points(xy, [], [at(1, 2, 3)]) fails :unknown("z")
}

test "parallel lines span a plane, and skew lines all of space" {
  line = flat(xyz, "y = 0, z = 0")
  expect line.span(flat(xyz, "y = 1, z = 2")) == flat(xyz, "z = 2*y")
  expect line.span(flat(xyz, "x = 0, z = 1")) == Flat.everything(xyz)
  expect line.span(line) == line and Flat.empty(xyz).span(line) == line
}

test "a variable that only one set has is free in the span, unless the other set is empty" {
  point = flat(xyz, "x = 1, y = 2, z = 3")
  expect point.span(flat(xy, "x = 2, y = 4")) == flat(xyz, "y = 2*x")
  expect point.span(Flat.empty(["x"])) == point
}

test "a flat gives back a point and directions" {
  line = flat(xyz, "x = 2*z + 1, y = 0")
  expect line.point() == at(1, 0, 0)
  expect line.directions() == [coordinates<Rational>([("x", 2), ("z", 1)])]
  expect flat(xyz, "0 = 1").point() is none and flat(xyz, "0 = 1").directions().is_empty()
}

test "the last of many points or directions counts" {
  on_axis = List.filled_by(1_000, n => at(n, 0, 0))
  plane = flat(xyz, "z = 0")
  expect Flat.from_points(xyz, on_axis + [at(0, 1, 0)]) == plane
  expect Flat.from_points(xyz, [at(0, 0, 0)], on_axis + [at(0, 1, 0)]) == plane
}

test "a coordinate can be any Int" (n: Int) {
  expect Flat.from_points(["x"], [coordinates<Rational>([("x", n)])]) == flat(["x"], "x = {n}")
}

test "coordinates keeps the later value of a repeated name" {
  expect coordinates<Rational>([("x", 1), ("y", 2), ("x", 3), ("z", 4)]) == at(3, 2, 4)
}
