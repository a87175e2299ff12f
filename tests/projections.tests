import subspaces { Flat }
import ./helpers { flat, xy, xyz }

test "a projection keeps the relations that went through a dropped variable" {
  line = flat(xyz, "x = z + 1, y = 2*z")
  expect line.project(xy) == flat(xy, "y = 2*x - 2")
  expect line.project(["y"]) == Flat.everything(["y"])
  expect line.project(xyz) == line
}

test "a projection onto no variables only says whether there was a point" {
  expect flat(xy, "x = 1").project([]) == Flat.everything([])
  expect flat(xy, "0 = 1").project([]) == Flat.empty([])
}

test "added variables are free" {
  expect flat(["x", "z"], "x = z").extend(xy) == flat(xyz, "x = z")
  expect flat(["z"], "0 = 1").extend(xy) == Flat.empty(xyz)
}

test "a forgotten variable stays, and is free" {
  expect flat(xyz, "x = y, y = z").forget(["y"]) == flat(xyz, "x = z")
  expect flat(xyz, "0 = 1").forget(xyz) == Flat.empty(xyz)
}

test "only the set's own variables can be kept or forgotten" {
  expect flat(xy, "").project(xyz) fails :unknown("z")
  expect flat(xy, "").forget(xyz) fails :unknown("z")
}
