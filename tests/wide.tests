// The other comparisons with lists of points have three variables, and list each name once. These
// have five, modulo 3, and take lists of names in any order and with repeats.
import subspaces {
  Coordinates, Equation, Expression, Field, Flat, LinearMap, Modular, Term, VariableError,
  coordinates,
}
import ./helpers { refusal_of }

type Mod3 = Modular<3>
type Digit = Int where 0 <= it < 3
type Axis = Int where 0 <= it < 5
type Axes = List<Axis> where it.size <= 7
type Point = [Digit; 5]
type FewPoints = List<Point> where it.size <= 6

// The names aren't in order, so that an axis isn't its column.
const names: List<Text> = ["x2", "x10", "b", "θ", "Y"]
const all_axes: List<Axis> = [0, 1, 2, 3, 4]

data Row { coefficients: Point, constant: Digit }

// A set that has the point, and a row for each of the coefficients.
data Drawn { through: Point, normals: FewPoints }

fn point_by(coordinate: fn(Int) -> Int) -> Point {
  var point: Point = [0; 5]
  for axis in 0..5 { point[axis] = coordinate(axis).floor_mod(3) }
  point
}

fn space() -> List<Point> { List.filled_by(243, n => point_by(axis => n / 3.pow(axis))) }

fn dot(a: Point, b: Point) -> Int { all_axes.sum(axis => a[axis] * b[axis]) % 3 }

fn named(axes: [Axis]) -> List<Text> { axes.map(axis => names[axis]) }

fn to_coordinates(point: Point) -> Coordinates<Mod3> {
  coordinates(all_axes.map(axis => (names[axis], Int(point[axis]))))
}

fn to_expression(coefficients: Point, constant: Int) -> Expression<Mod3> {
  terms =
    to_coordinates(coefficients).map((variable, coefficient) => Term { coefficient, variable })
  Expression(terms, Mod3.from_int(constant))
}

fn Drawn.flat(self) -> Flat<Mod3> {
  rows = @normals.map(normal => to_expression(normal, -dot(normal, @through)))
  Flat.solve(names, rows.map(difference => Equation { difference })).flat
}

fn Drawn.points(self) -> Set<Point> {
  Set.of(space().filter(point => @normals.all(each => dot(each, point) == dot(each, @through))))
}

// Lists the solutions of a set's equations. Any variable that it lacks is free.
fn points_of(flat: Flat<Mod3>) -> Set<Point> {
  var points = Set.of(space())
  for Equation { difference } in flat.equations() {
    normal = point_by(axis => {
      difference.terms.first_where(term => term.variable == names[axis])?.coefficient.residue else 0
    })

    points.retain(point => (dot(normal, point) + difference.constant.residue) % 3 == 0)
  }

  points
}

// Returns the points that agree with one of these along each of the axes.
fn agreeing(points: Set<Point>, axes: [Axis]) -> Set<Point> {
  seen = Set.of(points.map(point => axes.map(axis => point[axis])))
  Set.of(space().filter(point => seen.has(axes.map(axis => point[axis]))))
}

test "any list of names is kept or forgotten as the points say" (set: Drawn, chosen: Axes) {
  shadow = set.flat().project(named(chosen))
  expect shadow.variables() == Set.of(named(chosen)).keys().sorted()
  expect points_of(shadow) == agreeing(set.points(), chosen)

  freed = set.flat().forget(named(chosen))
  expect freed.variables() == names.sorted()
  expect points_of(freed) == agreeing(set.points(), all_axes.filter(axis => not chosen.has(axis)))
}

test "a map of five variables moves a set as it does the points" (set: Drawn, rows: [Row; 5]) {
  map = LinearMap(
    names,
    all_axes.map(
      axis => (names[axis], to_expression(rows[axis].coefficients, rows[axis].constant))
    ),
  )

  moves = Map.of(space(), point => {
    (point, point_by(axis => dot(rows[axis].coefficients, point) + rows[axis].constant))
  })

  points = set.points()
  expect points_of(set.flat().image(map)) == Set.of(points.map(point => moves[point]))
  expect points_of(set.flat().preimage(map))
    == Set.of(space().filter(point => points.has(moves[point])))
}

test "what's read off a set of five variables is what its points say" (set: Drawn, probe: Point) {
  (flat, points) = (set.flat(), set.points())
  expect 3.pow(try flat.dimension()) == points.size
  expect flat.directions().size == flat.dimension()
  expect Flat.from_points(names, [try flat.point()], flat.directions()) == flat
  expect Flat.from_points(names, points.map(point => to_coordinates(point))) == flat
  expect flat.has(to_coordinates(probe)) == points.has(probe)
  expect flat.has(to_coordinates(set.through))

  fixed = all_axes.filter(axis => points.all(point => point[axis] == set.through[axis]))
  expect flat.fixed() == coordinates<Mod3>(fixed.map(axis => (names[axis], Int(set.through[axis]))))
}

fn first_repeat(axes: [Axis]) -> VariableError? {
  for at, axis in axes {
    if axes[..at].has(axis) { return :repeated(names[axis]) }
  }

  none
}

test "a map is refused exactly when it defines a name twice" (defined: Axes) {
  outputs = named(defined).map(name => (name, Expression<Mod3>.variable(name)))
  expect refusal_of(() => LinearMap(names, outputs)) == first_repeat(defined)
  expect refusal_of(() => LinearMap.assignment(names, outputs)) == first_repeat(defined)
}

test "a wrong or missing name is refused wherever it stands" {
  odd = names[each(0..5)]
  others = names.filter(name => name != odd)
  (wide, narrow) = (Flat<Mod3>.everything(names), Flat<Mod3>.everything(others))
  unknown = VariableError.unknown(odd)
  expect refusal_of(() => narrow.project(names)) == unknown
  expect refusal_of(() => narrow.forget(names)) == unknown

  unchanged = LinearMap<Mod3>.assignment(others, [])
  expect refusal_of(() => wide.image(unchanged)) == unknown
  expect refusal_of(() => wide.preimage(unchanged)) == unknown
  expect refusal_of(() => LinearMap(others, [(odd, Expression<Mod3>.variable(odd))])) == unknown

  expect refusal_of(() => narrow.has(to_coordinates([0; 5]))) == unknown
  expect refusal_of(() => wide.has(coordinates(others.map(name => (name, 0)))))
    == VariableError.missing(odd)
}
