// Over a finite field, a set can be a list of its points. These tests work out each operation from
// its definition on such lists, with plain Ints, and compare that with the package.
import subspaces {
  Coordinates, Equation, Expression, Field, Flat, LinearMap, Modular, Solution, Term, coordinates,
}
import ./helpers { xyz }

type Point = [Int; 3]
pub type Points = Set<Point>

// The coefficients of x, y and z, and then a constant. As an equation, it says that their sum is 0.
pub type Row = [Int; 4]

pub fn point_by(coordinate: fn(Int) -> Int) -> Point {
  [coordinate(0), coordinate(1), coordinate(2)]
}

pub fn space(p: Int) -> Points {
  Set.of(List.filled_by(Size(p * p * p), n => [n % p, n / p % p, n / p / p]))
}

fn evaluate(p: Int, row: Row, point: Point) -> Int {
  (row[0] * point[0] + row[1] * point[1] + row[2] * point[2] + row[3]).floor_mod(p)
}

pub fn satisfying(p: Int, points: Points, rows: [Row]) -> Points {
  points.filter(point => rows.all(row => evaluate(p, row, point) == 0))
}

pub fn apply(p: Int, rows: [Row], point: Point) -> Point {
  point_by(i => evaluate(p, rows[i], point))
}

// Returns the points that are reached by moving along a direction any number of times.
pub fn swept(p: Int, points: Points, direction: Point) -> Points {
  var reached = Points()
  for point in points {
    for times in 0..p {
      reached.add(point_by(i => (point[i] + times * direction[i]).floor_mod(p)))
    }
  }

  reached
}

// A flat that has two points has to run along their difference, and this adds nothing else.
pub fn hull(p: Int, points: Points) -> Points {
  origin = points.keys().first() else return points
  var reached = Set.of([origin])
  for point in points {
    if not reached.has(point) {
      reached = swept(p, reached, point_by(i => point[i] - origin[i]))
    }
  }

  reached
}

fn to_coordinates<p>(point: Point) -> Coordinates<Modular<p>> {
  coordinates([("x", point[0]), ("y", point[1]), ("z", point[2])])
}

pub fn to_expression<p>(row: Row) -> Expression<Modular<p>> {
  terms = [0, 1, 2].map(i => Term { coefficient: Modular<p>.from_int(row[i]), variable: xyz[i] })
  Expression(terms, Modular<p>.from_int(row[3]))
}

pub fn to_equations<p>(rows: [Row]) -> List<Equation<Modular<p>>> {
  rows.map(row => Equation { difference: to_expression<p>(row) })
}

fn to_map<p>(rows: [Row]) -> LinearMap<Modular<p>> {
  LinearMap(xyz, [0, 1, 2].map(i => (xyz[i], to_expression<p>(rows[i]))))
}

fn to_flat<p>(points: Points) -> Flat<Modular<p>> {
  Flat.from_points(xyz, points.map(point => to_coordinates<p>(point)))
}

fn to_row<p>(expression: Expression<Modular<p>>) -> Row {
  var row = [0, 0, 0, expression.constant.residue]
  for term in expression.terms {
    row[xyz.find(term.variable) else never] = term.coefficient.residue
  }

  row
}

pub fn rows_of<p>(flat: Flat<Modular<p>>) -> List<Row> {
  flat.equations().map(equation => to_row(equation.difference))
}

fn expect_same_set<p>(flat: Flat<Modular<p>>, points: Points) {
  expect satisfying(p, space(p), rows_of(flat)) == points
  expect flat == to_flat<p>(points)
  expect (flat.dimension().map(dimension => p.pow(dimension)) else 0) == points.size
  expect Flat.from_points(xyz, flat.point().map(point => [point].list()) else [], flat.directions())
    == flat
  for i, name in xyz {
    values = Set.of(points.map(point => point[i])).keys()
    expect flat.fixed().get(name)?.residue == if values is [only] { some(only) } else { none }
  }
}

fn expect_same_answers<p>(flat: Flat<Modular<p>>, points: Points, row: Row) {
  values = Set.of(points.map(point => evaluate(p, row, point))).keys()
  expression = to_expression<p>(row)
  expect flat.value_of(expression)?.residue == if values is [only] { some(only) } else { none }
  expect flat.implies(Equation { difference: expression }) == values.all(value => value == 0)
  simplified = to_row(flat.simplify(expression))
  expect points.all(point => evaluate(p, simplified, point) == evaluate(p, row, point))

  probe = point_by(i => row[i].floor_mod(p))
  expect flat.has(to_coordinates<p>(probe)) == points.has(probe)
}

// Checks that a contradiction adds up, that it needs each equation, and that none ends earlier.
pub fn expect_explained<p>(solution: Solution<Modular<p>>, rows: [Row]) {
  expect (solution.contradiction is not none) == solution.flat.is_empty()
  reason = solution.contradiction else return
  used = reason.multiples.map(multiple => rows[multiple.position])
  for i in 0..4 {
    total = reason.multiples.sum(multiple => multiple.factor.residue * rows[multiple.position][i])
    expect total.floor_mod(p) == if i == 3 { p - 1 } else { 0 }
  }

  for i in 0..used.size {
    expect not satisfying(p, space(p), used[..i] + used[i + 1..]).is_empty()
  }

  last = reason.multiples.map(multiple => multiple.position).max() else never
  expect not satisfying(p, space(p), rows[..last]).is_empty()
}

type Digit = Int where 0 <= it < 5
pub type DrawnRow = [Digit; 4]
type DrawnRows = List<DrawnRow> where it.size <= 5
pub type FewRows = List<DrawnRow> where it.size <= 3
type Axis = x | y | z

type Step =
  | solve(DrawnRows)
  | constrain(FewRows)
  | span(DrawnRows)
  | project_away(Axis)
  | image([DrawnRow; 3])
  | preimage([DrawnRow; 3])

type Steps = List<(Step, DrawnRow)> where it.size <= 8

pub fn plain(row: DrawnRow) -> Row { [row[0], row[1], row[2], row[3]] }

fn run_steps<p>(steps: Steps) {
  var flat = Flat<Modular<p>>.everything(xyz), points = space(p)
  for (step, probe) in steps {
    match step {
      :solve(drawn) => {
        rows = drawn.map(plain)
        solution = Flat.solve(xyz, to_equations<p>(rows))
        expect_explained(solution, rows)
        (flat, points) = (solution.flat, satisfying(p, space(p), rows))
      }
      :constrain(drawn) => {
        rows = drawn.map(plain)
        solution = flat.constrain(to_equations<p>(rows))
        expect_explained(solution, rows_of(flat) + rows)
        (flat, points) = (solution.flat, satisfying(p, points, rows))
      }
      :span(drawn) => {
        rows = drawn.map(plain)
        flat = flat.span(Flat.solve(xyz, to_equations<p>(rows)).flat)
        points = hull(p, points.union(satisfying(p, space(p), rows)))
      }
      :project_away(axis) => {
        shadow = flat.project(xyz.filter(name => name != axis.name))
        flat = flat.forget([axis.name])
        expect shadow.extend(xyz) == flat and shadow.variables().size == 2
        points = swept(p, points, point_by(i => Int(i == Int(axis))))
      }
      :image(drawn) => {
        rows = drawn.map(plain)
        flat = flat.image(to_map<p>(rows))
        points = Set.of(points.map(point => apply(p, rows, point)))
      }
      :preimage(drawn) => {
        rows = drawn.map(plain)
        flat = flat.preimage(to_map<p>(rows))
        points = space(p).filter(point => points.has(apply(p, rows, point)))
      }
    }

    expect_same_set(flat, points)
    expect_same_answers(flat, points, plain(probe))
  }
}

test "modulo 2, each operation agrees with a list of points" (steps: Steps) { run_steps<2>(steps) }

test "modulo 5, each operation agrees with a list of points" (steps: Steps) { run_steps<5>(steps) }

// Returns each flat of the space once, by adding a point at a time to the empty set.
pub fn every_flat(p: Int) -> List<Points> {
  var found = [Points()].list(), next = 0
  while next < found.size {
    for point in space(p) {
      _ = found.push_unique(hull(p, found[next].union(Set.of([point]))))
    }

    next += 1
  }

  found
}

test "every pair of flats in three variables modulo 3 meets and spans as its points do" {
  set_time_limit(120s)
  sets = every_flat(3)
  expect sets.size == 1 + 27 + 117 + 39 + 1
  flats = sets.map(points => to_flat<3>(points))
  for i, a in flats {
    expect_same_set(a, sets[i])
    for j, b in flats {
      expect (a == b) == (i == j)
      expect a.contains(b) == sets[i].has_all(sets[j])

      meeting = a.intersect(b)
      expect meeting.flat == flats[try sets.find(sets[i].intersection(sets[j]))]
      expect_explained(meeting, rows_of(a) + rows_of(b))

      // The sets were found in order of size, so the first that has both is the smallest.
      smallest = try sets.find_where(each => each.has_all(sets[i]) and each.has_all(sets[j]))
      expect a.span(b) == flats[smallest]
    }
  }
}

// The variables that start no equation.
fn free_names<p>(flat: Flat<Modular<p>>) -> List<Text> {
  leading = flat.equations().filter_map(equation => equation.difference.terms.first()?.variable)
  xyz.filter(name => not leading.has(name))
}

test "every flat modulo 3 has a direction for each free variable, and a point where those are 0" {
  for points in every_flat(3).filter(each => not each.is_empty()) {
    flat = to_flat<3>(points)
    free = free_names(flat)
    point = try flat.point()
    expect free.all(name => point[name].is_zero())
    expect 3.pow(flat.directions().size) == points.size
    for i, direction in flat.directions() {
      expect direction.all((_, value) => not value.is_zero())
      for j, name in free { expect (direction.get(name)?.residue else 0) == Int(i == j) }
    }
  }
}

test "on every flat modulo 3, expressions simplify alike exactly when they agree at each point" {
  set_time_limit(120s)
  rows: List<Row> = List.filled_by(81, n => [n % 3, n / 3 % 3, n / 9 % 3, n / 27])
  for points in every_flat(3) {
    flat = to_flat<3>(points)
    var form_by_values = Map<List<Int>, Row>()
    for row in rows {
      form = to_row(flat.simplify(to_expression<3>(row)))
      values = points.map(point => evaluate(3, row, point))
      expect points.map(point => evaluate(3, form, point)) == values
      expect form_by_values.get_or_insert(values, form) == form
    }
  }
}
