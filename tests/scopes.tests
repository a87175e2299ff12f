// Compares sets and maps that have different variables with lists of points. A set over just some
// of x, y and z stands for all the points whose other coordinates are anything.
import subspaces { Expression, Field, Flat, LinearMap, Modular, VariableError }
import ./helpers { refusal_of, xyz }
import ./model {
  DrawnRow, FewRows, Points, Row, apply, every_flat, expect_explained, hull, plain, point_by,
  rows_of, satisfying, space, swept, to_equations, to_expression,
}

// Says which of x, y and z are variables.
type Scope = [Bool; 3]

fn names(scope: Scope) -> List<Text> { [0, 1, 2].filter(i => scope[i]).map(i => xyz[i]) }

fn both(a: Scope, b: Scope) -> Scope { [a[0] or b[0], a[1] or b[1], a[2] or b[2]] }

fn others(scope: Scope) -> Scope { [not scope[0], not scope[1], not scope[2]] }

// Returns the refusal of the first variable that's used and isn't known, if there is one.
fn refusal(used: Scope, known: Scope) -> VariableError? {
  :unknown(try names(used).first_where(name => not names(known).has(name)))
}

// Leaves out the terms whose variables aren't in the scope.
fn within(scope: Scope, drawn: DrawnRow) -> Row {
  var row = plain(drawn)
  for i in 0..3 {
    if not scope[i] { row[i] = 0 }
  }

  row
}

fn freed(p: Int, points: Points, free: Scope) -> Points {
  var reached = copy points
  for axis in 0..3 {
    if free[axis] { reached = swept(p, reached, point_by(i => Int(i == axis))) }
  }

  reached
}

data Model { scope: Scope, points: Points }

// Describes the set by its points, where the drawn sets are described by equations.
fn Model.flat<p>(self) -> Flat<Modular<p>> {
  Flat.from_points(
    names(@scope),
    @points.map(point => {
      Map.of(names(@scope), name => (name, Modular<p>.from_int(point[xyz.find(name) else never])))
    }),
  )
}

fn expect_matches<p>(flat: Flat<Modular<p>>, scope: Scope, points: Points) {
  expect flat.variables() == names(scope)
  expect satisfying(p, space(p), rows_of(flat)) == points
  expect flat == Model { scope, points }.flat<p>()
}

fn expect_combined<p>(a: Flat<Modular<p>>, left: Model, b: Flat<Modular<p>>, right: Model) {
  scope = both(left.scope, right.scope)
  expect (a == b) == (left == right)
  expect a.contains(b) == left.points.has_all(right.points)
  expect_matches(a.span(b), scope, hull(p, left.points.union(right.points)))

  meeting = a.intersect(b)
  expect_matches(meeting.flat, scope, left.points.intersection(right.points))
  expect_explained(meeting, rows_of(a) + rows_of(b))
}

fn expect_rescoped<p>(flat: Flat<Modular<p>>, model: Model, chosen: Scope) {
  expect_matches(flat.extend(names(chosen)), both(model.scope, chosen), model.points)

  refused = refusal(chosen, model.scope)
  expect refusal_of(() => flat.project(names(chosen))) == refused
  expect refusal_of(() => flat.forget(names(chosen))) == refused
  if refused is not none { return }
  expect_matches(flat.project(names(chosen)), chosen, freed(p, model.points, others(chosen)))
  expect_matches(flat.forget(names(chosen)), model.scope, freed(p, model.points, chosen))
}

// `rows` has one for each of x, y and z, and the map uses those that are its outputs.
fn expect_mapped<p>(
  flat: Flat<Modular<p>>,
  model: Model,
  map: LinearMap<Modular<p>>,
  inputs: Scope,
  outputs: Scope,
  rows: [Row],
) {
  expect refusal_of(() => flat.image(map)) == refusal(model.scope, inputs)
  if refusal(model.scope, inputs) is none {
    reached = Set.of(model.points.map(point => apply(p, rows, point)))
    expect_matches(flat.image(map), outputs, freed(p, reached, others(outputs)))
  }

  expect refusal_of(() => flat.preimage(map)) == refusal(model.scope, outputs)
  if refusal(model.scope, outputs) is none {
    sources = space(p).filter(point => model.points.has(apply(p, rows, point)))
    expect_matches(flat.preimage(map), inputs, sources)
  }
}

fn definitions<p>(defined: Scope, rows: [Row]) -> List<(Text, Expression<Modular<p>>)> {
  [2, 0, 1].filter(i => defined[i]).map(i => (xyz[i], to_expression<p>(rows[i])))
}

fn every_scope() -> List<Scope> {
  List.filled_by(8, n => [n % 2 == 1, n / 2 % 2 == 1, n / 4 == 1])
}

fn every_model(p: Int) -> List<Model> {
  sets = every_flat(p)
  every_scope().flat_map(scope => {
    over_scope = sets.filter(points => freed(p, points, others(scope)) == points)
    over_scope.map(points => Model { scope, points })
  })
}

test "every pair of flats modulo 2 meets and spans as its points do, whatever their variables" {
  set_time_limit(120s)
  models = every_model(2)
  expect models.size == 2 + 3 * 4 + 3 * 12 + 52
  flats = models.map(model => model.flat<2>())
  for i, a in flats {
    for j, b in flats { expect_combined(a, models[i], b, models[j]) }
  }
}

test "every flat modulo 3 gains, loses and forgets any of the variables as its points do" {
  set_time_limit(120s)
  for model in every_model(3) {
    for chosen in every_scope() { expect_rescoped(model.flat<3>(), model, chosen) }
  }
}

test "every flat modulo 2 goes through a map between any variables, or is refused" {
  set_time_limit(120s)
  drawn: [DrawnRow; 3] = [[1, 1, 0, 1], [0, 1, 1, 0], [1, 0, 1, 0]]
  for model in every_model(2) {
    flat = model.flat<2>()
    for inputs in every_scope() {
      rows = drawn.map(row => within(inputs, row))
      for outputs in every_scope() {
        map = LinearMap(names(inputs), definitions<2>(outputs, rows))
        expect_mapped(flat, model, map, inputs, outputs, rows)
      }
    }
  }
}

data Drawn { scope: Scope, rows: FewRows }

fn Drawn.solved(self) -> (Flat<Modular<5>>, Model) {
  rows = @rows.map(row => within(@scope, row))
  flat = Flat.solve(names(@scope), to_equations<5>(rows)).flat
  (flat, Model { scope: @scope, points: satisfying(5, space(5), rows) })
}

test "modulo 5, sets over any variables meet and span as their points do" (
  first: Drawn,
  second: Drawn,
) {
  (a, left) = first.solved()
  (b, right) = second.solved()
  expect_combined(a, left, b, right)
  expect_rescoped(a, left, right.scope)
}

test "modulo 5, a map between any variables moves a set as it does the points" (
  set: Drawn,
  inputs: Scope,
  outputs: Scope,
  drawn: [DrawnRow; 3],
) {
  (flat, model) = set.solved()

  // The wider scopes are the ones that can't be refused.
  for sources in [inputs, both(inputs, set.scope)] {
    rows = drawn.map(row => within(sources, row))
    for targets in [outputs, both(outputs, set.scope)] {
      map = LinearMap(names(sources), definitions<5>(targets, rows))
      expect_mapped(flat, model, map, sources, targets, rows)
    }
  }
}

test "modulo 5, an assignment to any variables moves a set as it does the points" (
  set: Drawn,
  changed: Scope,
  drawn: [DrawnRow; 3],
) {
  (flat, model) = set.solved()
  scope = both(set.scope, changed)
  rows = [0, 1, 2].map(i => {
    if changed[i] { within(scope, drawn[i]) } else { [Int(i == 0), Int(i == 1), Int(i == 2), 0] }
  })

  map = LinearMap.assignment(names(scope), definitions<5>(changed, rows))
  expect_mapped(flat, model, map, scope, scope, rows)
}
