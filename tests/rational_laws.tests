// The rationals can't be listed, so these test the laws that relate the operations.
import subspaces { Coordinates, Equation, Expression, Field, Flat, Rational, coordinates }

const names: List<Text> = ["a", "b", "c", "d", "e"]

// These are any Ints, so elimination soon outgrows 64 bits.
type Rows = List<[Int; 5]> where it.size <= 4

fn to_points(rows: Rows) -> List<Coordinates> {
  rows.map(row => coordinates<Rational>(List.filled_by(5, i => (names[i], row[i]))))
}

fn value_at(expression: Expression, point: Coordinates) -> Rational {
  var total = expression.constant
  for term in expression.terms {
    total = total.add(term.coefficient.mul(point[term.variable]))
  }

  total
}

test "points satisfy their flat's equations, however those are mixed" (rows: Rows, factor: Int) {
  flat = Flat.from_points(names, to_points(rows))
  var mixed = List<Equation>(), running = Expression.number(Rational(0))
  for equation in flat.equations() {
    expect to_points(rows).all(point => value_at(equation.difference, point).is_zero())
    running = running.scaled(Rational(factor, 7)).add(equation.difference)
    mixed.push(Equation { difference: running })
  }

  expect Flat.solve(names, mixed.reversed()).flat == flat
  expect (flat.dimension() else -1) < rows.size
}

test "flats that share a point obey the dimension formula" (
  shared: [Int; 5],
  left: Rows,
  right: Rows,
) {
  a = Flat.from_points(names, to_points([shared]) + to_points(left))
  b = Flat.from_points(names, to_points([shared]) + to_points(right))
  span = a.span(b)
  meeting = a.intersect(b).flat
  expect span == Flat.from_points(names, to_points(right) + to_points(left) + to_points([shared]))
  expect a.contains(meeting) and b.contains(meeting)
  expect (try span.dimension()) + (try meeting.dimension())
    == (try a.dimension()) + (try b.dimension())
}

test "a contradiction adds up to 0 = 1" (left: Rows, right: Rows) {
  a = Flat.from_points(names, to_points(left))
  b = Flat.from_points(names, to_points(right))
  reason = a.intersect(b).contradiction else return
  equations = a.equations() + b.equations()
  var total = Expression.number(Rational(0))
  for multiple in reason.multiples {
    total = total.add(equations[multiple.position].difference.scaled(multiple.factor))
  }

  expect "{Equation { difference: total }}" == "0 = 1"
}
