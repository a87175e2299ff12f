// Far more points or equations than a set needs have to cost no more at once than in pieces.
import random
import subspaces { Coordinates, Equation, Expression, Field, Flat, Rational, Term, coordinates }
import ./support/answers { confirm, outline }
import ./support/names { name, names }
import ./support/timing { measured, timed, timed_against }

fn to_point(values: [Int]) -> Coordinates {
  coordinates(List.filled_by(values.size, n => (name(n), values[n])))
}

fn recorded_state(edit rng: random.Rng) -> List<Int> {
  free = List.filled_by(98, _ => Int(rng.below(1_000)))
  free + [4 * free[2] + 8, free[0] + free[1]]
}

fn small_numbers(count: Size, edit rng: random.Rng) -> List<Int> {
  List.filled_by(count, _ => rng.below(19) - 9)
}

fn equation_through(values: [Int], coefficients: [Int]) -> Equation {
  var terms = List<Term>(), total = 0
  for n, coefficient in coefficients {
    terms.push(Term { coefficient: Rational(coefficient), variable: name(n) })
    total += coefficient * values[n]
  }

  Equation { difference: Expression(terms, Rational(-total)) }
}

fn time_states(edit rng: random.Rng) {
  laws = Equation<Rational>.parse_list("v00000 + v00001 - v00099 = 0, v00002 - 1/4*v00098 = -2")
  var points = List.filled_by(10_000, _ => to_point(recorded_state(edit rng)))
  set = timed("span 10,000 states", 7s, () => Flat.from_points(names(100), points))
  confirm(set.equations() == laws)

  points[9_999]["v00099"] = points[9_999]["v00099"].add(Rational(1))
  wider = timed("  when the last breaks a law", 7s, () => Flat.from_points(names(100), points))
  confirm(wider.equations() == laws[1..])
}

fn time_equations(edit rng: random.Rng) {
  state = recorded_state(edit rng)
  var equations = List.filled_by(2_000, _ => equation_through(state, small_numbers(100, edit rng)))
  solved = timed("solve 2,000 equations", 3s, () => Flat.solve(names(100), equations))
  confirm(solved.flat == Flat.from_points(names(100), [to_point(state)]))

  equations.push(Equation(equations[0].difference, Expression.number(Rational(1))))
  conflict = timed("  with a conflict at the end", 5s, () => Flat.solve(names(100), equations))
  confirm(outline(conflict) == "0: -1, 2000: 1")

  chain =
    List.filled_by(5_000, n => Equation<Rational>.parse("{name(n + 100)} = {name(n + 101)} + 1"))
  mixed = timed("  after 5,000 short ones", 12s, () => Flat.solve(names(5_101), chain + equations))
  confirm(mixed.contradiction?.multiples.size == 2)
}

// Draws many rows that span few dimensions, and may each come several times running.
fn drawn_rows(edit rng: random.Rng) -> List<List<Int>> {
  rank = 30 + rng.below(20)
  sums = List.filled_by(rng.below(200), _ => (rng.below(rank), rng.below(rank)))
  repeats = 1 + rng.below(4)
  var rows = List<List<Int>>()
  for _ in 0..1_000 / repeats {
    free = small_numbers(rank, edit rng)
    rows.grow_by(repeats, free + sums.map(((a, b)) => free[a] + free[b]))
  }

  rows
}

fn time_drawn_points(rows: [List<Int>]) {
  variables = names(rows[0].size)
  points = rows.map(row => to_point(row))
  var set = Flat<Rational>.empty(variables)
  (_, in_pieces) = measured(() => {
    for point in points { set = set.span(Flat.from_points(variables, [point])) }
  })

  timed_against(
    "span points over {variables.size} variables ({in_pieces.ms()} ms in pieces)",
    in_pieces * 2,
    () => { confirm(Flat.from_points(variables, points) == set) },
  )
}

fn time_drawn_equations(rows: [List<Int>], edit rng: random.Rng) {
  variables = names(rows[0].size)
  var equations = rows.map(row => equation_through(rows[0], row))
  var set = Flat<Rational>.everything(variables)
  (_, in_pieces) = measured(() => {
    for piece in equations.chunks(20) { set = set.constrain(piece).flat }
  })

  timed_against("  solve them as equations ({in_pieces.ms()} ms in pieces)", in_pieces * 3, () => {
    confirm(Flat.solve(variables, equations).flat == set)
  })

  at = equations.size - 1 - rng.below(equations.size / 2)
  equations[at] = Equation(equations[at].difference, Expression.number(Rational(1)))
  timed_against("  with a conflict at {at}", in_pieces * 10, () => {
    confirm(Flat.solve(variables, equations).contradiction?.multiples.last()?.position == at)
  })
}

fn main() {
  var rng = random.new(1)
  for _ in 0..6 {
    rows = drawn_rows(edit rng)
    time_drawn_points(rows)
    time_drawn_equations(rows, edit rng)
  }

  time_equations(edit rng)
  time_states(edit rng)
}
