// Times large sparse and dense systems, and panics at a wrong answer.
import random
import subspaces { Equation, Expression, Field, Flat, LinearMap, Modular, Rational, Term }
import ./support/names { name, names }
import ./support/timing { confirm_timed }

const sparse_size = 10_000

fn gap(low: Int, high: Int, size: Int) -> Equation {
  Equation.parse("{name(high)} - {name(low)} = {size}")
}

// In each of these systems, variable n is n more than the first.
fn time_sparse() {
  variables = names(sparse_size)
  last = sparse_size - 1
  chain = List.filled_by(last, n => gap(n, n + 1, 1))
  star = List.filled_by(last, n => gap(0, n + 1, n + 1))
  grid = chain + List.filled_by(sparse_size - 100, n => gap(n, n + 100, 100))
  clash = [gap(0, last, 0)].list()
  line = Flat.solve(variables, chain).flat
  point = line.constrain([Equation.parse("{name(0)} = 0")]).flat
  step = LinearMap.assignment(variables, [(name(last), Expression.parse("2*{name(0)}"))])

  Console.print("{sparse_size} variables, sparse")
  confirm_timed("  solve a chain", () => Flat.solve(variables, chain).flat.dimension() == 1)
  confirm_timed("  solve a star", () => Flat.solve(variables, star).flat == line)
  confirm_timed("  solve a grid", () => Flat.solve(variables, grid).flat == line)
  confirm_timed(
    "  explain a chain's conflict",
    () => Flat.solve(variables, chain + clash).flat.is_empty(),
  )
  confirm_timed(
    "  explain a star's conflict",
    () => Flat.solve(variables, star + clash).flat.is_empty(),
  )
  confirm_timed(
    "  explain a grid's conflict",
    () => Flat.solve(variables, grid + clash).flat.is_empty(),
  )
  confirm_timed("  intersect", () => line.intersect(point).flat == point)
  confirm_timed("  span", () => point.span(line) == line)
  confirm_timed(
    "  span with the whole space",
    () => line.span(Flat.everything(variables)).dimension() == sparse_size,
  )
  confirm_timed("  project", () => line.project(variables[..sparse_size / 2]).dimension() == 1)
  confirm_timed("  image", () => line.image(step).dimension() == 1)
  confirm_timed("  preimage", () => line.preimage(step).dimension() == 1)
}

fn random_equations<F: Field>(variables: [Text], count: Size) -> List<Equation<F>> {
  var rng = random.new(1)
  List.filled_by(count, _ => {
    terms = variables.map(variable => Term { coefficient: F.from_int(rng.below(19) - 9), variable })
    Equation { difference: Expression(terms, F.from_int(rng.below(19) - 9)) }
  })
}

fn time_dense<F: Field>(field: Str, size: Size) {
  variables = names(size)
  equations = random_equations<F>(variables, size + 1)
  half = Size(size / 2)
  a = Flat.solve(variables, equations[..half]).flat
  b = Flat.solve(variables, equations[1..=half]).flat

  Console.print("{size} variables, dense, {field}")
  confirm_timed("  solve", () => Flat.solve(variables, equations[..size]).flat.dimension() == 0)
  confirm_timed("  explain a conflict", () => Flat.solve(variables, equations).flat.is_empty())
  confirm_timed("  intersect", () => a.intersect(b).flat.dimension() == size - half - 1)
  confirm_timed("  span", () => a.span(b) == Flat.solve(variables, equations[1..half]).flat)
}

fn main() {
  time_sparse()
  time_dense<Rational>("rational", 100)
  time_dense<Modular<2_147_483_647>>("modulo 2^31 - 1", 500)
}
