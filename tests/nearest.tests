import random
import subspaces {
  Coordinates, Equation, Expression, Field, Flat, Rational, Term, coordinates, nearest, nearest_to,
}
import ./helpers { flat, xyz }

fn wish_for(set: Flat, wishes: Str) -> Flat { nearest(set, Equation.parse_list(wishes)) }

test "a dragged box follows the pointer, and then stays near its old point" {
  box = flat(
    ["center", "left", "right", "width"],
    "width = right - left, center = left/2 + right/2",
  )
  before = coordinates<Rational>([("center", 20), ("left", 10), ("right", 30), ("width", 20)])
  dragged = wish_for(box, "left = 16")
  expect "{dragged}"
    == `{center, left, right, width | center - 1/2*width = 16, left = 16, right - width = 16}`
  expect "{nearest_to(dragged, before)}"
    == `{center, left, right, width | center = 24, left = 16, right = 32, width = 16}`
  expect "{nearest_to(wish_for(dragged, "width = 20"), before)}"
    == `{center, left, right, width | center = 26, left = 16, right = 36, width = 20}`
}

fn nearest_in_plane(wishes: Str) -> Text { "{wish_for(flat(xyz, "x + y = 3"), wishes)}" }

test nearest_in_plane {
  "x = 0, y = 0"        => `{x, y, z | x = 3/2, y = 3/2}`
  "2*x = 0, y = 0"      => `{x, y, z | x = 3/5, y = 12/5}`
  "x = 0, x = 0, y = 0" => `{x, y, z | x = 1, y = 2}`
  "z = 1, z = 2"        => `{x, y, z | x + y = 3, z = 3/2}`
  "x + y = 7"           => `{x, y, z | x + y = 3}`
  "0 = 1"               => `{x, y, z | x + y = 3}`
  "0 = 0"               => `{x, y, z | x + y = 3}`
  ""                    => `{x, y, z | x + y = 3}`
}

test "values are wishes for just the variables that they name" {
  plane = flat(xyz, "x + y = 3")
  expect "{nearest_to(plane, coordinates([("x", 0), ("y", 0)]))}" == `{x, y, z | x = 3/2, y = 3/2}`
  expect nearest_to(plane, coordinates([])) == plane
}

test "values whose sum is too great each give up the same amount" {
  variables: List<Text> = ["a", "b", "c", "d", "e", "f", "g", "h"]
  set = flat(variables, "a + b + c + d + e + f + g + h = 0")
  values = coordinates<Rational>(List.filled_by(8, n => (variables[n], n + 1)))
  expect "{nearest_to(set, values)}"
    == `{a, b, c, d, e, f, g, h | a = -7/2, b = -5/2, c = -3/2, d = -1/2,`
      + ` e = 1/2, f = 3/2, g = 5/2, h = 7/2}`
}

test "the empty set and a single point are their own nearest parts" {
  set = each(Flat<Rational>.empty(["x"]), flat(["x"], "x = 5"))
  expect wish_for(set, each("x = 1", "")) == set
  expect wish_for(Flat.everything([]), "0 = 1") == Flat.everything([])
}

test "an unknown variable fails, even on the empty set" {
  set = each(flat(xyz, "x + y = 3"), Flat<Rational>.empty(["x"]))
  expect wish_for(set, "x = 1, w = 1") fails :unknown("w")
  expect nearest_to(set, coordinates([("w", 0)])) fails :unknown("w")
}

const names: List<Text> = ["a", "b", "c", "d", "e"]

// Small coefficients often repeat and cancel, and leave some directions that no wish cares about.
type Coefficient = Int where -2 <= it <= 2
type Rows = List<([Coefficient; 5], Int)> where it.size <= 6

fn to_equations(rows: Rows) -> List<Equation> {
  rows.map(((row, constant)) => {
    terms = List.filled_by(5, i => Term { coefficient: Rational(row[i]), variable: names[i] })
    Equation { difference: Expression(terms, Rational(constant, 3)) }
  })
}

fn change_along(wish: Equation, direction: Coordinates) -> Rational {
  var total = Rational(0)
  for term in wish.difference.terms {
    total = total.add(term.coefficient.mul(direction.get(term.variable) else Rational(0)))
  }

  total
}

fn squared_misses(wishes: [Equation], point: Coordinates) -> Rational {
  var total = Rational(0)
  for wish in wishes {
    miss = change_along(wish, point).add(wish.difference.constant)
    total = total.add(miss.mul(miss))
  }

  total
}

fn part_with_no_slope(set: Flat, wishes: [Equation]) -> Flat {
  slopes = set.directions().map(direction => {
    parts = wishes.map(wish => wish.difference.scaled(change_along(wish, direction)))
    Equation { difference: Expression.sum(parts) }
  })

  set.constrain(slopes).flat
}

test "the nearest part is where the sum of squares has no slope" (given: Rows, wished: Rows) {
  set = Flat.solve(names, to_equations(given)).flat
  wishes = to_equations(wished)
  expect nearest(set, wishes) == part_with_no_slope(set, wishes)
}

fn drawn_equations(
  variables: [Text],
  count: Size,
  length: Size,
  edit rng: random.Rng,
) -> List<Equation> {
  List.filled_by(count, _ => {
    terms = List.filled_by(length, _ => {
      Term {
        coefficient: Rational(rng.below(5) - 2),
        variable: variables[rng.below(variables.size)],
      }
    })

    Equation { difference: Expression(terms, Rational(rng.below(9))) }
  })
}

test "long wishes among short ones leave no slope either" (seed: u32) {
  var rng = random.new(seed)
  variables = List.filled_by(30, n => "x{n}")
  set = Flat.solve(variables, drawn_equations(variables, rng.below(3), 4, edit rng)).flat
  long = drawn_equations(variables, 1 + rng.below(3), 200, edit rng)
  wishes = long + drawn_equations(variables, rng.below(60), 1, edit rng)
  expect nearest(set, wishes) == part_with_no_slope(set, wishes)
}

test "no point misses by less, and those that miss by as little are kept" (
  given: Rows,
  wished: Rows,
  moves: [Coefficient; 5],
) {
  set = Flat.solve(names, to_equations(given)).flat
  wishes = to_equations(wished)
  part = nearest(set, wishes)
  expect set.contains(part) and part.is_empty() == set.is_empty()

  var point = part.point() else return
  least = squared_misses(wishes, point)
  for at, direction in set.directions() {
    for name, value in direction {
      point[name] = point[name].add(value.mul(Rational(moves[at], 7)))
    }

    excess = squared_misses(wishes, point).sub(least)
    expect excess.numerator().sign() == if part.has(point) { 0 } else { 1 }
  }
}
