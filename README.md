# subspaces
A Stet package that makes the solutions of some linear equations a value. A `Flat` is a point, a line, a plane and so on, or the empty set, over named variables and an exact field. Equal sets are stored identically, so `==` compares sets and a flat can be a Map's key.

Add it to a project with `stet add DIR geometry/subspaces`, where DIR is this folder. Then:

```stet
import geometry/subspaces { Equation, Expression, Flat, LinearMap, Rational, coordinates }

fn main() {
  xy: List<Text> = ["x", "y"]
  line = Flat.solve(xy, Equation.parse_list("2*x + 2*y = 6")).flat
  Console.print("{line}")  // {x, y | x + y = 3}

  a = coordinates<Rational>([("x", 3), ("y", 0)])
  b = coordinates<Rational>([("x", 0), ("y", 3)])
  Console.print("{Flat.from_points(xy, [a, b]) == line}")  // true

  shift = LinearMap.assignment(xy, [("x", Expression.parse("x + 1"))])
  parallel = line.image(shift)
  Console.print("{line.span(parallel) == Flat.everything(xy)}")  // true

  if line.intersect(parallel).contradiction is some(reason) {
    Console.print("{reason}")  // -1 * (x + y = 3) + 1 * (x + y = 4) gives 0 = 1
  }
}
```
demo/main.stet goes on from there. It finds a loop's invariants, and says which of a drawing's constraints conflict.

## Calls
| To make a set | |
|-|-|
| `Flat.solve(variables, equations)` | The solutions of the equations, as a `Solution` |
| `Flat.from_points(variables, points, directions)` | The smallest flat through the points that runs along the directions, if you give any |
| `Flat.everything(variables)`, `Flat.empty(variables)` | The whole space, and no points |
| `a.intersect(b)`, `a.constrain(equations)` | What both allow, as a `Solution` |
| `a.span(b)` | The smallest flat that contains both |
| `a.project(variables)` | The values that just those variables can take together |
| `a.extend(variables)`, `a.forget(variables)` | Adds free variables, or sets some free |
| `a.image(map)`, `a.preimage(map)` | Pushes a set forward or pulls it back through `LinearMap(inputs, outputs)` or `LinearMap.assignment(variables, changes)` |

| To read a set | |
|-|-|
| `variables()`, `is_empty()`, `dimension()` | The empty set's dimension is none |
| `equations()` | The canonical equations. Every relation that holds is a combination of them |
| `implies(equation)` | Whether one relation holds |
| `fixed()`, `value_of(expression)` | The variables that have just one value, and the same for an expression |
| `simplify(expression)` | One form for all the expressions that agree on the set |
| `point()`, `directions()` | A point, and a basis of the directions |
| `has(point)`, `contains(other)` | Whether a point or a set is inside |

A `Solution` has the `flat` and, exactly when that's empty, a `contradiction`. Its `multiples` give each equation that takes part, its position and its factor. They add up to `0 = 1`, and none could be left out. For two sets, the positions are in `a.equations() + b.equations()`.

**Variables.** A set leaves free any variable that it doesn't have, so `intersect`, `span` and `contains` work over the variables of both. `==` is true only of sets that have the same variables. Elsewhere, a name that isn't one of the set's or the map's fails with a `VariableError`. A point or a direction is a Map from names to numbers.

**Equations** can be parsed from text such as `2*x - y/3 = z + 0.25`, which has no parentheses and needs its `*`. You can also build them, with `Equation(left, right)` and `Expression(terms, constant)`, and then a name can be any text.

**Fields.** Numbers are `Rational` unless you name another field, as in `Equation<Modular<2>>.parse(…)`. `Modular<p>` takes a prime below 2^48, and panics if it isn't prime. Your own type can be a `Field` too, as in tests/fields.tests. Import `Field` to call `add`, `sub`, `mul` and `div` on numbers.

**Speed.** Rows are sparse. In test/large_systems.stet, an operation on 10,000 variables with short equations takes from 10 ms to half a second. A dense system of 100 rational equations takes half a second, as its fractions grow, and one of 500 modulo a prime takes 0.2 s. Explaining a dense conflict takes about twice as long. Each operation makes a new set, so add equations in batches where you can.

## What's proved, checked and tested
**Proved,** for calls that return:
- Adding, negating, multiplying or inverting fractions gives the exact value. So does adding, negating or multiplying modulo 3 or 2^31 - 1.
- A set's stored rows are in reduced row echelon form, with no zeros stored, over names that are sorted and distinct. That's their shape. That they describe the right set is only tested.
- A `Solution` has a contradiction exactly when its flat says that it's empty, and one from `solve` quotes the equations that were given, at their positions.

**Checked on every call:** a contradiction adds up to `0 = 1`, by arithmetic apart from the elimination. So `solve`, `constrain` and `intersect` would panic rather than call a set empty that isn't.

**Only tested:**
- That each operation gives the right set, that equal sets are stored identically, that a span is the smallest flat, that what you read off is true and complete, and that a contradiction has no needless equation. These are compared with plain lists of points: for intersection, span and containment on every pair of the 185 flats in three variables modulo 3, and for the other operations on generated steps modulo 2 and 5. Over the rationals, there are examples and generated tests of laws such as the dimension formula.
- That fractions are in lowest terms, inverses modulo `p`, arithmetic modulo other primes, the test for primes, parsing and printing.

Nothing checks that a field of your own obeys the laws of a field.
