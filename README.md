# subspaces
This Stet package keeps track of all the solutions of some linear equations, as a value that you can compare, combine and ask questions of. It's for people who write program analyzers, which need every linear relation that holds among a program's variables, and constraint-based drawing tools, which need to know what can still move and why a constraint can't be met. It has no inequalities, and its arithmetic is exact: it uses fractions unless you choose another field, such as the integers modulo a prime.

A set of solutions is called a `Flat`. It's a point, a line, a plane and so on, or the empty set, over named variables. However you describe a set, the package rewrites it as the same list of equations, which is called its *canonical* form. So `==` tells you whether two sets over the same variables have the same points, and a set can be a Map's key.

## Getting started
Add the package to your project with `stet add DIR geometry/subspaces`, where DIR is this folder. This program describes one line in two ways, moves it, and asks what the two lines span and why they never meet. The comments show what it prints.

```stet
import geometry/subspaces { Equation, Expression, Flat, LinearMap, Rational, coordinates }

fn main() {
  xy: List<Text> = ["x", "y"]
  line = Flat.solve(xy, Equation.parse_list("2*x + 2*y = 6")).flat
  Console.print("{line}")  // {x, y | x + y = 3}

  a = coordinates<Rational>([("x", 3), ("y", 0)])
  b = coordinates<Rational>([("x", 0), ("y", 3)])
  Console.print("{Flat.from_points(xy, [a, b]) == line}")  // true

  shift = LinearMap.assignment(xy, [("x", Expression.parse("x + 1"))])
  parallel = line.image(shift)
  Console.print("{line.span(parallel) == Flat.everything(xy)}")  // true

  if line.intersect(parallel).contradiction is some(reason) {
    Console.print("{reason}")  // -1 * (x + y = 3) + 1 * (x + y = 4) gives 0 = 1
  }
}
```

If equations come and go one at a time, as in a drawing, keep them under labels in a `System`. It refuses one that conflicts with the others, and says why. To drag something, ask `nearest` for the part of the set that best meets some wishes.

```stet
import geometry/subspaces { Equation, Rational, System, nearest, nearest_to }

fn main() {
  var box = System<Rational>(["left", "right", "width"])
  _ = box.add("edges", Equation.parse("width = right - left"))
  _ = box.add("pin", Equation.parse("left = 10"))
  _ = box.add("size", Equation.parse("width = 20"))
  if box.change("size", Equation.parse("width = 25")) is :changed {
    Console.print("{box.flat()}")  // {left, right, width | left = 10, right = 35, width = 25}
  }

  old_point = box.flat().point() else panic("a system's set is never empty")

  if box.add("move left", Equation.parse("left = 16")) is :refused(reason) {
    // -1/6 * (pin: left = 10) + 1/6 * ("move left": left = 16) gives 0 = 1
    Console.print("{reason}")
  }

  box.remove("pin")

  // The pointer outranks the old point, since it's asked first.
  following = nearest(box.flat(), [Equation.parse("left = 16")])
  moved = nearest_to(following, old_point)
  Console.print("{moved}")  // {left, right, width | left = 16, right = 41, width = 25}
}
```

demo/main.stet goes further. It finds a loop's invariants, and edits and drags a drawing.

## What you can rely on
- **It's proved** that solving and intersecting give exactly the right points, that a span is the smallest flat that contains both sets, that equal sets are stored identically, and that a system's set is exactly the solutions of its constraints.
- **Every call checks** that its contradiction or reason adds up, or that its nearest part is the nearest, and panics rather than give a wrong one.
- **It's only tested** that `from_points`, projections, images and preimages give the right points, that `dimension`, `fixed`, `point` and `directions` are right, and that `parse` reads what your text means.

The proofs cover the rationals and two moduli, and don't rule out a panic or a long wait. Sparse problems with thousands of variables usually take seconds at most, but [some inputs take minutes or gigabytes](#what-takes-minutes-or-gigabytes). The rest of this page has the details of the [calls](#calls), their [speed](#speed) and the [proofs](#proofs-and-tests).

## Calls
### Sets
| To make a set | |
|-|-|
| `Flat.solve(variables, equations)` | The solutions of the equations, as a `Solution` |
| `Flat.from_points(variables, points, directions)` | The smallest flat through the points that runs along the directions, if you give any |
| `Flat.everything(variables)`, `Flat.empty(variables)` | The whole space, and no points |
| `a.intersect(b)`, `a.constrain(equations)` | What both allow, as a `Solution` |
| `a.span(b)` | The smallest flat that contains both |
| `a.project(variables)` | The values that just those variables can take together |
| `a.extend(variables)`, `a.forget(variables)` | Adds free variables, or sets some free |
| `a.image(map)`, `a.preimage(map)` | Pushes a set forward or pulls it back through `LinearMap(inputs, outputs)` or `LinearMap.assignment(variables, changes)`, which may add constants |

| To read a set | |
|-|-|
| `variables()`, `is_empty()`, `dimension()` | The empty set's dimension is none |
| `equations()` | The canonical equations. Every relation that holds is a combination of them |
| `implies(equation)` | Whether one relation holds |
| `fixed()`, `value_of(expression)` | The variables that have just one value, and the same for an expression |
| `simplify(expression)` | One form for all the expressions that agree on the set |
| `point()`, `directions()` | A point, and a basis of the directions |
| `has(point)`, `contains(other)` | Whether a point or a set is inside |

Variables are ordered by the bytes of their names, so `x10` comes before `x2`. In each canonical equation, the first variable has the coefficient 1, and appears in none of the others.

A `Solution` has the `flat` and, exactly when that's empty, a `contradiction`. Its `multiples` give each equation that takes part, its position and its factor. They add up to `0 = 1`, and none could be left out. If there are several conflicts, it gives one that ends earliest in the list. For two sets, the positions are in `a.equations() + b.equations()`.

A set leaves free any variable that it doesn't have, so `intersect`, `span` and `contains` work over the variables of both, but `==` needs the same variables. Elsewhere, an unknown name fails with a `VariableError`. A point or a direction is a Map from names to numbers. `coordinates` makes one from pairs, and keeps the later value of a repeated name.

### Systems
| To keep constraints | |
|-|-|
| `System<Rational>(variables)`, `add_variables(variables)` | Starts a system, or adds the variables that it lacks |
| `add(label, equation)` | Returns an `Outcome`: `:new` if the set got smaller, `:redundant(reason)` if the equation already held and is kept too, or `:refused(reason)` if it would leave no point |
| `change(label, equation)` | Replaces a constraint's equation in its place. Returns a `ChangeOutcome`: `:changed` or `:refused(reason)` |
| `remove(label)` | Leaves the system that adding the others in order would give, over the same variables |
| `variables()`, `constraints()`, `flat()` | The variables, each `Constraint`'s `label` and `equation`, oldest first, and their solutions |
| `redundant()` | The labels of the constraints that follow from older ones, oldest first |
| `why(equation)` | The `Reason` that it holds on the whole set, or none if it doesn't |

A refusal or a failure changes nothing. Systems are equal when their variables and lists are. A label is any text, even a variable's name, and prints as a name does. A wrong label fails with the `LabelError` `:in_use(label)` or `:not_in_use(label)`, before the variables are checked.

A changed constraint is as old as its place says. Its new equation has to agree with all of the other constraints, even the redundant ones. If it doesn't, the reason is the one that removing the constraint and adding the new equation would give, so it may quote one that's listed as redundant.

Otherwise a `Reason` uses no redundant constraint, so it's unique, and nothing could be left out of it. Its `multiples` come oldest first, each with a `label`, an `equation` and a `factor` that isn't 0, and add up to exactly its `conclusion`. A refusal's reason ends with the refused constraint, and concludes `0 = 1`.

### Wishes
A wish is an equation that may go unmet, and its *miss* is its left side minus its right. `nearest(set, wishes)` gives all the points of a rational set at which the sum of the squared misses is least. So a repeated wish counts twice, and one with both sides doubled counts four times. `nearest_to(set, values)` wishes that some variables have those values. To rank wishes, ask again of the answer.

The package never rounds, so a drag's fractions have hundreds of digits, and grow if the next drag starts from them. To stop that, round the old point yourself, since it needn't be in the set:

```stet
import geometry/subspaces { Coordinates, Equation, Flat, Rational, coordinates, nearest_to }

fn rounded(take point: Coordinates) -> Coordinates {
  for _, edit value in point {
    value = Rational(value.to_float()?.round().to_int() else panic("the point is on the page"))
  }

  point
}

fn main() {
  line = Flat.solve(["x", "y"], Equation.parse_list("y = 2*x")).flat
  moved = nearest_to(line, coordinates([("x", 4), ("y", 4)]))
  Console.print("{moved}")  // {x, y | x = 12/5, y = 24/5}

  old_point = rounded(moved.point() else panic("the line has a nearest point"))
  Console.print("{old_point["x"]}, {old_point["y"]}")  // 2, 5
}
```

### Equations, names and fields
You can parse an equation from text such as `2*x - y/3 = z + 0.25`, which has no parentheses and needs its `*`, or build one with `Equation(left, right)` and `Expression(terms, constant)`.

A name can be any text. A *plain* one starts with a letter or `_`, and goes on with those, the digits 0 to 9, `.` and `'`, as `p.x`, `y'` and `θ` do. Every other name is printed and parsed between double quotes, as in `"margin-left"`, with a backslash before each `"` and `\` in it and before nothing else. The quotes are only in the text, so `"x"` is the same variable as `x`, and the names that calls take and return have none.

Numbers are `Rational` unless you name another field, as in `Equation<Modular<2>>.parse(…)`. `Modular<p>` takes a prime below 2^48, and panics if it isn't prime. Your own type can be a `Field` too, as in tests/fields.tests. Generic code that uses flats as keys needs `F: Field + Key`. Import `Field` to call `add`, `sub`, `mul` and `div` on numbers.

## Speed
Each operation on a set makes a new one, so give equations and points all at once where you can, or use a `System`. These times are from optimized builds on one machine, over the rationals unless they say otherwise. A slower, busy machine took about two to five times as long.

| Sets | |
|-|-|
| An operation on a chain, a star or a grid of 10,000 variables | 3 to 80 ms |
| Solving 100 dense equations, or explaining their conflict | 0.4 s, or 0.8 s |
| The same for 500, modulo a prime | 0.15 s, or 0.3 s |
| Solving 2,000 dense equations over 100 variables, or explaining their conflict | 0.6 s, or 1.7 s |
| The set through 10,000 points over 100 variables | 1.3 s |
| A conflict between one gap and a row of 2,500 boxes | 1 to 2 s |
| Wishing that 10,000 variables add up to 7 | 4 ms, and under 25 MB |
| The nearest part of a dense set of 100 variables | 0.7 s |
| Building a system for a table of 70 by 70 aligned boxes, with 4,761 reasons | 0.6 s |

The boxes below have free widths and fixed gaps. Each time is for the slowest of five ways of naming, but the twentieth drag was only timed with names such as `box5.left`.

| A system's row of boxes | 200 boxes | 1,000 boxes |
|-|-|-|
| Building it one constraint at a time, with the variables given first | 3 ms | 0.4 s |
| The same, giving each box's variables just before its constraints | 10 ms | 1.4 s |
| `change` or `remove`, which solve the other constraints again | 1 ms | 50 ms |
| The first drag | 40 ms | 0.9 s |
| The second, from where the first ended | 60 ms | 1.7 s |
| The third | 80 ms | 2.9 s |
| The twentieth | 0.7 s | 170 s, on the slower machine |

### What takes minutes or gigabytes
- **A system is slow if its variables sort after those that define them,** since they're eliminated in the order of their names. Take 10,000 that are each the sum of two earlier ones. If the names go up, adding them to a system takes four minutes, where solving them at once takes 19 s. If the names go down, those take 0.1 s and 9 ms.
- **Canonical equations can be long,** however short yours were. In a row, each edge is a sum of widths, so memory grows with the square of the number of boxes. The conflict with 2,500 boxes takes 1.4 to 3 GB. Each `add_variables` goes through all of those equations, so building 3,000 boxes that way takes 28 s, against 0.6 s with the variables given first. That's with favorable names, and on the slower machine others took up to 130 s and 19 s.
- **Each drag of a long row is slower than the last,** as the table shows, unless you round its old point.
- **Fractions grow in hundreds of dense, independent equations.** Solving 300 takes 34 s, and explaining their conflict takes 68 s.
- **A reason reads most of a system** if it's long, or passes through a variable that thousands of older constraints share. Tie 10,000 variables to one, and only then pin that one: 5,000 redundant constraints that rely on the pin take 16 s. Among 100 dense constraints, each reason takes 0.4 s.
- **Hundreds of long wishes that cross are slow beside many short ones.** Wishing for each row's sum, each column's sum and each cell of a table of 150 by 150 takes 21 s and 1.6 GB.

## Proofs and tests
### The limits of the proofs
- Sets, systems and the parser are proved over the rationals, modulo 2 and modulo 2^31 - 1. Other moduli, such as 7, and your own field run the same code, but aren't proved here. It's up to you to make your own field obey the laws of a field, and fields/field.stet shows how to prove that.
- A proof says that an answer is right if the call returns. It doesn't rule out a panic or a long wait. The package panics if one of its own assumptions fails, and `stet add` counts those places.
- The proofs are about equations once they're built, and not about the text that they came from.
- They rely on the claims of Stet's own packages.

### What's proved
- `solve`, `constrain`, `intersect`, `extend`, `everything` and `empty` give exactly the right points. A span contains both sets, and is inside every flat over its variables that does. Equal sets over the same variables are stored identically.
- Those calls, and `project`, `forget`, `image` and `preimage`, give a set over the right variables, and fail just for an unknown name. `nearest` fails just for one too.
- A `Solution` has a contradiction exactly when it has no points, which quotes the given equations at their positions.
- `equations()` has exactly the set's points as its solutions, and `is_empty`, `implies` and `contains` are right. `simplify` keeps an expression's value on the set, and any value that `value_of` gives is right.
- A system's set is exactly the solutions of its constraints, and is never empty. No two constraints share a label.
- `add` and `change` refuse an equation exactly when it would leave no point. `add` calls it redundant, and `why` gives a reason, exactly when it already holds. A reason has the right conclusion, and quotes only the system's constraints or the refused one, with factors that aren't 0.
- An edit changes just the constraint or the variables that it names, and moves no other. A refusal or a failure changes nothing, and a call fails just for a wrong label or an unknown name, with the label checked first. Changing a constraint and at once changing it back gives an equal system.
- Building, adding, subtracting and scaling expressions gives the right values, and `Equation(left, right)` holds just where its sides are equal. The parser ends on any text, and a name that's printed by itself reads back.
- Sums, negatives, products and inverses are exact, both of fractions, which have one stored form, and of remainders. That `Modular` uses the remainders rightly is proved for its least and greatest primes, and those on either side of 2^31.

### What's checked on every call
A contradiction adds up to `0 = 1`, a reason adds up to its conclusion, and a nearest part has just the points that miss the wishes least. It's proved that no wrong answer passes these checks, but only tested that the package always finds one that does, and that `nearest` and `nearest_to` pass your arguments on unchanged.

### What's only tested
- `from_points`, `project`, `forget`, `image` and `preimage` give the right points. A `LinearMap` stores what it's given, and it, `from_points` and `has` refuse the right names.
- `dimension`, `fixed`, `point`, `directions`, `has` and `redundant` are right. `value_of` finds a value whenever there's just one, `simplify` gives one form, and `equations()` is canonical.
- Contradictions and reasons have no needless equation. A contradiction ends earliest. A reason is in order and uses no redundant constraint.
- An error holds the right label or name. Equations are equal whatever the order of their terms, and systems are equal just when their variables and lists are.
- `parse` gives what your text means, printed expressions and equations parse back, and sets print alike only if they're equal. The rest of parsing and printing, the test for primes, `sub`, `div` and `to_float` are only tested too.
- Scripts put limits on some of the times and memory above. The rest were measured by hand.

The tests compare sets and systems with plain lists of points and rows, modulo 2, 3 and 5, which includes every pair of the 185 flats in three variables modulo 3. Over the rationals, they check examples and generated cases of laws such as the dimension formula.

## Working on the package
subspaces.stet lists what callers can use. fields/ has the numbers, algebra/ has equations and evidence, linear/ has elimination over numbered columns, and flats/ builds sets and systems from those. NOTES.md has the rules that must always hold.

There are two folders of tests, because Stet runs them differently. tests/ has the tests of the public calls, which `stet test` runs along with the .tests files beside the code. test/ has scripts, which only run with `--scripts`. They time large inputs, add the package to a project and run this page's examples, and their helpers are in test/support/.

A change has to pass `stet prove --thorough` and `stet test --thorough --scripts`. After changing a proof, run slow/importing.sh too, which releases a program that has its own field and modulus.
