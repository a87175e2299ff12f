# subspaces
A Stet package that makes the solutions of some linear equations a value. A `Flat` is a point, a line, a plane and so on, or the empty set, over named variables and an exact field. Equal sets are stored identically, so `==` compares sets and a flat can be a Map's key. A `System` keeps constraints under labels, and `nearest` finds the part of a set that best meets some wishes.

Add it to a project with `stet add DIR geometry/subspaces`, where DIR is this folder. Then:

```stet
import geometry/subspaces { Equation, Expression, Flat, LinearMap, Rational, coordinates }

fn main() {
  xy: List<Text> = ["x", "y"]
  line = Flat.solve(xy, Equation.parse_list("2*x + 2*y = 6")).flat
  Console.print("{line}")  // {x, y | x + y = 3}

  a = coordinates<Rational>([("x", 3), ("y", 0)])
  b = coordinates<Rational>([("x", 0), ("y", 3)])
  Console.print("{Flat.from_points(xy, [a, b]) == line}")  // true

  shift = LinearMap.assignment(xy, [("x", Expression.parse("x + 1"))])
  parallel = line.image(shift)
  Console.print("{line.span(parallel) == Flat.everything(xy)}")  // true

  if line.intersect(parallel).contradiction is some(reason) {
    Console.print("{reason}")  // -1 * (x + y = 3) + 1 * (x + y = 4) gives 0 = 1
  }
}
```
A drawing is built, is resized, refuses a constraint, loses one and is dragged like this:

```stet
import geometry/subspaces { Equation, Rational, System, nearest, nearest_to }

fn main() {
  var box = System<Rational>(["left", "right", "width"])
  _ = box.add("edges", Equation.parse("width = right - left"))
  _ = box.add("pin", Equation.parse("left = 10"))
  _ = box.add("size", Equation.parse("width = 20"))
  if box.change("size", Equation.parse("width = 25")) is :changed {
    Console.print("{box.flat()}")  // {left, right, width | left = 10, right = 35, width = 25}
  }

  old_point = box.flat().point() else panic("a system's set is never empty")

  if box.add("move left", Equation.parse("left = 16")) is :refused(reason) {
    // -1/6 * (pin: left = 10) + 1/6 * ("move left": left = 16) gives 0 = 1
    Console.print("{reason}")
  }

  box.remove("pin")

  // The pointer outranks the old point, since it's asked first.
  following = nearest(box.flat(), [Equation.parse("left = 16")])
  moved = nearest_to(following, old_point)
  Console.print("{moved}")  // {left, right, width | left = 16, right = 41, width = 25}
}
```
demo/main.stet goes on from there. It finds a loop's invariants, and edits and drags a drawing.

## Calls
| To make a set | |
|-|-|
| `Flat.solve(variables, equations)` | The solutions of the equations, as a `Solution` |
| `Flat.from_points(variables, points, directions)` | The smallest flat through the points that runs along the directions, if you give any |
| `Flat.everything(variables)`, `Flat.empty(variables)` | The whole space, and no points |
| `a.intersect(b)`, `a.constrain(equations)` | What both allow, as a `Solution` |
| `a.span(b)` | The smallest flat that contains both |
| `a.project(variables)` | The values that just those variables can take together |
| `a.extend(variables)`, `a.forget(variables)` | Adds free variables, or sets some free |
| `a.image(map)`, `a.preimage(map)` | Pushes a set forward or pulls it back through `LinearMap(inputs, outputs)` or `LinearMap.assignment(variables, changes)` |
| `nearest(a, wishes)`, `nearest_to(a, values)` | The part of a rational set that misses the wishes least |

| To read a set | |
|-|-|
| `variables()`, `is_empty()`, `dimension()` | The empty set's dimension is none |
| `equations()` | The canonical equations. Every relation that holds is a combination of them |
| `implies(equation)` | Whether one relation holds |
| `fixed()`, `value_of(expression)` | The variables that have just one value, and the same for an expression |
| `simplify(expression)` | One form for all the expressions that agree on the set |
| `point()`, `directions()` | A point, and a basis of the directions |
| `has(point)`, `contains(other)` | Whether a point or a set is inside |

A `Solution` has the `flat` and, exactly when that's empty, a `contradiction`. Its `multiples` give each equation that takes part, its position and its factor. They add up to `0 = 1`, and none could be left out. For two sets, the positions are in `a.equations() + b.equations()`.

| To keep constraints | |
|-|-|
| `System<Rational>(variables)`, `add_variables(variables)` | Starts a system with no constraints, or gives it more variables |
| `add(label, equation)` | Returns an `Outcome`: `:new` if the set got smaller, `:redundant(reason)` if the equation already held and is kept too, or `:refused(reason)` if it would leave no point |
| `change(label, equation)` | Gives a constraint a new equation, in the same place. Returns a `ChangeOutcome`: `:changed`, or `:refused(reason)` if that would leave no point |
| `remove(label)` | Leaves the system that adding the others in order would give |
| `variables()`, `constraints()`, `flat()` | The variables, each `Constraint`'s `label` and `equation`, oldest first, and their solutions |
| `redundant()` | The labels of the constraints that follow from older ones, oldest first |
| `why(equation)` | The `Reason` that it holds on the whole set, or none if it doesn't |

**Systems** work over any field. `add`, `change`, `remove` and `add_variables` edit a system in place, and leave its copies alone. A refusal or a failure changes nothing. Systems are equal when their variables and lists are. A label is any text, and prints as a name does. Adding one that's in use fails with the `LabelError` `:in_use(label)`, and changing or removing one that isn't fails with `:not_in_use(label)`. The label is checked before the variables.

A changed constraint is as old as its place says, so the set, the redundant labels and the reasons are those of the list as it now reads. The new equation has to agree with all of the other constraints, even those that are redundant for now. If it's refused, the old one stays, and the reason is the one that removing the constraint and adding the new equation would give.

A `Reason` has `multiples`, oldest first, each with a `label`, an `equation` and a `factor` that isn't 0. They add up to exactly its `conclusion`, which is the equation that was asked about or found redundant. A refusal's reason ends with the refused constraint, and its conclusion is `0 = 1`. A reason uses no redundant constraint, so it's unique, and nothing could be left out of it. A refused change's reason is judged without the old equation, so it may quote a constraint that's listed as redundant.

**Wishes** are equations that may go unmet. A wish's *miss* is its left side minus its right, and `nearest` gives all those points of the set at which the sum of the squared misses is least. So a repeated wish counts twice, and one with both sides doubled counts four times. `nearest_to` takes values for some or all variables, and each is the wish that the variable equals its value. To rank wishes, ask again of the answer. No wishes give the set itself, and the empty set stays empty. Both calls take only rational sets, since other fields have no distance.

**Variables.** A set leaves free any variable that it doesn't have, so `intersect`, `span` and `contains` work over the variables of both. `==` is true only of sets that have the same variables. Elsewhere, a name that isn't one of the set's, the system's or the map's fails with a `VariableError`. A point or a direction is a Map from names to numbers. `coordinates` makes one from pairs, and keeps the later value of a repeated name.

**Equations** can be parsed from text such as `2*x - y/3 = z + 0.25`, which has no parentheses and needs its `*`. You can also build them, with `Equation(left, right)` and `Expression(terms, constant)`.

**Names** can be any text. A *plain* one starts with a letter or `_`, and goes on with those, the digits 0 to 9, `.` and `'`, as `x`, `p.x`, `y'` and `θ` do. It prints as it is. Every other name prints between double quotes, such as `"0"`, `"margin-left"` and `""`, in expressions, equations, sets, contradictions, reasons and errors. Inside the quotes, `"` is written `\"` and `\` is written `\\`, and every other character stands for itself, even a line break. The parser takes a quoted name wherever it takes a plain one, and `"x"` is the same variable as `x`. It refuses a quote that's never closed, and a backslash before any other character. The quotes are only in the text: the names that calls take and return, the keys of a point and the name that an error holds have none.

**Fields.** Numbers are `Rational` unless you name another field, as in `Equation<Modular<2>>.parse(…)`. `Modular<p>` takes a prime below 2^48, and panics if it isn't prime. Your own type can be a `Field` too, as in tests/fields.tests. Generic code that uses flats as keys needs `F: Field + Key`. Import `Field` to call `add`, `sub`, `mul` and `div` on numbers.

**Rounding.** The package never rounds. To keep a drag's fractions short, round its old point yourself, since that needn't be in the set:

```stet
import geometry/subspaces { Coordinates, Equation, Flat, Rational, coordinates, nearest_to }

fn rounded(take point: Coordinates) -> Coordinates {
  for _, edit value in point {
    value = Rational(value.to_float()?.round().to_int() else panic("the point is on the page"))
  }

  point
}

fn main() {
  line = Flat.solve(["x", "y"], Equation.parse_list("y = 2*x")).flat
  moved = nearest_to(line, coordinates([("x", 4), ("y", 4)]))
  Console.print("{moved}")  // {x, y | x = 12/5, y = 24/5}

  old_point = rounded(moved.point() else panic("the line has a nearest point"))
  Console.print("{old_point["x"]}, {old_point["y"]}")  // 2, 5
}
```

## Speed
These times are from optimized builds on one machine, over the rationals unless it says otherwise. The scripts in test/ have most of the inputs.

Each operation on a set makes a new one, so give equations and points all at once where you can. To add constraints one at a time, use a `System`, but see the warning about names below.

| Sets | |
|-|-|
| An operation on a chain, a star or a grid of 10,000 variables | 3 to 80 ms |
| Solving 100 dense equations, or explaining their conflict | 0.4 s, or 0.8 s |
| The same for 500, modulo a prime | 0.15 s, or 0.3 s |
| Solving 2,000 dense equations over 100 variables, or explaining their conflict | 0.6 s, or 1.7 s |
| The set through 10,000 points over 100 variables | 1.3 s |
| A conflict between one gap and a row of 2,500 boxes | 1 to 2 s |
| Wishing that 10,000 variables add up to 7 | 4 ms, and under 25 MB |
| The nearest part of a dense set of 100 variables | 0.7 s |

The row below has boxes with free widths and fixed gaps. Each time is for the slowest of five ways of naming, except that the twentieth drag was only timed with names such as `box5.left`.

| A system's row of boxes | 200 boxes | 1,000 boxes |
|-|-|-|
| Building it one constraint at a time, with the variables given first | 3 ms | 0.4 s |
| The same, giving each box's variables just before its constraints | 10 ms | 1.4 s |
| `change` or `remove`, which solve the other constraints again | 1 ms | 50 ms |
| The first drag | 40 ms | 0.9 s |
| The second, from where the first ended | 60 ms | 1.7 s |
| The third | 80 ms | 2.9 s |
| The twentieth | 0.7 s | 7.5 s |

A drag's answer is exact, so its fractions have hundreds of digits, and they grow if it's the old point for a drag of something else. Rounding that point, as above, stops that.

A table of 70 by 70 aligned boxes takes 0.6 s to build, with the reasons for its 4,761 redundant constraints.

**What still takes minutes or gigabytes:**
- **A system whose variables sort after those that define them.** Variables are eliminated in the order of their names. Take 10,000 that are each the sum of two earlier ones. If the names go up, adding them to a system takes four minutes, where solving them at once takes 19 s. If the names go down, those take 0.1 s and 9 ms.
- **Sets whose canonical equations are long,** however short the ones that you gave. In a row, each edge is a sum of widths, so memory grows with the square of the number of boxes. The conflict with 2,500 boxes takes 1.4 to 3 GB. Each `add_variables` goes through all of those equations, so building 3,000 boxes that way takes 28 s, against 0.6 s with the variables given first.
- **Hundreds of dense, independent rational equations,** as their fractions grow. Solving 300 takes 34 s, and explaining their conflict 68 s.
- **Thousands of reasons that each need most of a system.** That's so if they're long, or if they pass through a variable that thousands of older constraints share. Tie 10,000 variables to one, and only then pin that one: 5,000 redundant constraints that rely on the pin take 16 s. Among 100 dense constraints, each reason takes 0.4 s.
- **Hundreds of long wishes that cross, beside many short ones.** Wishing for each row's sum, each column's sum and each cell of a table of 150 by 150 takes 21 s and 1.6 GB.

## What's proved, checked and tested
The proofs have these limits:
- Sets, systems and the parser are proved over the rationals, modulo 2 and modulo 2^31 - 1. Other moduli, such as 7, and a field of your own run the same code, but aren't proved here. It's up to you to make your own field obey the laws of a field, and fields/field.stet shows how you can prove that.
- A proof says that an answer is right if the call returns. It doesn't rule out a panic or a long wait.
- The rules are about equations once they're built. That `parse` gives the equation that your text means is only tested.
- The proofs rely on the claims of Stet's own packages.

**Proved about sets:**
- Elimination loses no solution and makes none up, and its rows are in reduced row echelon form.
- `solve`, `constrain`, `intersect`, `extend`, `everything` and `empty` give exactly the right points, over the right variables. `solve` and `constrain` refuse just the equations that have an unknown name.
- Equal sets over the same variables are stored identically, however they were made.
- A span contains both sets, and is inside every flat over its variables that does.
- A `Solution` has a contradiction exactly when its flat has no points, and it quotes the equations that were being solved, at their positions.
- `project` and `forget` refuse just the names that the set lacks, `image` just a set with a variable that isn't one of the map's inputs, and `preimage` just one with a variable that isn't an output. All four give a set over the right variables, but that it has the right points is only tested.
- `equations()` has exactly the set's points as its solutions, and `is_empty`, `implies` and `contains` give the right answer.
- `simplify` keeps an expression's value at each point of the set. If `value_of` gives a value, the set has a point, and the expression has that value at each one.
- Building, adding, subtracting and scaling expressions gives the right values, and `Equation(left, right)` holds just where its sides are equal.

**Proved about systems:**
- A system's set is exactly the solutions of the constraints that it lists, and is never empty, whatever was added, changed or removed before. No two constraints share a label.
- `add` says redundant exactly when the equation held on the whole set, and refused exactly when it held nowhere on it. A refusal or a failure changes nothing, and otherwise the constraint goes at the end of the list. `remove` drops just the constraint with that label, and `add_variables` adds just those variables.
- `change` is refused exactly when the new equation has no solution in common with the other constraints. A refusal or a failure changes nothing, and otherwise the label has the new equation. No label moves, and the other constraints and the variables stay as they were.
- If a constraint is changed and the next edit changes it back, that is never refused, and gives a system equal to the first.
- `add`, `change`, `remove` and `why` fail just for a wrong label or an unknown name, and `add` and `change` check the label first.
- `why` gives a reason exactly when the equation holds on the whole set.
- A reason has the right conclusion, and quotes only the system's own constraints or the refused one, with factors that aren't 0.

**Proved about text:**
- The parser ends on any text.
- A name that's printed by itself reads back as that name, so no two names print alike. That whole expressions and equations read back is only tested.

**Proved about numbers:**
- Adding, negating, multiplying or inverting fractions gives the exact value. A fraction is in lowest terms, and has one stored form.
- Sums, negatives, products and inverses of remainders are exact for every modulus, and an inverse is found whenever the modulus is prime. That `Modular` calls them rightly is proved for the least and greatest primes that it takes, and those on either side of 2^31.

**Checked on every call.** The package checks these answers before it gives them, and panics if one is wrong. It's proved that no wrong answer passes, but only tested that the package always finds one that does.
- A contradiction adds up to `0 = 1`.
- A reason adds up to its conclusion.
- The nearest part has every point of the set that misses the wishes least, and no other, over the same variables. It's also proved that wishes are refused just for an unknown name.

The package also checks a few of its own assumptions, such as that a row has only its set's columns. Adding the package reports these calls of `panic`, and test/adding.sh checks that it reports no unproved guard and no loop that may not end.

**Only tested:**
- That `from_points`, `project`, `forget`, `image` and `preimage` give the right points. They use the proved elimination, but what they give it isn't proved.
- That a `LinearMap` stores what it's given, and the names that it, `from_points` and `has` refuse.
- `dimension`, `fixed`, `point`, `directions` and `has`, that `value_of` finds a value whenever there's just one, that `simplify` gives one form, and that `equations()` gives the stored rows in their canonical form.
- That a contradiction has no needless equation and ends earliest.
- That a reason is oldest first, uses no redundant constraint and has no needless one, and that a refusal's ends with the refused constraint.
- The times and the memory under Speed. The scripts put limits on some of them, and the rest were measured by hand.
- Which labels `redundant` lists, and which label or name an error holds.
- That equations are equal whatever the order of their terms, and that systems are equal just when their variables and lists are.
- That `nearest` and `nearest_to` pass your set and your wishes or values on, unchanged, to the code that finds and checks the nearest part.
- That printed expressions and equations parse back to equal ones, that sets print alike only if they're equal, and which names are plain.
- The test for primes, `sub`, `div` and `to_float` on numbers, and the rest of parsing and printing.

The tests compare sets with plain lists of points. They try every pair of the 185 flats in three variables modulo 3, every pair modulo 2 over any of those variables, generated steps and maps modulo 2 and 5, and generated sets and maps of five variables modulo 3. Systems take generated steps beside a plain list of rows, modulo 2 and 3. The quick search for a reason is compared with full elimination, and many rows at once with the same rows one at a time, modulo 3. Over the rationals, there are examples and generated tests of laws such as the dimension formula, and that no point misses the wishes by less than the nearest part does. Parsed text and printed text are compared with what they mean. Expressions, equations and sets with generated names are rebuilt from their text, over the rationals and modulo 2 and 7. test/readme.sh runs this page's examples. After changing a proof, run slow/importing.sh too, which releases a program that has its own field and modulus.
