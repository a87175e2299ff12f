# Notes

## Rules that must always hold
1. Arithmetic is exact. Nothing is rounded, and nothing overflows.
2. Equal sets over the same variables have identical stored forms, however they were described.
3. An intersection, a projection, an image or a preimage has exactly the points that its definition gives: none is lost, and none is made up.
4. The span of two sets is the smallest flat that contains both.
5. An empty intersection comes with a combination of the equations that adds up to `0 = 1`, and no other intersection does.
6. What I read off a set is true and complete: its dimension, its fixed variables and the relations that hold on it.
7. Over the rationals or modulo a prime, a printed expression or equation parses back to an equal one, whatever its variables are named.
8. Over any one of those fields, two sets print alike only if they're equal.
9. A system's set is exactly the solutions of the constraints that it lists, and is never empty, whatever was added, changed or removed before.
10. Every reason adds up to what it says, from the constraints as I gave them, and none of them could be left out.
11. The nearest part has every point of the set that misses the wishes least, and no other.
12. Changing a constraint moves no label, and leaves every other constraint as it was.
13. Changing a constraint and then changing it back gives a system equal to the one that I started with.

## Other rules
- The package works over any type that is a `Field`.
- A set leaves free every variable that it doesn't have, so an intersection or a span is over the variables of both.
- A map may add a constant.
- Large sparse systems may be slow if their variables sort after those that define them, and far slower as a `System`. The owner accepts that, so long as README.md warns of it.
- Every time in README.md was measured on the code as it is, and README.md says what still takes minutes or gigabytes.
- `coordinates` keeps the later value of a repeated name.
- Variables are ordered by the bytes of their names, so `x10` comes before `x2`. Each canonical equation is solved for the earliest variable that it has.
- A list of variables may be in any order, and may repeat a name.
- A point has to give every variable. A direction is 0 in those that it leaves out, and `directions()` leaves out its zeros.
- Directions with no point make the empty set.
- The empty set's only equation is `0 = 1`. It implies every equation, has no fixed variables, and simplifies every expression to 0.
- If equations conflict in several ways, the contradiction is one that ends earliest in the list.
- A set's variables have to be among a map's inputs for an image, or its outputs for a preimage, so that none is dropped silently. An empty preimage comes with no contradiction.
- A map can't define an output twice. An assignment's expressions all read the old values.
- The error for a quote that's never closed points at that quote, and the error for a wrong backslash points at the backslash.
- A term that comes to 0 is dropped as it's made. So `0*typo` and `typo - typo` aren't refused as unknown names, and `0*x*y` is read as 0, although `x*y*0` is refused.
- Modulo `p`, text that divides by a multiple of `p` is refused. A decimal loses its trailing zeros, and is otherwise not reduced before it's read. So modulo 5, `1.0` and `1/2` are read, and `0.5` is refused.
- A redundant constraint is kept, so it can become needed when an older one is removed or changed. Removing a label gives the system that adding the others in order would give.
- A changed constraint is as old as its place says. The set, the redundant labels and the reasons follow from the list as it now reads.
- A change is judged against all of the other constraints, even the redundant ones, and not against the equation that it replaces. If it conflicts with them it's refused, and its reason ends with the refused equation.
- A refused addition's label stays free.
- A label is checked before the equation's variables. Labels and variables are apart, so one text can be both.
- Removing a constraint removes no variable, and giving a system a variable that it has changes nothing.
- A constraint is listed as the `Equation` that it was given as, so `a = b + 1` prints as `a - b = 1`, and is never scaled.
- A row of 200 boxes, with free widths and fixed gaps, takes under a second to build one constraint at a time, to change a gap in, or to drag.
- On the owner's machine, a table of 70 by 70 aligned boxes builds in under 15 s, reasons included, and a row of 1,000 boxes in as near to a second or two as can be.
- Many points or equations take about as long at once as in pieces, or less. A conflict after 2,000 equations over 100 variables takes under 5 s there, and a small one with a row of 2,500 boxes under 10 s.
- A wish or two for the sum of 10,000 variables take under a second and 200 MB.
- The package offers no rounding. The caller rounds a drag's old point.
