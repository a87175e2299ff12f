# Reviews

## 2027-01-08, at 4a2df21
I found one bug, of speed, and no wrong answer or unexpected panic.

**What I tried,** from programs that import the package:
- About 1.4 million calls, compared with a separate model in Python, over the rationals and modulo 2, 7, 2,147,483,659 and the greatest prime below 2^48. They cover sets, maps, contradictions, edits to systems, redundant labels, reasons, wishes and `to_float`, with repeated and dependent equations, empty sets, and numbers around 2^63 and 2^128. Every answer matched.
- About 60 odd or malformed texts, odd labels, copies of a system, moduli that aren't prime or are too large, and README.md's examples.
- The times for 28 kinds of row of 200 boxes, each of which was built, changed and dragged in under a second, and for tables, meshes, trees and long sums of up to 30,000 variables.

### Bug: a system with many redundant constraints takes minutes to build
**Input.** A table of 70 by 70 boxes, each with a `left`, a `right` and a `width`. Start a rational system with all 14,700 variables. Go row by row, and add these for each box, leaving out any whose neighbor is missing. For row 5 and column 3:

```
r5c3.width = r5c3.right - r5c3.left
r5c3.left = r5c2.right + 10
r5c3.left = r4c3.left
r5c3.right = r4c3.right
```

**Right answer.** It's built in seconds. `Flat.solve` takes 27 ms on the same 19,390 equations. Of those, 4,761 are redundant, and each follows from just three others. README.md offers a `System` in place of solving in batches, since its `add` "only rewrites the equations that it has to". The slowness that the owner accepted, under Speed, says nothing of this.

**What it did.** A release build took 149 s, of which 141 s went on the redundant additions. The set was right. A table of 30 by 30 took 2 s, and one of 50 by 50 took 24 s. The grid in test/large_systems.stet, which is solved in 0.2 s, was only two thirds added when I stopped it after 500 s.

### For the owner to decide
- **One long wish takes gigabytes.** On the whole space over 10,000 variables, `nearest` with the one wish `x0 + x1 + … + x9999 = 7` took 9 s and 5.1 GB. Solving that equation gives the same set in 10 ms. With 5,000 variables it took 2 s and 1.3 GB. README.md gives no warning about memory.
- **Names that go up cost a system much more than README.md's 5 s.** Take `v00000` to `v09999`, where each after the first ten is the sum of two random earlier ones. Adding those one at a time took 343 s, with none redundant, and solving them at once took 36 s on the same busy machine. With the names going down, adding took 0.15 s. Is that within the speed that you accept?
- **A redundant constraint can block a resize,** which is the open question in NOTES.md. With `end: right = 30` added to the ticket's box, changing `size` to `width = 25` is refused. The reason names `end`, and nothing is lost.

## 2027-01-08, at d4944e5
This review looked where the one above didn't. I found two more bugs, both of speed, and no wrong answer or panic. The bug above is still open.

**What I tried,** from programs that import the package:
- An analyzer's work: sets from thousands of points, far more equations than variables, and Karr's algorithm on a loop of 1,000 assignments over 300 variables.
- Fields of my own with 4 and 9 elements. In 40,000 random rounds, sets, maps and edits to systems all matched plain lists of points.
- Releasing a program that uses ten moduli from 3 to just under 2^48, 100,000 sets with large fractions as a Map's keys, and one set shared by several threads.
- Numbers of 100,000 digits, an equation of 100,000 terms, and least-squares fits of up to 5,000 wishes.
- README.md's times for a row of 1,000 boxes, and most operations on that row's set.

I didn't try it in a web page or from another language. The times below are from release builds.

### Bug: `from_points` takes minutes on many points
**Input.** 10,000 rational points over the 100 variables `v00000` to `v00099`, as an analyzer gets by recording a program's states. Each value is a random whole number from 0 to 999, except that `v00099 = v00000 + v00001` and `v00098 = 4*v00002 + 8`. Call `Flat.from_points(variables, points)`.

**Right answer.** The set with those two equations, in seconds. Spanning the same points one at a time gives it in 4 s. The first 100 points already give it, and finding that and asking `has` of all 10,000 takes 2 s. README.md's advice for speed is to work in batches, and the slowness that the owner accepted is for large sparse systems.

**What it did.** It gave the right set after 296 s. With 50 variables it took 30 s, against 0.6 s one point at a time. `Flat.solve` is slow in the same way on many equations. It took 32 s on 2,000 consistent ones over 100 variables, with random coefficients from -9 to 9, against 0.7 s for `constrain` on 100 at a time.

### Bug: a row of 1,000 boxes takes up to ten times as long to build as README.md says
**Input.** test/row_of_boxes.stet, with `box_count = 1000`, its right pin at 45000, and without its limit of a second.

**Right answer.** README.md says that such a row "takes one or two seconds" to build one constraint at a time, and the same to drag. NOTES.md accepts only the slowness that README.md gives.

**What it did.** Adding each box's variables and then its constraints took from 8 to 22 s, over the five ways of naming. With all of the variables given first, adding the constraints in order took 10 s for names such as `box1.left`, and 12 s for `left0001`. No constraint is redundant, so this isn't the first review's bug. The machine was idle, and built a row of 200 in 0.1 to 0.2 s, much as README.md says. A first drag took 1.3 s, as it says too, but the third took 5 s.

### For the owner to decide
- **A small conflict with a long row takes very long to explain.** Take that row as a `Flat`, with names such as `box1.left`, and `constrain` it by `box1.left = box0.right + 11`, where the gap is 10. The contradiction has three equations. It took 6 s for 1,000 boxes, 20 s for 2,000 and, on a busy machine, 99 s for 2,500, which is 10,000 variables. `intersect` is as slow. At 2,500, a `constrain` with no conflict took 1.5 s, and `Flat.solve` found the conflict from the row's own constraints in 0.3 s. README.md warns only that "short equations can take far longer". Is this within the speed that you accept?
