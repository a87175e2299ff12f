# Reviews

## 2027-01-08, at 4a2df21
I found one bug, of speed, and no wrong answer or unexpected panic.

**What I tried,** from programs that import the package:
- About 1.4 million calls, compared with a separate model in Python, over the rationals and modulo 2, 7, 2,147,483,659 and the greatest prime below 2^48. They cover sets, maps, contradictions, edits to systems, redundant labels, reasons, wishes and `to_float`, with repeated and dependent equations, empty sets, and numbers around 2^63 and 2^128. Every answer matched.
- About 60 odd or malformed texts, odd labels, copies of a system, moduli that aren't prime or are too large, and README.md's examples.
- The times for 28 kinds of row of 200 boxes, each of which was built, changed and dragged in under a second, and for tables, meshes, trees and long sums of up to 30,000 variables.

### Bug: a system with many redundant constraints takes minutes to build
**Input.** A table of 70 by 70 boxes, each with a `left`, a `right` and a `width`. Start a rational system with all 14,700 variables. Go row by row, and add these for each box, leaving out any whose neighbor is missing. For row 5 and column 3:

```
r5c3.width = r5c3.right - r5c3.left
r5c3.left = r5c2.right + 10
r5c3.left = r4c3.left
r5c3.right = r4c3.right
```

**Right answer.** It's built in seconds. `Flat.solve` takes 27 ms on the same 19,390 equations. Of those, 4,761 are redundant, and each follows from just three others. README.md offers a `System` in place of solving in batches, since its `add` "only rewrites the equations that it has to". The slowness that the owner accepted, under Speed, says nothing of this.

**What it did.** A release build took 149 s, of which 141 s went on the redundant additions. The set was right. A table of 30 by 30 took 2 s, and one of 50 by 50 took 24 s. The grid in test/large_systems.stet, which is solved in 0.2 s, was only two thirds added when I stopped it after 500 s.

### For the owner to decide
- **One long wish takes gigabytes.** On the whole space over 10,000 variables, `nearest` with the one wish `x0 + x1 + … + x9999 = 7` took 9 s and 5.1 GB. Solving that equation gives the same set in 10 ms. With 5,000 variables it took 2 s and 1.3 GB. README.md gives no warning about memory.
- **Names that go up cost a system much more than README.md's 5 s.** Take `v00000` to `v09999`, where each after the first ten is the sum of two random earlier ones. Adding those one at a time took 343 s, with none redundant, and solving them at once took 36 s on the same busy machine. With the names going down, adding took 0.15 s. Is that within the speed that you accept?
- **A redundant constraint can block a resize,** which is the open question in NOTES.md. With `end: right = 30` added to the ticket's box, changing `size` to `width = 25` is refused. The reason names `end`, and nothing is lost.
