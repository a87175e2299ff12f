# Notes

## Rules that must always hold
1. Arithmetic is exact. Nothing is rounded, and nothing overflows.
2. Equal sets over the same variables have identical stored forms, however they were described.
3. An intersection, a projection, an image or a preimage has exactly the points that its definition gives: none is lost, and none is made up.
4. The span of two sets is the smallest flat that contains both.
5. An empty intersection comes with a combination of the equations that adds up to `0 = 1`, and no other intersection does.
6. What I read off a set is true and complete: its dimension, its fixed variables and the relations that hold on it.
7. Over the rationals or modulo a prime, a printed expression or equation parses back to an equal one, whatever its variables are named.
8. Over any one of those fields, two sets print alike only if they're equal.
9. A system's set is exactly the solutions of the constraints that it lists, and is never empty, whatever was added, changed or removed before.
10. Every reason adds up to what it says, from the constraints as I gave them, and none of them could be left out.
11. The nearest part has every point of the set that misses the wishes least, and no other.
12. Changing a constraint moves no label, and leaves every other constraint as it was.
13. Changing a constraint and then changing it back gives a system equal to the one that I started with.

## Other rules
- Speed has these limits on the owner's machine. The owner accepts that other large systems may be slow, so long as README.md says what takes minutes or gigabytes, and its times are measured ones that are true of the code as it is.

  | Work | Limit |
  |-|-|
  | Building a row of 200 boxes one constraint at a time, changing a gap in it, or dragging it | 1 s |
  | Building a row of 1,000 boxes | As near to a second or two as can be |
  | Building a table of 70 by 70 aligned boxes, with its reasons | 15 s |
  | Taking many points or equations at once | About as long as in pieces |
  | A conflict after 2,000 equations over 100 variables | 5 s |
  | A small conflict with a row of 2,500 boxes | 10 s |
  | A wish or two for the sum of 10,000 variables | 1 s and 200 MB |

- A list of variables may be in any order, and may repeat a name.
- A point has to give every variable. A direction is 0 in those that it leaves out, and `directions()` leaves out its zeros. Directions with no point make the empty set.
- The empty set's only equation is `0 = 1`. It implies every equation, has no fixed variables, and simplifies every expression to 0.
- A set's variables have to be among a map's inputs for an image, or its outputs for a preimage, so that none is dropped silently. An empty preimage comes with no contradiction.
- A map can't define an output twice. An assignment's expressions all read the old values.
- A constraint is listed as the `Equation` that it was given as, so `a = b + 1` prints as `a - b = 1`, and is never scaled.
- A quoted name may hold any character, even a line break. The error for a quote that's never closed points at that quote, and the error for a wrong backslash points at the backslash.
- A term that comes to 0 is dropped as it's made. So `0*typo` and `typo - typo` aren't refused as unknown names, and `0*x*y` is read as 0, although `x*y*0` is refused.
- Modulo `p`, text that divides by a multiple of `p` is refused. A decimal loses its trailing zeros, and is otherwise not reduced before it's read. So modulo 5, `1.0` and `1/2` are read, and `0.5` is refused.
