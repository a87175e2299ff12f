# Notes

## Open questions
- **Which field?** SPEC.md says "an exact field". The package works over any type that is a `Field`, and comes with the rationals and the integers modulo a prime.
- **What if two sets have different variables?** SPEC.md doesn't say. A set is read as leaving free every variable that it doesn't have, so an intersection or a span is over the variables of both.
- **May a "linear map" add a constant?** It may, since an analyzer needs `i = i + 1` and a drawing tool needs translations.

## Rules that must always hold
1. Arithmetic is exact. Nothing is rounded, and nothing overflows.
2. Equal sets over the same variables have identical stored forms, however they were described.
3. An intersection, a projection, an image or a preimage has exactly the points that its definition gives: none is lost, and none is made up.
4. The span of two sets is the smallest flat that contains both.
5. An empty intersection comes with a combination of the equations that adds up to `0 = 1`, and no other intersection does.
6. What I read off a set is true and complete: its dimension, its fixed variables and the relations that hold on it.
