// The part of a rational flat that's nearest to some wishes, by least squares. These aren't
// methods, since a method would be for every field, and the others have no distance.
part of flat

// Returns the points of the set at which the sum of the squared misses is least. A wish's *miss* is
// its left side minus its right. To rank wishes, ask again of the answer.
pub fn nearest(set: Flat, wishes: [Equation]) -> Flat fails VariableError {
  claim succeeds == mention_only(wishes, set.variables())
  claim if succeeds {
    result.variables() == set.variables() and is_nearest_part(result, set, wishes)
  }

  rows = wishes.map(wish => set.scope.encode(wish.difference))
  if set.is_empty() { return set }
  misses = least_misses(set, rows)
  part = part_missing_by(set, wishes, misses) catch _ { panic("the wishes' names were checked") }
  part else panic("the misses that were found are the least")
}

// Does the same for the wishes that each of these variables equals its value.
pub fn nearest_to(set: Flat, values: Coordinates) -> Flat fails VariableError {
  nearest(
    set,
    values.map((name, value) => Equation(Expression.variable(name), Expression.number(value))),
  )
}

// Returns the points at which the wishes have these misses, or none unless they're the least.
//
// They're the least if some point has them, and the wishes, weighted by them, add up to the same
// at each point of the set. Any other point's squares then add up to these squares, plus the
// squares of how far its misses are from these.
fn part_missing_by(set: Flat, wishes: [Equation], misses: [Rational]) -> Flat? fails VariableError {
  require misses.size == wishes.size
  claim if succeeds and result is some(part) {
    part.variables() == set.variables() and is_nearest_part(part, set, wishes)
  }

  var settled = List<Equation>(), weighted = List<Expression>()
  for at, wish in wishes {
    invariant are_settled(wishes[..at], misses[..at], settled, weighted)

    excess = wish.difference.sub(Expression.number(misses[at]))
    weighted.push(excess.scaled(misses[at]))
    settled.push(Equation { difference: excess })
  }

  // `implies` and `constrain` would add a long fraction for each term of the canonical equations.
  own = short_equations(set)
  balance = Equation { difference: Expression.sum(weighted) }
  if Flat.solve(set.variables(), own + [balance]).flat != set { return none }
  spec conditions = settled
  part = Flat.solve(set.variables(), own + settled).flat
  if part.is_empty() { return none }
  proof settled_part_is_nearest(part, set, wishes, misses, conditions, weighted)
  part
}

fn short_equations(set: Flat) -> List<Equation> {
  claim every point: Valuation<Rational> { all_hold(result, point) == set.holds_at(point) }

  shortened(set.relations.basis()).map(row => Equation { difference: set.scope.decode(row) })
}

// Returns each wish's miss at the nearest points of a set that isn't empty.
fn least_misses(set: Flat, wishes: [Vector<Rational>]) -> List<Rational> {
  claim result.size == wishes.size

  var directions = set.generators()
  origin = directions.pop() else panic("a set that isn't empty has a point")

  // A direction's effect is how it changes each miss, and the origin's is its misses. Short
  // directions seldom change the same misses, which keeps the conditions below sparse.
  wishes_by_column = transpose(wishes, set.scope.width())
  effects = (shortened(directions) + [origin]).map(generator => generator.times(wishes_by_column))

  // The unknowns are how far to go in each direction. At the nearest points, the misses are at
  // right angles to each direction's effect.
  effects_by_wish = transpose(effects, wishes.size)
  var conditions = effects.map(effect => effect.times(effects_by_wish))
  _ = conditions.pop()
  distances = Subspace.spanned_by(effects.size, conditions).kernel().pop()
    else panic("a sum of squares has a least value")

  var misses = List.filled(wishes.size, Rational.from_int(0))
  for entry in distances.times(effects).entries {
    (misses.get(entry.column) else no_such_column()) = entry.value
  }

  misses
}
