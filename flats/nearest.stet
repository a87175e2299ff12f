// The part of a rational flat that's nearest to some wishes, by least squares. These aren't
// methods, since a method would be for every field, and the others have no distance.
part of flat

// Returns the points of the set at which the sum of the squared misses is least. A wish's *miss* is
// its left side minus its right. To rank wishes, ask again of the answer.
pub fn nearest(set: Flat, wishes: [Equation]) -> Flat fails VariableError {
  claim succeeds == mention_only(wishes, set.variables())
  claim if succeeds {
    result.variables() == set.variables() and is_nearest_part(result, set, wishes)
  }

  rows = wishes.map(wish => set.scope.encode(wish.difference))
  if set.is_empty() { return set }
  misses = least_misses(set, rows)
  part = part_missing_by(set, wishes, misses) catch _ { panic("the wishes' names were checked") }
  part else panic("the misses that were found are the least")
}

// Does the same for the wishes that each of these variables equals its value.
pub fn nearest_to(set: Flat, values: Coordinates) -> Flat fails VariableError {
  nearest(
    set,
    values.map((name, value) => Equation(Expression.variable(name), Expression.number(value))),
  )
}

// Returns the points at which the wishes have these misses, or none unless they're the least.
//
// They're the least if some point has them, and the wishes, weighted by them, add up to the same
// at each point of the set. Any other point's squares then add up to these squares, plus the
// squares of how far its misses are from these.
fn part_missing_by(set: Flat, wishes: [Equation], misses: [Rational]) -> Flat? fails VariableError {
  require misses.size == wishes.size
  claim if succeeds and result is some(part) {
    part.variables() == set.variables() and is_nearest_part(part, set, wishes)
  }

  var settled = List<Equation>(), weighted = List<Expression>()
  for at, wish in wishes {
    invariant are_settled(wishes[..at], misses[..at], settled, weighted)

    excess = wish.difference.sub(Expression.number(misses[at]))
    weighted.push(excess.scaled(misses[at]))
    settled.push(Equation { difference: excess })
  }

  // `implies` and `constrain` would add a long fraction for each term of the canonical equations.
  own = short_equations(set)
  balance = Equation { difference: Expression.sum(weighted) }
  if Flat.solve(set.variables(), own + [balance]).flat != set { return none }
  spec conditions = settled
  part = Flat.solve(set.variables(), own + settled).flat
  if part.is_empty() { return none }
  proof settled_part_is_nearest(part, set, wishes, misses, conditions, weighted)
  part
}

fn short_equations(set: Flat) -> List<Equation> {
  claim every point: Valuation<Rational> { all_hold(result, point) == set.holds_at(point) }

  shortened(set.relations.basis()).map(row => Equation { difference: set.scope.decode(row) })
}

// Returns each wish's miss at the nearest points of a set that isn't empty.
fn least_misses(set: Flat, wishes: [Vector<Rational>]) -> List<Rational> {
  claim result.size == wishes.size

  var directions = set.generators()
  origin = directions.pop() else panic("a set that isn't empty has a point")

  // A direction's effect is how it changes each miss, and the origin's is its misses. Short
  // directions seldom change the same misses, which keeps the conditions below sparse.
  wishes_by_column = transpose(wishes, set.scope.width())
  var effects = shortened(directions).map(direction => direction.times(wishes_by_column))
  if effects.size > 2 * wishes.size { effects = without_dependent(wishes.size, effects) }
  effects.push(origin.times(wishes_by_column))

  var misses = List.filled(wishes.size, Rational.from_int(0))
  for entry in shortest_sum(effects, wishes.size).entries {
    (misses.get(entry.position()) else no_such_position()) = entry.value
  }

  misses
}

// A few wishes need no more directions than that.
fn without_dependent(width: Size, effects: [Vector<Rational>]) -> List<Vector<Rational>> {
  dependent = Set.of(find_dependent(width, effects, max_rank: width))
  var needed = List<Vector<Rational>>()
  for at, effect in effects {
    if not dependent.has(at) { needed.push(effect) }
  }

  needed
}

// Returns the shortest vector that's the last effect plus multiples of the others.
fn shortest_sum(take effects: List<Vector<Rational>>, wish_count: Size) -> Vector<Rational> {
  // The unknowns are how far to go in each direction. Spelling out a long wish's miss in each of
  // its directions' conditions would square its length, so such a miss is an unknown too.
  long = long_wishes(effects, wish_count)
  origin = effects.pop() else panic("the last effect is the origin's")
  first_spare = effects.size
  effects.grow_by(long.size, Vector.sum([]))
  effects.push(origin)

  var misses = transpose(effects, wish_count), conditions = List<Vector<Rational>>()
  for at, wish in long {
    unknown = Vector<Rational>.unit(first_spare + at)
    edit miss = misses.get(wish) else no_such_position()
    conditions.push(miss.plus_multiple(Rational.from_int(-1), unknown))
    miss = unknown
  }

  // At the nearest points, the misses are at right angles to each direction's effect.
  for effect in effects[..first_spare] { conditions.push(effect.times(misses)) }
  distances = Subspace.spanned_by(effects.size, conditions).kernel().pop()
    else panic("a sum of squares has a least value")
  distances.times(effects)
}

// Returns the wishes whose length, squared, is several times that of all the wishes together.
fn long_wishes(effects: [Vector<Rational>], wish_count: Size) -> List<Size> {
  longest_short = 2 * count_entries(effects).isqrt()
  var long = List<Size>()
  for wish, miss in transpose(effects, wish_count) {
    if miss.entries.size > longest_short { long.push(wish) }
  }

  long
}
