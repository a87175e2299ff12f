// The part of a rational flat that's nearest to some wishes, by least squares. These aren't
// methods, since a method would be for every field, and the others have no distance.
part of flat

// Finding the dependent effects takes an elimination of its own. So it's only done if there are
// over this many for each wish, when at least half are sure to go. The number only affects speed.
const effects_per_wish = 2

// Spelling out a wish of length n in the conditions takes about n squared entries. A wish is *long*
// if n is over this many times the square root of the entries in all of the wishes. Below that, an
// unknown of its own would save little. The number only affects speed.
const long_wish_ratio = 2

// Returns the points of the set at which the sum of the squared misses is least. A wish's *miss* is
// its left side minus its right. To rank wishes, ask again of the answer.
pub fn nearest(set: Flat, wishes: [Equation]) -> Flat fails VariableError {
  claim succeeds == mention_only(wishes, set.variables())
  claim if succeeds {
    result.variables() == set.variables() and is_nearest_part(result, set, wishes)
  }

  rows = wishes.map(wish => set.scope.encode(wish.difference))
  if set.is_empty() { return set }
  misses = least_misses(set, rows)
  part = part_missing_by(set, wishes, misses) catch _ { panic("the wishes' names were checked") }
  part else panic("the misses that were found are the least")
}

// Does the same for the wishes that each of these variables equals its value.
pub fn nearest_to(set: Flat, values: Coordinates) -> Flat fails VariableError {
  nearest(
    set,
    values.map((name, value) => Equation(Expression.variable(name), Expression.number(value))),
  )
}

// Returns the points at which the wishes have these misses, or none unless they're the least.
//
// They're the least if some point has them, and the wishes, weighted by them, add up to the same
// at each point of the set. Any other point's squares then add up to these squares, plus the
// squares of how far its misses are from these.
fn part_missing_by(set: Flat, wishes: [Equation], misses: [Rational]) -> Flat? fails VariableError {
  require misses.size == wishes.size
  claim if succeeds and result is some(part) {
    part.variables() == set.variables() and is_nearest_part(part, set, wishes)
  }

  var settled = List<Equation>(), weighted = List<Expression>()
  for at, wish in wishes {
    invariant are_settled(wishes[..at], misses[..at], settled, weighted)

    excess = wish.difference.sub(Expression.number(misses[at]))
    weighted.push(excess.scaled(misses[at]))
    settled.push(Equation { difference: excess })
  }

  // `implies` and `constrain` would add a long fraction for each term of the canonical equations.
  own = short_equations(set)
  balance = Equation { difference: Expression.sum(weighted) }
  if Flat.solve(set.variables(), own + [balance]).flat != set { return none }
  spec conditions = settled
  part = Flat.solve(set.variables(), own + settled).flat
  if part.is_empty() { return none }
  proof settled_part_is_nearest(part, set, wishes, misses, conditions, weighted)
  part
}

fn short_equations(set: Flat) -> List<Equation> {
  claim every point: Valuation<Rational> { all_hold(result, point) == set.holds_at(point) }

  shortened(set.relations.basis()).map(row => Equation { difference: set.scope.decode(row) })
}

// Returns each wish's miss at the nearest points of a set that isn't empty.
fn least_misses(set: Flat, wishes: [Vector<Rational>]) -> List<Rational> {
  claim result.size == wishes.size

  // Start with the misses at the set's origin, and then move along its directions.
  frame = set.relations.frame() else panic("a set that isn't empty has a point")
  wishes_by_column = transpose(wishes, set.scope.width())
  var misses = List.filled(wishes.size, Rational.from_int(0))
  add_to_misses(edit misses, frame.origin.times(wishes_by_column))

  // A direction's *effect* is how it changes each miss. Short directions seldom change the same
  // misses, which keeps the conditions in `best_distances` sparse.
  var effects = shortened(frame.directions).map(direction => direction.times(wishes_by_column))
  if effects.size > effects_per_wish * wishes.size {
    effects = without_dependent(wishes.size, effects)
  }

  distances = best_distances(misses, effects)
  add_to_misses(edit misses, distances.times(effects))
  misses
}

fn add_to_misses(edit misses: [Rational], change: Vector<Rational>) {
  for entry in change.entries {
    edit miss = misses.get(entry.position()) else no_such_position()

    // Adding a long fraction takes a while, even to 0.
    miss = if miss.is_zero() { entry.value } else { miss.add(entry.value) }
  }
}

// Drops each effect that's a combination of earlier ones, since those can reach the same misses.
// That leaves no more effects than there are wishes.
fn without_dependent(wish_count: Size, effects: [Vector<Rational>]) -> List<Vector<Rational>> {
  dependent = Set.of(find_dependent(wish_count, effects, max_rank: wish_count))
  var needed = List<Vector<Rational>>()
  for at, effect in effects {
    if not dependent.has(at) { needed.push(effect) }
  }

  needed
}

// A wish's miss is its miss at the origin, plus each direction's slope times the distance along it.
type Miss { at_origin: Rational, slopes: Vector<Rational> }

// Returns the number of terms that aren't 0.
fn Miss.length(self) -> Int { @slopes.entries.size + Int(not @at_origin.is_zero()) }

// Returns how far to go from the origin in each direction, to make the squared misses least.
fn best_distances(at_origin: [Rational], effects: [Vector<Rational>]) -> Vector<Rational> {
  var misses = List<Miss>()
  for wish, slopes in take transpose(effects, at_origin.size) {
    misses.push(Miss { at_origin: at_origin.get(wish) else no_such_position(), slopes })
  }

  // The unknowns are the distances, and then the misses of the long wishes. Constants come last.
  long = long_wishes(misses)
  constant_column = effects.size + long.size
  constant = Vector<Rational>.unit(constant_column)
  var rows = misses.map(miss => miss.slopes.plus_multiple(miss.at_origin, constant))

  // One condition ties a long wish's miss to its unknown, which stands for it in all the others.
  var conditions = List<Vector<Rational>>()
  for at, wish in long {
    unknown = Vector<Rational>.unit(effects.size + at)
    edit row = rows.get(wish) else no_such_position()
    conditions.push(row.plus_multiple(Rational.from_int(-1), unknown))
    row = unknown
  }

  // At the nearest points, the misses are at right angles to each direction's effect.
  for effect in effects { conditions.push(effect.times(rows)) }

  // Every solution is a nearest point, and they all have the same misses, so any one will do.
  solutions = Subspace.spanned_by(constant_column + 1, conditions).frame()
    else panic("a sum of squares has a least value")
  Vector.sum(solutions.origin.entries.filter(entry => entry.column < effects.size))
}

// Returns the positions of the long wishes.
fn long_wishes(misses: [Miss]) -> List<Size> {
  var total: Size = 0
  for miss in misses {
    total = Size.of(total + miss.length()) else panic("the misses fit in memory")
  }

  longest_short = long_wish_ratio * total.isqrt()
  var long = List<Size>()
  for wish, miss in misses {
    if miss.length() > longest_short { long.push(wish) }
  }

  long
}
