// Flats that are given by points and directions, which together are called *generators*.
part of flat

// Returns the smallest flat that has all of the points, and runs along each of the directions. With
// no points, that's the empty set. A point has to give every variable, while a direction is 0 in
// those that it leaves out.
pub fn Flat.from_points(
  variables: [Text],
  points: [Coordinates<F>],
  directions: [Coordinates<F>] = [],
) -> Flat<F> fails VariableError {
  scope = Variables(variables)
  encoded_points = points.map(point => scope.encode_point(point))
  encoded_directions = directions.map(direction => scope.encode_direction(direction))
  Flat.from_generators(scope, encoded_points + encoded_directions)
}

// Returns the smallest flat that contains both sets, over the variables of both.
pub fn Flat.span(self, other: Flat<F>) -> Flat<F> {
  claim every name: Text {
    result.variables().has(name) == (@variables().has(name) or other.variables().has(name))
  }

  claim if F.is_faithful() { @is_inside(result) and other.is_inside(result) }
  claim if F.is_faithful() {
    every bound: Flat<F> {
      if bound.variables() == result.variables() and @is_inside(bound) and other.is_inside(bound) {
        result.is_inside(bound)
      }
    }
  }

  scope = Variables(@variables() + other.variables())
  joined = Flat.from_generators(scope, @generators_over(scope) + other.generators_over(scope))
  proof if F.is_faithful() { join_is_smallest(joined, self, other) }
  joined
}

// Returns the point of the set at which each variable that starts no equation is 0, or none if the
// set is empty.
pub fn Flat.point(self) -> Coordinates<F>? {
  nonzero = @scope.decode_coordinates((try @relations.frame()).origin)
  Map.of(@variables(), name => (name, nonzero.get(name) else F.from_int(0)))
}

// Returns a basis of the directions in which the set runs, without their zeros. There's one for
// each variable that starts no equation, and it adds 1 to that variable.
pub fn Flat.directions(self) -> List<Coordinates<F>> {
  frame = @relations.frame() else return []
  frame.directions.map(direction => @scope.decode_coordinates(direction))
}

fn Flat.from_generators(take scope: Variables, generators: [Vector<F>]) -> Flat<F> {
  claim result.scope == scope
  claim if F.is_faithful() {
    every point: Valuation<F> {
      result.holds_at(point) == is_spanned(generators, scope.point(point), scope.width())
    }
  }

  Flat.canonical(Subspace.annihilator(scope.width(), generators), scope)
}

// Returns the directions and then a point, or nothing for the empty set.
fn Flat.generators(self) -> List<Vector<F>> { @relations.kernel() }

// Returns generators in the columns of `scope`, which drops the variables that aren't there, and
// leaves free those that are new.
fn Flat.generators_over(self, scope: Variables) -> List<Vector<F>> {
  claim all_fit(result, scope.width())
  claim if F.is_faithful() and @scope.is_within(scope) {
    every form: Point<F> { all_vanish(result, form) == @meets(scope, form) }
  }

  if @is_empty() { return [] }
  var generators = @generators().map(generator => @scope.translate(generator, scope))
  for column, name in scope.names {
    invariant every form: Point<F> {
      all_vanish(generators, form)
        == (@relations.implies(@scope.point_from(scope, form))
          and @knows_variables(scope, form, column))
    }

    if @scope.find(name) is none { generators.push(Vector.unit(column)) }
  }

  proof if @scope.is_within(scope) { @meets_in_wider_scope(scope) }
  generators
}
