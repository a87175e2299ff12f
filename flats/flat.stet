// Flats, and their stored form.
part solving, spanning, projecting, reading, mapping, nearest, flat_proofs, spanning_proofs
part nearest_proofs

import ../algebra/contradiction { Contradiction, Multiple }
import ../algebra/expression { Equation, Expression, Valuation, all_hold }
import ../algebra/names { name_text }
import ../fields/field { Field }
import ../fields/rational { Rational, adding_no_negative, adding_a_square, is_at_most }
import ../fields/scalar {
  Scalar, distribute, is_scalar, minus_one_is_not_zero, one, opposites, regroup_sum, total, zero,
}
import ../linear/combining { find_combination, find_dependent }
import ../linear/forms {
  pairing, pairing_is_linear, pairing_of_some_columns, pairings_agree, pairings_differ,
}
import ../linear/indexes { no_such_position }
import ../linear/points {
  dot_is_linear, dot_of_zeros, dot_reads_only_its_columns, moved_along, moved_coordinate,
}
import ../linear/shortening { shortened }
import ../linear/subspace { Subspace, equal_solutions_mean_identical, is_spanned }
import ../linear/vector { unit_point, all_fit, all_vanish, Point, Vector, transpose }
import ./variables { Coordinates, VariableError, Variables }

// The solutions of some linear equations: a point, a line, a plane and so on, or the empty set.
//
// It's stored as its *relations*, which are all the expressions that are 0 at each of its points.
// They depend only on the set, so `==` compares sets, and a Flat can be the key of a Map.
pub type Flat<F: Field = Rational> { internal readonly scope: Variables, relations: Subspace<F> }
  claim @relations.width() == @scope.width()
  claim if @relations.is_pivot(@scope.constant_column()) { @relations.is_whole() }

Flat is Equal

// Says that the point is in the set, whatever it gives the variables that the set doesn't have.
pub spec fn Flat.holds_at(self, point: Valuation<F>) -> Bool {
  @relations.vanishes_at(@scope.point(point))
}

pub spec fn Flat.is_inside(self, other: Flat<F>) -> Bool {
  every point: Valuation<F> {
    if @holds_at(point) { other.holds_at(point) }
  }
}

// Equal sets over the same variables have identical stored forms, however they were made.
pub proof fn equal_sets_are_identical<F: Field>(a: Flat<F>, b: Flat<F>) {
  require F.is_faithful(), a.variables() == b.variables()
  require every point: Valuation<F> { a.holds_at(point) == b.holds_at(point) }
  claim identical(a, b)

  prove every point: Point<F> {
    a.relations.vanishes_at(point) == b.relations.vanishes_at(point)
  } by {
    // Each set is inside the other.
    if a.relations.vanishes_at(point) { inner_set_has_no_other_solutions(a, b, point) }
    if b.relations.vanishes_at(point) { inner_set_has_no_other_solutions(b, a, point) }
  }

  equal_solutions_mean_identical(a.relations, b.relations)
}

// Variables are kept in order, so two sets that have the same ones list them alike.
internal proof fn same_variables_are_listed_alike<F: Field>(a: Flat<F>, b: Flat<F>) {
  require every name: Text { a.variables().has(name) == b.variables().has(name) }
  claim a.variables() == b.variables()

  same_members_sorted(a.scope.names, b.scope.names, (first, second) => first < second)
}

// Returns the whole space, in which each variable is free.
pub fn Flat.everything(variables: [Text]) -> Flat<F> {
  claim every name: Text { result.variables().has(name) == variables.has(name) }
  claim if F.is_faithful() {
    every point: Valuation<F> { result.holds_at(point) }
  }

  Flat.from_relations(Variables(variables), [])
}

// Returns the set that has no points.
pub fn Flat.empty(variables: [Text]) -> Flat<F> {
  claim every name: Text { result.variables().has(name) == variables.has(name) }
  claim result.is_empty()

  Flat.nowhere(Variables(variables))
}

// Every expression is a relation of the empty set, so it needs no special case in a span or a map.
fn Flat.nowhere(take scope: Variables) -> Flat<F> {
  Flat { relations: Subspace.whole(scope.width()), scope }
}

// Returns the set on which each of these encoded expressions is 0.
fn Flat.from_relations(take scope: Variables, take rows: List<Vector<F>>) -> Flat<F> {
  claim result.scope == scope
  claim if F.is_faithful() {
    every point: Valuation<F> {
      result.holds_at(point) == all_vanish(rows, scope.point(point))
    }
  }

  Flat.canonical(Subspace.spanned_by(scope.width(), rows), scope)
}

fn Flat.canonical(take relations: Subspace<F>, take scope: Variables) -> Flat<F> {
  proved require relations.width() == scope.width()
  claim result.scope == scope
  claim if F.is_faithful() {
    every point: Valuation<F> {
      result.holds_at(point) == relations.vanishes_at(scope.point(point))
    }
  }

  is_empty = relations.is_pivot(scope.constant_column())
  if is_empty { Flat.nowhere(scope) } else { Flat { scope, relations } }
}

// Returns the names of the variables, in order.
pub fn Flat.variables(self) -> [Text] { @scope.names }

pub fn Flat.is_empty(self) -> Bool {
  claim if F.is_faithful() {
    result == every point: Valuation<F> { not @holds_at(point) }
  }

  proof @has_a_point()
  @relations.is_pivot(@scope.constant_column())
}

// Returns 0 for a point, 1 for a line and so on, or none for the empty set.
pub fn Flat.dimension(self) -> Size? {
  if @is_empty() { return none }
  Size.of(@scope.names.size - @relations.dimension()) else panic("only variables are pivots")
}

// Returns the number of independent relations.
internal fn Flat.rank(self) -> Size { @relations.dimension() }

// Returns the canonical equations. Every linear relation that holds on the set is a combination of
// them. Each one's first variable has the coefficient 1, and appears in none of the others. The
// empty set has just `0 = 1`.
pub fn Flat.equations(self) -> List<Equation<F>> {
  claim mention_only(result, @variables())
  claim if F.is_faithful() {
    every point: Valuation<F> { all_hold(result, point) == @holds_at(point) }
  }

  proof minus_one_is_not_zero<F>()
  if @is_empty() { return [Equation.impossible()] }
  @relations.basis().map(row => Equation { difference: @scope.decode(row) })
}

// A flat prints as `{x, y, z | x + y = 1, z = 2}`.
Flat<F> is Shown {
  fn text(self) -> Text {
    names = @scope.names.map(name => name_text(name)).join(", ")
    conditions = @equations().map(equation => "{equation}").join(", ")
    if conditions.is_empty() { "\{{names}}" } else { "\{{names} | {conditions}}" }
  }
}
