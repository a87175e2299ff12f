// Lines, planes and higher flats over an exact field, as values over named variables.
// README.md has an example, and a table of the calls.

pub module

import ./algebra/contradiction
import ./algebra/expression
import ./algebra/reason
import ./fields/field
import ./fields/modular
import ./fields/rational
import ./fields/scalar
import ./flats/flat
import ./flats/system
import ./flats/variables

pub trait Field = field.Field
pub type Rational = rational.Rational
pub type Modular<p> = modular.Modular<p>

pub type Term<F: Field = Rational> = expression.Term<F>
pub type Expression<F: Field = Rational> = expression.Expression<F>
pub type Equation<F: Field = Rational> = expression.Equation<F>

pub type Coordinates<F: Field = Rational> = variables.Coordinates<F>
pub type Flat<F: Field = Rational> = flat.Flat<F>
pub type LinearMap<F: Field = Rational> = flat.LinearMap<F>
pub type Solution<F: Field = Rational> = flat.Solution<F>
pub type Contradiction<F: Field = Rational> = contradiction.Contradiction<F>
pub type Multiple<F: Field = Rational> = contradiction.Multiple<F>
pub type VariableError = variables.VariableError

pub type System<F: Field = Rational> = system.System<F>
pub type Constraint<F: Field = Rational> = reason.Constraint<F>
pub type Outcome<F: Field = Rational> = system.Outcome<F>
pub type ChangeOutcome<F: Field = Rational> = system.ChangeOutcome<F>
pub type Reason<F: Field = Rational> = reason.Reason<F>
pub type LabeledMultiple<F: Field = Rational> = reason.LabeledMultiple<F>
pub type LabelError = system.LabelError

// Only claims use these. They're a number and a point, with no limit on size.
pub type Scalar<F: Field> = scalar.Scalar<F>
pub type Valuation<F: Field> = expression.Valuation<F>

// Makes a point or a direction from whole numbers, as in `coordinates<Rational>([("x", 1)])`.
// If a name is repeated, its later value is kept.
pub fn coordinates<F: Field>(pairs: [(Text, Int)]) -> Coordinates<F> {
  Map.of(pairs, ((name, n)) => (name, F.from_int(n)))
}

// Returns the points of a rational set at which the sum of the squared misses is least. A wish's
// *miss* is its left side minus its right. To rank wishes, ask again of the answer.
pub fn nearest(set: Flat, wishes: [Equation]) -> Flat fails VariableError {
  flat.nearest(set, wishes)
}

// Does the same for the wishes that each of these variables equals its value.
pub fn nearest_to(set: Flat, values: Coordinates) -> Flat fails VariableError {
  flat.nearest_to(set, values)
}
