// Lines, planes and higher flats over an exact field, as values over named variables.

pub module

import ./algebra/expression
import ./fields/field
import ./fields/modular
import ./fields/rational

pub trait Field = field.Field
pub type Rational = rational.Rational
pub type Modular<p> = modular.Modular<p>

pub type Term<F: Field = Rational> = expression.Term<F>
pub type Expression<F: Field = Rational> = expression.Expression<F>
pub type Equation<F: Field = Rational> = expression.Equation<F>
