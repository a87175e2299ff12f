// Lines, planes and higher flats over an exact field, as values over named variables.

pub module

import ./fields/field
import ./fields/modular
import ./fields/rational

pub trait Field = field.Field
pub type Rational = rational.Rational
pub type Modular<p> = modular.Modular<p>
