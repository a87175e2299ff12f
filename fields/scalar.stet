// The numbers of a field as proofs see them, and their laws. None of this runs.
import ./field { Field }

// Each field says which pairs stand for its numbers, and how they're added and multiplied.
pub spec data Scalar<F: Field> { top: Int, bottom: Int } where bottom > 0

pub spec fn zero<F: Field>() -> Scalar<F> { F.model_of_int(0) }

pub spec fn one<F: Field>() -> Scalar<F> { F.model_of_int(1) }

pub spec fn Scalar.plus(self, other: Scalar<F>) -> Scalar<F> { F.model_sum(self, other) }

pub spec fn Scalar.times(self, other: Scalar<F>) -> Scalar<F> { F.model_product(self, other) }

pub spec fn Scalar.negated(self) -> Scalar<F> { F.model_of_int(-1).times(self) }

// Any pair can be added or multiplied, but only those in the field's own form come out unchanged.
pub spec fn is_scalar<F: Field>(a: Scalar<F>) -> Bool { a.plus(zero<F>()) == a }

// These are the laws of a commutative ring. Inverses are claimed by `Field.inverse`.
pub spec fn obey_laws<F: Field>(a: Scalar<F>, b: Scalar<F>, c: Scalar<F>) -> Bool {
  a.plus(b) == b.plus(a)
    and a.plus(b).plus(c) == a.plus(b.plus(c))
    and a.plus(a.negated()) == zero<F>()
    and a.times(b) == b.times(a)
    and a.times(b).times(c) == a.times(b.times(c))
    and a.times(one<F>()) == a.plus(zero<F>())
    and a.times(b.plus(c)) == a.times(b).plus(a.times(c))
    and is_scalar(a.plus(b))
    and is_scalar(a.times(b))
    and is_scalar(one<F>())
}
