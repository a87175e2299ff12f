// The numbers of a field as proofs see them, and their laws. None of this runs.
import ./field { Field }

// Each field says which pairs stand for its numbers, and how they're added and multiplied.
pub spec data Scalar<F: Field> { top: Int, bottom: Int } where bottom > 0

pub spec fn zero<F: Field>() -> Scalar<F> { F.model_of_int(0) }

pub spec fn one<F: Field>() -> Scalar<F> { F.model_of_int(1) }

pub spec fn Scalar.plus(self, other: Scalar<F>) -> Scalar<F> {
  opaque
  F.model_sum(self, other)
}

pub spec fn Scalar.times(self, other: Scalar<F>) -> Scalar<F> {
  opaque
  F.model_product(self, other)
}

pub spec fn Scalar.negated(self) -> Scalar<F> { F.model_of_int(-1).times(self) }

// Any pair can be added or multiplied, but only those in the field's own form come out unchanged.
pub spec fn is_scalar<F: Field>(a: Scalar<F>) -> Bool {
  opaque
  a.plus(zero<F>()) == a
}

// These are the laws of a commutative ring. Inverses are claimed by `Field.inverse`.
pub spec fn obey_laws<F: Field>(a: Scalar<F>, b: Scalar<F>, c: Scalar<F>) -> Bool {
  a.plus(b) == b.plus(a)
    and a.plus(b).plus(c) == a.plus(b.plus(c))
    and a.plus(a.negated()) == zero<F>()
    and a.times(b) == b.times(a)
    and a.times(b).times(c) == a.times(b.times(c))
    and a.times(one<F>()) == a.plus(zero<F>())
    and a.times(b.plus(c)) == a.times(b).plus(a.times(c))
    and is_scalar(a.plus(b))
    and is_scalar(a.times(b))
    and is_scalar(one<F>())
}

proof fn laws<F: Field>(a: Scalar<F>, b: Scalar<F>, c: Scalar<F>) {
  claim obey_laws(a, b, c)

  prove F.model_is_lawful(a, b, c) or obey_laws(a, b, c)
}

proof fn about_sums<F: Field>(a: Scalar<F>, b: Scalar<F>) {
  about a.plus(b)
  claim a.plus(b) == b.plus(a) and is_scalar(a.plus(b))
  claim if b == zero<F>() and is_scalar(a) { a.plus(b) == a }

  laws(a, b, b)
}

proof fn about_zero_and_one<F: Field>() {
  about zero<F>()
  claim is_scalar(zero<F>()) and is_scalar(one<F>())

  laws(one<F>(), one<F>().negated(), one<F>())
}

pub proof fn regroup_sum<F: Field>(a: Scalar<F>, b: Scalar<F>, c: Scalar<F>) {
  claim a.plus(b).plus(c) == a.plus(b.plus(c)) and a.plus(b).plus(c) == a.plus(c).plus(b)

  laws(a, b, c)
  laws(a, c, b)
}

pub proof fn regroup_product<F: Field>(a: Scalar<F>, b: Scalar<F>, c: Scalar<F>) {
  claim a.times(b).times(c) == a.times(b.times(c))

  laws(a, b, c)
}

pub proof fn distribute<F: Field>(a: Scalar<F>, b: Scalar<F>, c: Scalar<F>) {
  claim a.times(b.plus(c)) == a.times(b).plus(a.times(c))

  laws(a, b, c)
}

// Says when a sum is 0.
pub proof fn opposites<F: Field>(a: Scalar<F>, b: Scalar<F>) {
  claim a.plus(a.negated()) == zero<F>()
  claim if is_scalar(b) and a.plus(b) == zero<F>() { b == a.negated() }

  laws(a, b, b)
  laws(F.model_of_int(-1), a, a)
  regroup_sum(b, a, a.negated())
}

proof fn about_products<F: Field>(a: Scalar<F>, b: Scalar<F>) {
  about a.times(b)
  claim a.times(b) == b.times(a) and is_scalar(a.times(b))
  claim if b == zero<F>() { a.times(b) == zero<F>() }
  claim if b == one<F>() and is_scalar(a) { a.times(b) == a }

  laws(a, b, b)
  opposites(a.times(b), b)
  regroup_sum(a.times(b), a.times(b), a.times(b).negated())
}

pub proof fn difference_is_zero<F: Field>(a: Scalar<F>, b: Scalar<F>) {
  require is_scalar(a), is_scalar(b)
  claim (a.plus(b.negated()) == zero<F>()) == (a == b)

  opposites(b, a)
  regroup_sum(a, b.negated(), b)
}

pub proof fn minus_one_is_not_zero<F: Field>() {
  claim if F.is_faithful() { zero<F>().plus(F.model_of_int(-1)) != zero<F>() }

  opposites(one<F>(), one<F>())
  laws(F.model_of_int(-1), one<F>(), one<F>())
}

pub spec fn total<F: Field>(parts: [Scalar<F>]) -> Scalar<F> {
  claim is_scalar(result) by { about_zero_and_one<F>() }

  last = parts.last() else return zero<F>()
  total(parts[..parts.size - 1]).plus(last)
}

pub proof fn total_of_both<F: Field>(a: [Scalar<F>], b: [Scalar<F>]) {
  claim total(a + b) == total(a).plus(total(b))

  if b.last() is some(last) {
    total_of_both(a, b[..b.size - 1])
    regroup_sum(total(a), total(b[..b.size - 1]), last)
  }
}

proof fn total_without<F: Field>(parts: [Scalar<F>], at: Int) {
  require 0 <= at < parts.size
  claim total(parts) == total(parts.without(at)).plus(parts[at])

  total_of_both(parts[..=at], parts[at + 1..])
  regroup_sum(total(parts[..at]), parts[at], total(parts[at + 1..]))
}

pub proof fn total_ignores_order<F: Field>(a: [Scalar<F>], b: [Scalar<F>]) {
  require is_permutation(a, b)
  decreases a.size
  claim total(a) == total(b)

  if a.last() is some(last) and b.find(last) is some(at) {
    total_without(b, at)
    total_ignores_order(a[..a.size - 1], b.without(at))
  }
}
