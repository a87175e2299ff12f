// Shows that fractions in lowest terms obey the laws of a field.
part of rational

// Returns `top / bottom` in lowest terms.
spec fn fraction(top: Int, bottom: Int) -> Scalar<Rational> {
  opaque

  require bottom > 0
  claim is_lowest(result.top, result.bottom) and result.top * bottom == top * result.bottom

  (new_top, new_bottom) = cofactors(top, bottom)
  cancelling_gives_lowest_terms(top, bottom, new_top, new_bottom)
  Scalar { top: new_top, bottom: new_bottom }
}

// So an answer that has the right value, and is in lowest terms, is the model's answer.
proof fn fraction_is(top: Int, bottom: Int, a: Scalar<Rational>) {
  require bottom > 0, is_lowest(a.top, a.bottom), a.top * bottom == top * a.bottom
  claim fraction(top, bottom) == a

  b = fraction(top, bottom)
  lowest_terms_are_unique(a.top, a.bottom, b.top, b.bottom)
}

proof fn reciprocals_multiply_to_one(a: Scalar<Rational>, b: Scalar<Rational>) {
  require a.top * b.top == b.bottom * a.bottom
  claim a.times(b) == one<Rational>()

  fraction_is(a.top * b.top, a.bottom * b.bottom, one<Rational>())
}

proof fn equal_fractions(a: Int, b: Int, c: Int, d: Int) {
  require b > 0, d > 0, a * d == c * b
  claim fraction(a, b) == fraction(c, d)

  x = fraction(a, b)
  fraction_is(c, d, x)
}

proof fn cancelling_early_is_harmless(top: Int, bottom: Int, c: Scalar<Rational>) {
  require bottom > 0
  claim fraction(top, bottom).plus(c)
    == fraction(top * c.bottom + c.top * bottom, bottom * c.bottom)
  claim fraction(top, bottom).times(c) == fraction(top * c.top, bottom * c.bottom)

  a = fraction(top, bottom)
  equal_fractions(
    a.top * c.bottom + c.top * a.bottom,
    a.bottom * c.bottom,
    top * c.bottom + c.top * bottom,
    bottom * c.bottom,
  )
  equal_fractions(a.top * c.top, a.bottom * c.bottom, top * c.top, bottom * c.bottom)
}

proof fn sums_obey_laws(a: Scalar<Rational>, b: Scalar<Rational>, c: Scalar<Rational>) {
  claim a.plus(b) == b.plus(a)
  claim a.plus(b).plus(c) == b.plus(c).plus(a)
  claim a.negated().plus(a) == Scalar { top: 0, bottom: 1 }

  cancelling_early_is_harmless(a.top * b.bottom + b.top * a.bottom, a.bottom * b.bottom, c)
  cancelling_early_is_harmless(b.top * c.bottom + c.top * b.bottom, b.bottom * c.bottom, a)
  cancelling_early_is_harmless(-a.top, a.bottom, a)
  fraction_is(0, a.bottom * a.bottom, Scalar { top: 0, bottom: 1 })
}

proof fn products_obey_laws(a: Scalar<Rational>, b: Scalar<Rational>, c: Scalar<Rational>) {
  claim a.times(b) == b.times(a)
  claim a.times(b).times(c) == b.times(c).times(a)

  cancelling_early_is_harmless(a.top * b.top, a.bottom * b.bottom, c)
  cancelling_early_is_harmless(b.top * c.top, b.bottom * c.bottom, a)
}

proof fn products_distribute(a: Scalar<Rational>, b: Scalar<Rational>, c: Scalar<Rational>) {
  claim b.plus(c).times(a) == a.times(b).plus(a.times(c))

  (ab_top, ab_bottom) = (a.top * b.top, a.bottom * b.bottom)
  (ac_top, ac_bottom) = (a.top * c.top, a.bottom * c.bottom)
  sum_top = b.top * c.bottom + c.top * b.bottom
  cancelling_early_is_harmless(sum_top, b.bottom * c.bottom, a)
  cancelling_early_is_harmless(ab_top, ab_bottom, a.times(c))
  cancelling_early_is_harmless(ac_top, ac_bottom, Scalar { top: ab_top, bottom: ab_bottom })
  equal_fractions(
    sum_top * a.top,
    b.bottom * c.bottom * a.bottom,
    ac_top * ab_bottom + ab_top * ac_bottom,
    ac_bottom * ab_bottom,
  )
}

proof fn adding_zero_cancels(a: Scalar<Rational>) {
  claim a.plus(zero<Rational>()) == fraction(a.top, a.bottom)
  claim a.times(one<Rational>()) == fraction(a.top, a.bottom)
  claim if is_lowest(a.top, a.bottom) { is_scalar(a) }
}

proof fn results_are_scalars(a: Scalar<Rational>, b: Scalar<Rational>) {
  claim is_scalar(a.plus(b)) and is_scalar(a.times(b)) and is_scalar(one<Rational>())

  adding_zero_cancels(a.plus(b))
  adding_zero_cancels(a.times(b))
  adding_zero_cancels(one<Rational>())
}

proof fn fractions_obey_laws(a: Scalar<Rational>, b: Scalar<Rational>, c: Scalar<Rational>) {
  claim obey_laws(a, b, c)

  sums_obey_laws(a, b, c)
  products_obey_laws(a, b, c)
  products_distribute(a, b, c)
  adding_zero_cancels(a)
  results_are_scalars(a, b)
}

pub spec fn is_at_most(a: Scalar<Rational>, b: Scalar<Rational>) -> Bool {
  a.top * b.bottom <= b.top * a.bottom
}

proof fn only_zero_has_no_top(a: Scalar<Rational>) {
  require is_scalar(a)
  claim (a.top == 0) == (a == zero<Rational>())

  adding_zero_cancels(a)
}

pub proof fn adding_a_square(sum: Scalar<Rational>, a: Scalar<Rational>) {
  spec larger = sum.plus(a.times(a))

  require sum.top >= 0, is_scalar(a)

  claim larger.top >= 0 and (larger.top == 0) == (sum.top == 0 and a == zero<Rational>())

  only_zero_has_no_top(a)
  square = a.times(a)
  prove square.top >= 0 and (square.top == 0) == (a.top == 0)
}

pub proof fn adding_no_negative(a: Scalar<Rational>, extra: Scalar<Rational>) {
  require is_scalar(a), is_scalar(extra), extra.top >= 0
  claim is_at_most(a, a.plus(extra)) and is_at_most(a.plus(extra), a) == (extra.top == 0)
  claim if extra.top == 0 { a.plus(extra) == a }

  only_zero_has_no_top(extra)
}
