// Shows that tidying an expression's terms keeps its value.
part of expression

spec fn agree<F: Field>(a: [Term<F>], b: [Term<F>]) -> Bool {
  every point: Valuation<F> { sum_at(a, point) == sum_at(b, point) }
}

proof fn sum_is_a_total<F: Field>(terms: [Term<F>], point: Valuation<F>) {
  claim sum_at(terms, point) == total(terms.map(term => term.at(point)))

  if terms.size > 0 { sum_is_a_total(terms[..terms.size - 1], point) }
}

proof fn reordered_terms_agree<F: Field>(a: [Term<F>], b: [Term<F>]) {
  require is_permutation(a, b)
  claim agree(a, b)

  prove every point: Valuation<F> { sum_at(a, point) == sum_at(b, point) } by {
    sum_is_a_total(a, point)
    total_ignores_order(a.map(term => term.at(point)), b.map(term => term.at(point)))
  }
}

// The last total takes in a term of the same variable.
proof fn merging_step<F: Field>(totals: [Term<F>], terms: [Term<F>], at: Int, merged: Term<F>) {
  spec rest = totals[..totals.size - 1]
  spec last = totals[totals.size - 1]

  require totals.size > 0, 0 <= at < terms.size, agree(totals, terms[..at])
  require merged.variable == last.variable, merged.variable == terms[at].variable
  require merged.coefficient.model() == last.coefficient.model().plus(terms[at].coefficient.model())

  claim agree(rest + [merged], terms[..at + 1])

  prove every point: Valuation<F> {
    sum_at(rest, point).plus(merged.at(point)) == sum_at(terms[..at + 1], point)
  } by {
    distribute(point.of(merged.variable), last.coefficient.model(), terms[at].coefficient.model())
    regroup_sum(sum_at(rest, point), last.at(point), terms[at].at(point))
  }
}

proof fn zeros_add_nothing<F: Field>(terms: [Term<F>]) {
  claim agree(terms.filter(term => not term.coefficient.is_zero()), terms)

  if terms.size > 0 { zeros_add_nothing(terms[..terms.size - 1]) }
}

proof fn scaled_terms<F: Field>(
  terms: [Term<F>],
  factor: Scalar<F>,
  scaled: [Term<F>],
  point: Valuation<F>,
) {
  require scaled.size == terms.size
  require every i in 0..terms.size {
    scaled[i].variable == terms[i].variable
      and scaled[i].coefficient.model() == factor.times(terms[i].coefficient.model())
  }

  claim sum_at(scaled, point) == factor.times(sum_at(terms, point))

  if terms.last() is some(last) {
    scaled_terms(terms[..terms.size - 1], factor, scaled[..terms.size - 1], point)
    distribute(factor, sum_at(terms[..terms.size - 1], point), last.at(point))
    regroup_product(factor, last.coefficient.model(), point.of(last.variable))
  }
}

proof fn sum_of_two<F: Field>(
  a: [Term<F>],
  a_constant: Scalar<F>,
  b: [Term<F>],
  b_constant: Scalar<F>,
  point: Valuation<F>,
) {
  claim sum_at(a + b, point).plus(a_constant.plus(b_constant))
    == sum_at(a, point).plus(a_constant).plus(sum_at(b, point).plus(b_constant))

  sum_is_a_total(a, point)
  sum_is_a_total(b, point)
  sum_is_a_total(a + b, point)
  total_of_both(a.map(term => term.at(point)), b.map(term => term.at(point)))
  regroup_sum(sum_at(a + b, point), a_constant, b_constant)
  regroup_sum(sum_at(a, point), sum_at(b, point), a_constant)
  regroup_sum(sum_at(a, point).plus(a_constant), sum_at(b, point), b_constant)
}

proof fn sum_of_parts<F: Field>(parts: [Expression<F>], point: Valuation<F>) {
  claim sum_at(parts.flat_map(part => part.terms), point)
      .plus(total(parts.map(part => part.constant.model())))
    == total(parts.map(part => part.at(point)))

  if parts.last() is some(last) {
    rest = parts[..parts.size - 1]
    sum_of_parts(rest, point)
    sum_of_two(
      rest.flat_map(part => part.terms),
      total(rest.map(part => part.constant.model())),
      last.terms,
      last.constant.model(),
      point,
    )
  }
}
