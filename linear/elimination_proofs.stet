// Shows that each step of forward elimination keeps the solutions.
part of elimination

proof fn adding_a_tail<F: Field>(tails: [Vector<F>?], tail: Vector<F>?) {
  claim every point: Point<F> {
    vanish_from(tails + [tail], 0, point)
      == (vanish_from(tails, 0, point) and tail_vanishes(tails.size, tail, point))
  }
}

pub proof fn scaling_keeps_solutions<F: Field>(
  column: Int,
  first: F,
  rest: Draft<F>,
  inverse: F,
  tail: Vector<F>,
) {
  require inverse.model().times(first.model()) == one<F>()
  require every point: Point<F> { tail.dot(point) == inverse.model().times(rest.dot(point)) }

  claim every point: Point<F> {
    row_vanishes(column, tail, point)
      == (first.model().times(point.at(column)).plus(rest.dot(point)) == zero<F>())
  } by {
    value = first.model().times(point.at(column)).plus(rest.dot(point))
    distribute(inverse.model(), first.model().times(point.at(column)), rest.dot(point))
    regroup_product(inverse.model(), first.model(), point.at(column))
    regroup_product(first.model(), inverse.model(), value)
  }
}

// Where a row vanishes, its pivot is minus its tail.
pub proof fn pivot_is_minus_tail<F: Field>(
  pivot: Int,
  tail: Vector<F>,
  factor: Scalar<F>,
  point: Point<F>,
) {
  require row_vanishes(pivot, tail, point)
  claim factor.negated().times(tail.dot(point)) == factor.times(point.at(pivot))

  opposites(tail.dot(point), point.at(pivot))
  regroup_product(factor, F.model_of_int(-1), tail.dot(point))
}

proof fn subtracting_keeps_solutions<F: Field>(
  column: Int,
  row: Waiting<F>,
  factor: F,
  tail: Vector<F>,
  reduced: Draft<F>,
) {
  require factor.model() == row.first.model().negated()
  require is_plus_multiple(reduced.entries(), row.rest.entries(), factor, tail.entries)
  claim every point: Point<F> {
    if row_vanishes(column, tail, point) {
      (reduced.dot(point) == zero<F>()) == row.vanishes(column, point)
    }
  } by {
    pivot_is_minus_tail(column, tail, row.first.model(), point)
  }
}
