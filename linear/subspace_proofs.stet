// Shows that each step of elimination keeps the solutions.
part of subspace

proof fn adding_a_tail<F: Field>(tails: [Vector<F>?], tail: Vector<F>?) {
  claim every point: Point<F> {
    vanish_from(tails + [tail], 0, point)
      == (vanish_from(tails, 0, point) and tail_vanishes(tails.size, tail, point))
  }
}

proof fn scaling_keeps_solutions<F: Field>(
  column: Int,
  row: Waiting<F>,
  inverse: F,
  tail: Vector<F>,
) {
  require inverse.model().times(row.first.model()) == one<F>()
  require every point: Point<F> {
    tail.dot(point) == inverse.model().times(row.rest.dot(point))
  }

  claim every point: Point<F> {
    row_vanishes(column, tail, point) == row.vanishes(column, point)
  } by {
    value = row.first.model().times(point.at(column)).plus(row.rest.dot(point))
    distribute(inverse.model(), row.first.model().times(point.at(column)), row.rest.dot(point))
    regroup_product(inverse.model(), row.first.model(), point.at(column))
    regroup_product(row.first.model(), inverse.model(), value)
  }
}

// Where a row vanishes, its pivot is minus its tail.
proof fn pivot_is_minus_tail<F: Field>(
  pivot: Int,
  tail: Vector<F>,
  factor: Scalar<F>,
  point: Point<F>,
) {
  require row_vanishes(pivot, tail, point)
  claim factor.negated().times(tail.dot(point)) == factor.times(point.at(pivot))

  opposites(tail.dot(point), point.at(pivot))
  regroup_product(factor, F.model_of_int(-1), tail.dot(point))
}

proof fn subtracting_keeps_solutions<F: Field>(
  column: Int,
  row: Waiting<F>,
  factor: F,
  tail: Vector<F>,
  reduced: Draft<F>,
) {
  require factor.model() == row.first.model().negated()
  require is_plus_multiple(reduced.entries(), row.rest.entries(), factor, tail.entries)
  claim every point: Point<F> {
    if row_vanishes(column, tail, point) {
      (reduced.dot(point) == zero<F>()) == row.vanishes(column, point)
    }
  } by {
    pivot_is_minus_tail(column, tail, row.first.model(), point)
  }
}

spec fn agree_on_solutions<F: Field>(
  tails: [Vector<F>?],
  start: Int,
  a: [Entry<F>],
  b: [Entry<F>],
) -> Bool {
  every point: Point<F> {
    if vanish_from(tails, start, point) { dot_sum(a, point) == dot_sum(b, point) }
  }
}

proof fn substituting_a_tail<F: Field>(
  tails: [Vector<F>?],
  start: Int,
  before: [Entry<F>],
  after: [Entry<F>],
  entries: [Entry<F>],
  at: Int,
  factor: F,
) {
  require 0 <= at < entries.size, start <= entries[at].column < tails.size
  require agree_on_solutions(tails, start, before, entries[..at])
  require factor.model() == entries[at].value.model().negated()
  require tails[entries[at].column] is some(tail)
    and is_plus_multiple(after, before, factor, tail.entries)
  claim agree_on_solutions(tails, start, after, entries[..at + 1])

  pivot = entries[at].column
  prove every point: Point<F> {
    if vanish_from(tails, start, point) {
      dot_sum(after, point) == dot_sum(entries[..at + 1], point)
    }
  } by {
    if tails[pivot] is some(tail) {
      pivot_is_minus_tail(pivot, tail, entries[at].value.model(), point)
    }
  }
}

// A pivot in the last column has no tail, so it says that the last coordinate is 0.
pub proof fn Subspace.last_pivot_is_zero(self, point: Point<F>) {
  about @vanishes_at(point)
  claim if @vanishes_at(point) and @tails.last() is some(some(_)) {
    point.at(@tails.size - 1) == zero<F>()
  }
}
