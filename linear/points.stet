// Facts about points, and about what a vector's dot products say of its entries. None of this runs.
import ../fields/field { Field }
import ../fields/scalar { Scalar, distribute, regroup_product, regroup_sum, zero }
import ./vector { Entry, Point, Vector, dot_of_both, dot_sum, unit_point }

// Returns `a + factor * b`.
pub spec fn moved_along<F: Field>(a: Point<F>, factor: Scalar<F>, b: Point<F>) -> Point<F> {
  opaque
  size = max(a.values.size, b.values.size)
  Point { values: range_list(0, size).map(i => a.at(i).plus(factor.times(b.at(i)))) }
}

pub proof fn moved_coordinate<F: Field>(a: Point<F>, factor: Scalar<F>, b: Point<F>, column: Int) {
  about moved_along(a, factor, b).at(column)
  claim moved_along(a, factor, b).at(column) == a.at(column).plus(factor.times(b.at(column)))
}

// (a + t*b) + (c + t*d) is (a + c) + t*(b + d).
pub proof fn regroup_multiples<F: Field>(
  a: Scalar<F>,
  b: Scalar<F>,
  c: Scalar<F>,
  d: Scalar<F>,
  t: Scalar<F>,
) {
  claim a.plus(t.times(b)).plus(c.plus(t.times(d))) == a.plus(c).plus(t.times(b.plus(d)))

  distribute(t, b, d)
  regroup_sum(a.plus(t.times(b)), c, t.times(d))
  regroup_sum(a, t.times(b), c)
  regroup_sum(a.plus(c), t.times(b), t.times(d))
}

// k*(a + t*b) is k*a + t*(k*b).
pub proof fn scale_multiples<F: Field>(k: Scalar<F>, a: Scalar<F>, b: Scalar<F>, t: Scalar<F>) {
  claim k.times(a.plus(t.times(b))) == k.times(a).plus(t.times(k.times(b)))

  distribute(k, a, t.times(b))
  regroup_product(t, b, k)
}

pub proof fn dot_is_linear<F: Field>(
  entries: [Entry<F>],
  a: Point<F>,
  factor: Scalar<F>,
  b: Point<F>,
) {
  claim dot_sum(entries, moved_along(a, factor, b))
    == dot_sum(entries, a).plus(factor.times(dot_sum(entries, b)))

  if entries.last() is some(last) {
    rest = entries[..entries.size - 1]
    dot_is_linear(rest, a, factor, b)
    scale_multiples(last.value.model(), a.at(last.column), b.at(last.column), factor)
    regroup_multiples(dot_sum(rest, a), dot_sum(rest, b), last.dot(a), last.dot(b), factor)
  }
}

pub proof fn dot_reads_only_its_columns<F: Field>(entries: [Entry<F>], a: Point<F>, b: Point<F>) {
  require every entry in entries { a.at(entry.column) == b.at(entry.column) }
  claim dot_sum(entries, a) == dot_sum(entries, b)

  if entries.size > 0 {
    dot_reads_only_its_columns(entries[..entries.size - 1], a, b)
  }
}

pub proof fn dot_of_zeros<F: Field>(entries: [Entry<F>], point: Point<F>) {
  require every entry in entries { point.at(entry.column) == zero<F>() }
  claim dot_sum(entries, point) == zero<F>()

  if entries.size > 0 { dot_of_zeros(entries[..entries.size - 1], point) }
}

// A unit point picks out one entry.
pub proof fn dot_of_unit<F: Field>(vector: Vector<F>, at: Int) {
  require 0 <= at < vector.entries.size
  claim vector.dot(unit_point<F>(vector.entries[at].column)) == vector.entries[at].value.model()

  point = unit_point<F>(vector.entries[at].column)
  dot_of_both(vector.entries[..=at], vector.entries[at + 1..], point)
  dot_of_zeros(vector.entries[..at], point)
  dot_of_zeros(vector.entries[at + 1..], point)
}

proof fn entry_is_shared<F: Field>(a: Vector<F>, b: Vector<F>, at: Int) {
  require F.is_faithful(), 0 <= at < a.entries.size
  require every point: Point<F> { a.dot(point) == b.dot(point) }
  claim any entry in b.entries { identical(entry, a.entries[at]) }

  column = a.entries[at].column
  dot_of_unit(a, at)
  if b.entries.find_where(entry => entry.column == column) is none {
    dot_of_zeros(b.entries, unit_point<F>(column))
  }
}

proof fn prefixes_match<F: Field>(a: Vector<F>, b: Vector<F>, count: Int) {
  require F.is_faithful(), 0 <= count <= a.entries.size
  require every point: Point<F> { a.dot(point) == b.dot(point) }
  decreases count
  claim count <= b.entries.size and every i in 0..count { identical(a.entries[i], b.entries[i]) }

  if count > 0 {
    prefixes_match(a, b, count - 1)
    entry_is_shared(a, b, count - 1)
    entry_is_shared(b, a, count - 1)
  }
}

pub proof fn equal_dots_mean_identical<F: Field>(a: Vector<F>, b: Vector<F>) {
  require F.is_faithful(), every point: Point<F> { a.dot(point) == b.dot(point) }
  claim identical(a, b)

  prefixes_match(a, b, a.entries.size)
  prefixes_match(b, a, b.entries.size)
}
