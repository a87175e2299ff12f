// A *form* is a linear equation in general. Proofs hold its coefficients in a Point, since a Vector
// can only hold numbers that fit in memory. None of this runs.
import ../fields/field { Field }
import ../fields/scalar { Scalar, is_scalar, regroup_sum, zero }
import ./points {
  dot_is_linear, dot_of_zeros, dot_reads_only_its_columns, moved_along, moved_coordinate,
  regroup_multiples, scale_multiples,
}
import ./vector { unit_point, Point, Vector }

pub spec fn product_at<F: Field>(a: Point<F>, b: Point<F>, column: Int) -> Scalar<F> {
  a.at(column).times(b.at(column))
}

// Returns the dot product of the first `width` columns.
pub spec fn pairing<F: Field>(a: Point<F>, b: Point<F>, width: Int) -> Scalar<F> {
  claim is_scalar(result)

  if width <= 0 { zero<F>() } else { pairing(a, b, width - 1).plus(product_at(a, b, width - 1)) }
}

pub proof fn pairings_agree<F: Field>(
  a: Point<F>,
  b: Point<F>,
  c: Point<F>,
  d: Point<F>,
  width: Int,
) {
  require every column in 0..width { product_at(a, b, column) == product_at(c, d, column) }
  claim pairing(a, b, width) == pairing(c, d, width)

  if width > 0 { pairings_agree(a, b, c, d, width - 1) }
}

pub proof fn pairing_of_zeros<F: Field>(a: Point<F>, b: Point<F>, width: Int) {
  require every column in 0..width { product_at(a, b, column) == zero<F>() }
  claim pairing(a, b, width) == zero<F>()

  if width > 0 { pairing_of_zeros(a, b, width - 1) }
}

// Two pairings differ by one product if the first lacks it.
pub proof fn pairings_differ<F: Field>(
  a: Point<F>,
  b: Point<F>,
  c: Point<F>,
  d: Point<F>,
  at: Int,
  width: Int,
) {
  require 0 <= at < width, product_at(a, b, at) == zero<F>()
  require every column in 0..width {
    column == at or product_at(a, b, column) == product_at(c, d, column)
  }

  claim pairing(c, d, width) == pairing(a, b, width).plus(product_at(c, d, at))

  if at < width - 1 {
    pairings_differ(a, b, c, d, at, width - 1)
    regroup_sum(pairing(a, b, width - 1), product_at(c, d, at), product_at(c, d, width - 1))
  }
}

pub proof fn pairing_is_linear<F: Field>(
  form: Point<F>,
  a: Point<F>,
  factor: Scalar<F>,
  b: Point<F>,
  width: Int,
) {
  claim pairing(form, moved_along(a, factor, b), width)
    == pairing(form, a, width).plus(factor.times(pairing(form, b, width)))

  if width > 0 {
    last = width - 1
    pairing_is_linear(form, a, factor, b, last)
    scale_multiples(form.at(last), a.at(last), b.at(last), factor)
    regroup_multiples(
      pairing(form, a, last),
      pairing(form, b, last),
      product_at(form, a, last),
      product_at(form, b, last),
      factor,
    )
  }
}

// Returns the point with a 0 in one column.
spec fn cleared<F: Field>(point: Point<F>, column: Int) -> Point<F> {
  if 0 <= column < point.values.size {
    Point { values: point.values.with_item_at(column, zero<F>()) }
  } else {
    point
  }
}

// A pairing can be taken over just some columns, in any order, if the others add nothing.
pub proof fn pairing_of_some_columns<F: Field>(
  a: Point<F>,
  b: Point<F>,
  width: Int,
  c: Point<F>,
  d: Point<F>,
  columns: [Int],
) {
  require every j in 0..columns.size {
    0 <= columns[j] < width and every i in 0..j { columns[i] != columns[j] }
  }

  require every i in 0..columns.size { product_at(c, d, i) == product_at(a, b, columns[i]) }
  require every column in 0..width { columns.has(column) or product_at(a, b, column) == zero<F>() }
  decreases columns.size
  claim pairing(a, b, width) == pairing(c, d, columns.size)

  if columns.last() is some(last) {
    pairing_of_some_columns(cleared(a, last), b, width, c, d, columns[..columns.size - 1])
    pairings_differ(cleared(a, last), b, a, b, last, width)
  } else {
    pairing_of_zeros(a, b, width)
  }
}

// Returns the point with its first `width` columns in the opposite order.
pub spec fn flipped<F: Field>(point: Point<F>, width: Size) -> Point<F> {
  opaque

  claim every column in 0..width { result.at(column) == point.at(width - 1 - column) }

  Point { values: range_list(0, width).map(column => point.at(width - 1 - column)) }
}

pub proof fn flipping_either_side<F: Field>(a: Point<F>, b: Point<F>, width: Size) {
  claim pairing(a, flipped(b, width), width) == pairing(flipped(a, width), b, width)

  columns = range_list(0, width).map(column => width - 1 - column)
  pairing_of_some_columns(a, flipped(b, width), width, flipped(a, width), b, columns)
}

// Returns the vector's coefficients.
pub spec fn as_form<F: Field>(row: Vector<F>, width: Size) -> Point<F> {
  opaque

  claim every column in 0..width { result.at(column) == row.dot(unit_point<F>(column)) }

  Point { values: range_list(0, width).map(column => row.dot(unit_point<F>(max(column, 0)))) }
}

spec fn truncated<F: Field>(point: Point<F>, count: Size) -> Point<F> {
  Point { values: point.values[..min(count, point.values.size)] }
}

proof fn dot_of_first_columns<F: Field>(row: Vector<F>, point: Point<F>, width: Size, count: Size) {
  require count <= width
  decreases count
  claim row.dot(truncated(point, count)) == pairing(as_form(row, width), point, count)

  if count == 0 {
    dot_of_zeros(row.entries, truncated(point, 0))
  } else {
    last = Size(count - 1)
    dot_of_first_columns(row, point, width, last)
    dot_is_linear(row.entries, truncated(point, last), point.at(last), unit_point<F>(last))
    dot_reads_only_its_columns(
      row.entries,
      truncated(point, count),
      moved_along(truncated(point, last), point.at(last), unit_point<F>(last)),
    )
  }
}

pub proof fn dot_is_a_pairing<F: Field>(row: Vector<F>, point: Point<F>, width: Size) {
  require row.fits(width)
  claim row.dot(point) == pairing(as_form(row, width), point, width)

  dot_of_first_columns(row, point, width, width)
  dot_reads_only_its_columns(row.entries, point, truncated(point, width))
}
