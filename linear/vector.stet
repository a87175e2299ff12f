// Sparse vectors. A matrix is a list of them, one for each row.
part editing, draft, vector_proofs

import ../fields/field { Field }
import ../fields/scalar {
  Scalar, is_scalar, distribute, one, opposites, regroup_product, regroup_sum, total,
  total_ignores_order, total_of_both, zero,
}
import ./indexes { is_rising, no_such_column, no_such_position }

pub data Entry<F: Field> { column: Size, value: F }

// Some vectors have an entry for each of a list's rows, such as the rows' factors in a combination,
// or one column of their matrix. These two make and read such an entry by its row's position.
pub fn Entry.for_row(position: Size, take value: F) -> Entry<F> {
  Entry { column: position, value }
}

pub fn Entry.position(self) -> Size { @column }

// Holds the entries that aren't 0, in order of their columns, so each vector has one stored form.
pub type Vector<F: Field> { pub readonly entries: List<Entry<F>> }
  claim is_in_order(@entries)
  claim every entry in @entries { not entry.value.is_zero() }

Vector is Equal

spec fn is_in_order<F: Field>(entries: [Entry<F>]) -> Bool {
  every j in 0..entries.size {
    every i in 0..j { entries[i].column < entries[j].column }
  }
}

spec fn all_precede<F: Field>(done: [Entry<F>], source: [Entry<F>], next: Size) -> Bool {
  next >= source.size or every entry in done { entry.column < source[next].column }
}

pub spec fn has_column<F: Field>(entries: [Entry<F>], column: Int) -> Bool {
  any entry in entries { entry.column == column }
}

pub spec fn is_made_of<F: Field>(sum: [Entry<F>], a: [Entry<F>], b: [Entry<F>]) -> Bool {
  every entry in sum { has_column(a, entry.column) or has_column(b, entry.column) }
}

spec fn has_no_zero<F: Field>(entries: [Entry<F>]) -> Bool {
  every entry in entries { not entry.value.is_zero() }
}

// A number for each column. What a vector means is its dot product with each such point.
pub spec data Point<F: Field> { values: List<Scalar<F>> }

pub spec fn Point.at(self, column: Int) -> Scalar<F> {
  claim is_scalar(result)

  if 0 <= column < @values.size and is_scalar(@values[column]) {
    @values[column]
  } else {
    zero<F>()
  }
}

// Returns the point that has a 1 in this column, and nothing else.
pub spec fn unit_point<F: Field>(column: Int) -> Point<F> {
  opaque

  require column >= 0
  claim result.values.size == column + 1
  claim every i in 0..=column {
    result.at(i) == if i == column { one<F>() } else { zero<F>() }
  }

  Point {
    values: range_list(0, column + 1).map(i => if i == column { one<F>() } else { zero<F>() }),
  }
}

pub spec fn Entry.dot(self, point: Point<F>) -> Scalar<F> {
  @value.model().times(point.at(@column))
}

pub spec fn dot_sum<F: Field>(entries: [Entry<F>], point: Point<F>) -> Scalar<F> {
  claim is_scalar(result)

  last = entries.last() else return zero<F>()
  dot_sum(entries[..entries.size - 1], point).plus(last.dot(point))
}

pub spec fn Vector.dot(self, point: Point<F>) -> Scalar<F> { dot_sum(@entries, point) }

// Read as equations, these vectors all hold at the point.
pub spec fn all_vanish<F: Field>(vectors: [Vector<F>], point: Point<F>) -> Bool {
  every vector in vectors { vector.dot(point) == zero<F>() }
}

pub spec fn agree<F: Field>(a: [Entry<F>], b: [Entry<F>]) -> Bool {
  every point: Point<F> { dot_sum(a, point) == dot_sum(b, point) }
}

// Says that `sum` is `base + factor * other`.
pub spec fn is_plus_multiple<F: Field>(
  sum: [Entry<F>],
  base: [Entry<F>],
  factor: F,
  other: [Entry<F>],
) -> Bool {
  every point: Point<F> {
    dot_sum(sum, point) == dot_sum(base, point).plus(factor.model().times(dot_sum(other, point)))
  }
}

pub spec fn Vector.fits(self, width: Int) -> Bool {
  every entry in @entries { entry.column < width }
}

pub spec fn all_fit<F: Field>(vectors: [Vector<F>], width: Int) -> Bool {
  every vector in vectors { vector.fits(width) }
}

// Adds up entries that may come in any order, and may share columns.
pub fn Vector.sum(take entries: List<Entry<F>>) -> Vector<F> {
  claim every entry in result.entries { has_column(old entries, entry.column) }
  claim agree(result.entries, old entries)

  var sorted = entries, totals = List<Entry<F>>()
  sorted.sort_by_int(entry => entry.column)
  proof reordered_entries_agree(sorted, old entries)
  for at, entry in sorted {
    // The totals stay in order, since none is past the last entry that was read.
    invariant is_in_order(totals)
    invariant every total in totals { at > 0 and total.column <= sorted[at - 1].column }

    spec before = totals
    if edit totals.last() is some(total) and total.column == entry.column {
      total.value = total.value.add(entry.value)
      proof merging_step(before, sorted, at, total)
      if total.value.is_zero() { _ = totals.pop() }
    } else if not entry.value.is_zero() {
      totals.push(entry)
    }
  }

  Vector { entries: totals }
}

// Returns the vector that has a 1 in this column, and nothing else.
pub fn Vector.unit(column: Size) -> Vector<F> {
  claim every entry in result.entries { entry.column == column }
  claim every point: Point<F> { result.dot(point) == point.at(column) }

  Vector.sum([Entry { column, value: F.from_int(1) }])
}

pub fn Vector.is_zero(self) -> Bool { @entries.is_empty() }

pub fn Vector.scaled(self, factor: F) -> Vector<F> {
  claim every entry in result.entries { has_column(@entries, entry.column) }
  claim every point: Point<F> { result.dot(point) == factor.model().times(@dot(point)) }

  Vector<F> { entries: [] }.plus_multiple(factor, self)
}

// Returns `self + factor * other`.
pub fn Vector.plus_multiple(self, factor: F, other: Vector<F>) -> Vector<F> {
  claim every entry in result.entries {
    has_column(@entries, entry.column) or has_column(other.entries, entry.column)
  }

  claim is_plus_multiple(result.entries, @entries, factor, other.entries)

  Vector { entries: merge(@entries, factor, other.entries) }
}

fn merge<F: Field>(base: [Entry<F>], factor: F, other: [Entry<F>]) -> List<Entry<F>> {
  proved require is_in_order(base) and is_in_order(other)
  claim is_in_order(result) and is_made_of(result, base, other)
  claim if has_no_zero(base) { has_no_zero(result) }
  claim is_plus_multiple(result, base, factor, other)

  var merged = List<Entry<F>>(), next: Size = 0
  merged.reserve(max(base.size, other.size))
  for at, entry in other {
    // The merged entries stay in order, since they precede what either vector has left.
    invariant next <= base.size and is_in_order(merged)
    invariant all_precede(merged, base, next) and all_precede(merged, other, at)

    // What's merged is the answer for the entries that have been read.
    invariant is_plus_multiple(merged, base[..next], factor, other[..at])

    while next < base.size and base[next].column < entry.column {
      invariant all_precede(merged, base, next) and all_precede(merged, other, at)

      proof copying_step(merged, base, next, next + 1, factor, other[..at])
      merged.push(base[next])
      next += 1
    }

    spec start = next
    var value = factor.mul(entry.value)
    if next < base.size and base[next].column == entry.column {
      value = value.add(base[next].value)
      next += 1
    }

    proof multiple_step(merged, base, start, next, factor, other, at, value)
    if not value.is_zero() { merged.push(Entry { column: entry.column, value }) }
  }

  proof copying_step(merged, base, next, base.size, factor, other)
  merged.extend(base[next..])
  merged
}

// Returns the combination of a matrix's rows that has this vector's entries as its factors.
pub fn Vector.times(self, matrix: [Vector<F>]) -> Vector<F> {
  var parts = List<Entry<F>>()
  for factor in @entries {
    row = matrix.get(factor.position()) else no_such_position()
    row.add_multiple_to(edit parts, factor.value)
  }

  Vector.sum(parts)
}

// Appends the entries of `factor * self`, for `Vector.sum` to add up.
pub fn Vector.add_multiple_to(self, edit parts: List<Entry<F>>, factor: F) {
  claim every part in parts {
    has_column(old parts, part.column) or has_column(@entries, part.column)
  }

  claim is_plus_multiple(parts, old parts, factor, @entries)

  for at, entry in @entries {
    value = factor.mul(entry.value)
    proof multiple_step(
      parts,
      old parts,
      (old parts).size,
      (old parts).size,
      factor,
      @entries,
      at,
      value,
    )
    parts.push(Entry { column: entry.column, value })
  }
}

// Moves each entry to the column that's listed for it, or drops it if that's none.
pub fn Vector.moved(self, columns: [Size?]) -> Vector<F> {
  require columns.size == @entries.size
  claim every entry in result.entries { columns.has(entry.column) }
  claim is_moved(result.entries, @entries, columns)

  var parts = List<Entry<F>>()
  for at, entry in @entries {
    // The parts are the entries so far, in their new columns.
    invariant is_moved(parts, @entries[..at], columns)

    if columns[at] is some(column) { parts.push(Entry { ..entry, column }) }
  }

  Vector.sum(parts)
}

// Says that `moved` is worth at one point what `entries` is at another, if the move matches them
// up.
pub spec fn is_moved<F: Field>(moved: [Entry<F>], entries: [Entry<F>], columns: [Size?]) -> Bool {
  entries.size <= columns.size and every source: Point<F> {
    every target: Point<F> {
      if every i in 0..entries.size {
        source.at(entries[i].column) == target.at(columns[i] else -1)
      } {
        dot_sum(moved, target) == dot_sum(entries, source)
      }
    }
  }
}

pub fn count_entries<F: Field>(rows: [Vector<F>]) -> Size {
  var count: Size = 0
  for row in rows {
    count = Size.of(count + row.entries.size) else panic("the rows fit in memory")
  }

  count
}

// Returns the columns of a matrix that has `width` of them.
pub fn transpose<F: Field>(rows: [Vector<F>], width: Size) -> List<Vector<F>> {
  claim result.size == width and all_fit(result, rows.size)
  claim every column in 0..width {
    every row in 0..rows.size {
      result[column].dot(unit_point<F>(row)) == rows[row].dot(unit_point<F>(column))
    }
  }

  var columns = List.filled(width, List<Entry<F>>())
  for at, row in rows {
    invariant columns.size == width and is_transposed(columns, rows, at, 0)

    for done, entry in row.entries {
      invariant columns.size == width and is_transposed(columns, rows, at, done)

      if entry.column >= columns.size { no_such_column() }
      columns[entry.column].push(Entry.for_row(at, entry.value))
    }
  }

  columns.map(entries => Vector.sum(entries))
}
