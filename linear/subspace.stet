// Linear subspaces, stored in reduced row echelon form. elimination.stet makes a basis triangular,
// and this file reduces it and keeps it reduced.
part kernel, thinning, batches, widening, subspace_proofs, solutions_proofs, kernel_proofs

import ../fields/field { Field }
import ../fields/scalar { Scalar, one, opposites, zero }
import ./elimination {
  eliminate_forward, is_between, is_triangular, pivot_is_minus_tail, row_vanishes, rows_of,
  scaling_keeps_solutions, vanish_from,
}
import ./forms {
  as_form, dot_is_a_pairing, flipped, flipping_either_side, pairing, pairing_is_linear,
  pairing_of_zeros, pairings_agree, pairings_differ,
}
import ./indexes { is_rising, no_such_column, no_such_position }
import ./points {
  dot_is_linear, dot_of_unit, dot_of_zeros, dot_reads_only_its_columns, equal_dots_mean_identical,
  moved_along, moved_coordinate, regroup_multiples,
}
import ./vector {
  unit_point, all_fit, all_vanish, Draft, Entry, Point, Vector, count_entries, dot_sum,
  is_plus_multiple, transpose, widening_keeps_dots,
}

// The basis has a row for each column that has a tail: a 1 in that column, which is the row's
// *pivot*, and then the tail. A subspace has only one such basis in which no tail touches a pivot.
pub type Subspace<F: Field> { tails: List<Vector<F>?> }
  claim is_triangular(@tails) and is_reduced_from(@tails, 0)

Subspace is Equal

spec fn is_off_pivots<F: Field>(entries: [Entry<F>], tails: [Vector<F>?]) -> Bool {
  every entry in entries { entry.column < tails.size and tails[entry.column] is none }
}

spec fn is_reduced_from<F: Field>(tails: [Vector<F>?], start: Int) -> Bool {
  every pivot in 0..tails.size {
    if pivot >= start and tails[pivot] is some(tail) { is_off_pivots(tail.entries, tails) }
  }
}

// Says that the point solves each row of the basis.
pub spec fn Subspace.vanishes_at(self, point: Point<F>) -> Bool { vanish_from(@tails, 0, point) }

// Returns the smallest subspace that has all of these vectors.
pub fn Subspace.spanned_by(width: Size, take vectors: List<Vector<F>>) -> Subspace<F> {
  claim result.width() == width

  // Elimination loses no solution, and makes none up.
  claim every point: Point<F> { result.vanishes_at(point) == all_vanish(vectors, point) }

  Subspace.reduced(eliminate_forward(width, without_surplus(width, vectors)))
}

// The second half of Gaussian elimination.
fn Subspace.reduced(take tails: List<Vector<F>?>) -> Subspace<F> {
  proved require is_triangular(tails)
  claim result.width() == tails.size
  claim every point: Point<F> {
    result.vanishes_at(point) == vanish_from(old tails, 0, point)
  }

  for pivot in reverse 0..tails.size {
    // A tail only touches later pivots, whose own tails are already reduced.
    invariant tails.size == old tails.size
      and is_triangular(tails)
      and is_reduced_from(tails, pivot)

    // Substituting later rows into a tail keeps the solutions.
    invariant every point: Point<F> {
      vanish_from(tails, 0, point) == vanish_from(old tails, 0, point)
    }

    tail = tails[pivot] else continue
    reduced = without_pivots(tail, tails)
    tails[pivot] = reduced
  }

  Subspace { tails }
}

// Grows the subspace just enough to have this vector, which has to be a `remainder`. Only the rows
// that touch its first column change.
pub fn Subspace.add(edit self, vector: Vector<F>) {
  proved require @is_remainder(vector)
  claim @width() == old @width()
  claim every column in 0..@width() {
    @is_pivot(column) == ((old self).is_pivot(column) or vector.entries.first()?.column == column)
  }

  claim every point: Point<F> {
    @vanishes_at(point) == ((old self).vanishes_at(point) and vector.dot(point) == zero<F>())
  }

  var rest = Draft(vector)
  first = rest.pop_first() else return
  inverse = first.value.inverse() else panic("only 0 has no inverse")
  added = rest.scaled(inverse)
  proof scaling_keeps_solutions(first.column, first.value, rest, inverse, added)
  (@tails.get(first.column) else no_such_column()) = added

  spec start = @tails
  for pivot in 0..first.column {
    invariant @tails.size == start.size and is_triangular(@tails)
    invariant every column in 0..start.size { (@tails[column] is none) == (start[column] is none) }
    invariant every later in pivot..start.size { identical(@tails[later], start[later]) }
    invariant every done in 0..pivot {
      if @tails[done] is some(tail) { is_off_pivots(tail.entries, start) }
    }

    invariant every point: Point<F> {
      vanish_from(@tails, 0, point) == vanish_from(start, 0, point)
    }

    if edit @tails[pivot] is some(tail) { tail.clear(first.column, added) }
  }
}

pub spec fn Subspace.is_remainder(self, vector: Vector<F>) -> Bool {
  is_off_pivots(vector.entries, @tails)
}

// Returns the subspace of all vectors.
pub fn Subspace.whole(width: Size) -> Subspace<F> {
  claim result.width() == width and result.is_whole()

  Subspace { tails: List.filled(width, some(Vector<F>.sum([]))) }
}

pub spec fn Subspace.is_whole(self) -> Bool {
  every tail in @tails { tail is not none }
}

pub fn Subspace.width(self) -> Size { @tails.size }

pub fn Subspace.dimension(self) -> Size { @tails.count(tail => tail is not none) }

pub fn Subspace.is_pivot(self, column: Size) -> Bool {
  (@tails.get(column) else no_such_column()) is not none
}

// Returns the rows of the basis, in order of their pivots.
pub fn Subspace.basis(self) -> List<Vector<F>> {
  claim every row in result { row.fits(@width()) }
  claim every point: Point<F> { all_vanish(result, point) == @vanishes_at(point) }

  rows_of(@tails)
}

// Returns the one vector that touches no pivot, and differs from this one by a member.
pub fn Subspace.remainder(self, vector: Vector<F>) -> Vector<F> { without_pivots(vector, @tails) }

pub fn Subspace.has(self, vector: Vector<F>) -> Bool {
  claim if F.is_faithful() {
    result == every point: Point<F> {
      if @vanishes_at(point) { vector.dot(point) == zero<F>() }
    }
  }

  remainder = @remainder(vector)
  proof if F.is_faithful() and not remainder.is_zero() { @remainder_shows(remainder) }
  remainder.is_zero()
}

// Subtracts the rows whose pivots the vector touches. Their tails have to be reduced already.
fn without_pivots<F: Field>(vector: Vector<F>, tails: [Vector<F>?]) -> Vector<F> {
  spec start = vector.entries.first()?.column else tails.size
  spec is_ready = is_triangular(tails) and is_reduced_from(tails, start)

  claim if is_ready {
    is_off_pivots(result.entries, tails) and every entry in result.entries { entry.column >= start }
  }

  claim every point: Point<F> {
    if vanish_from(tails, start, point) { result.dot(point) == vector.dot(point) }
  }

  var parts = List<Entry<F>>()
  for at, entry in vector.entries {
    invariant if is_ready {
      is_off_pivots(parts, tails) and every part in parts { part.column >= start }
    }

    // Wherever the rows hold, the parts are worth what the entries so far are.
    invariant agree_on_solutions(tails, start, parts, vector.entries[..at])

    if (tails.get(entry.column) else no_such_column()) is some(tail) {
      spec before = parts
      factor = entry.value.neg()
      tail.add_multiple_to(edit parts, factor)
      proof substituting_a_tail(tails, start, before, parts, vector.entries, at, factor)
    } else {
      parts.push(entry)
    }
  }

  Vector.sum(parts)
}
