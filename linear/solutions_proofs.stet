// The solutions of a reduced basis, and what they say about it.
part of subspace

// Returns the solution that agrees with `free` in each column that isn't a pivot.
pub spec fn Subspace.solution(self, free: Point<F>) -> Point<F> {
  opaque

  claim every column in 0..@tails.size {
    result.at(column)
      == if @tails[column] is some(tail) { tail.dot(free).negated() } else { free.at(column) }
  }

  Point {
    values: range_list(0, @tails.size).map(column => {
      if 0 <= column < @tails.size and @tails[column] is some(tail) {
        tail.dot(free).negated()
      } else {
        free.at(column)
      }
    }),
  }
}

pub proof fn Subspace.solution_solves(self, free: Point<F>) {
  claim @vanishes_at(@solution(free))

  prove every pivot in 0..@tails.size {
    if @tails[pivot] is some(tail) { row_vanishes(pivot, tail, @solution(free)) }
  } by {
    if @tails[pivot] is some(tail) { opposites(tail.dot(free), tail.dot(free)) }
  }
}

// Moving along a solution never changes whether a point is one.
pub proof fn Subspace.solutions_move_along(self, a: Point<F>, factor: Scalar<F>, b: Point<F>) {
  require @vanishes_at(b)
  claim @vanishes_at(moved_along(a, factor, b)) == @vanishes_at(a)

  prove every pivot in 0..@tails.size {
    if @tails[pivot] is some(tail) {
      row_vanishes(pivot, tail, moved_along(a, factor, b)) == row_vanishes(pivot, tail, a)
    }
  } by {
    if @tails[pivot] is some(tail) {
      dot_is_linear(tail.entries, a, factor, b)
      regroup_multiples(a.at(pivot), b.at(pivot), tail.dot(a), tail.dot(b), factor)
    }
  }
}

pub proof fn Subspace.zero_is_a_solution(self, point: Point<F>) {
  require every column in 0..@width() { point.at(column) == zero<F>() }
  claim @vanishes_at(point)

  prove every pivot in 0..@tails.size {
    if @tails[pivot] is some(tail) { tail.dot(point) == zero<F>() }
  } by {
    if @tails[pivot] is some(tail) { dot_of_zeros(tail.entries, point) }
  }
}

pub proof fn Subspace.reads_only_its_columns(self, a: Point<F>, b: Point<F>) {
  require every column in 0..@width() { a.at(column) == b.at(column) }
  claim @vanishes_at(a) == @vanishes_at(b)

  prove every pivot in 0..@tails.size {
    if @tails[pivot] is some(tail) { tail.dot(a) == tail.dot(b) }
  }
}

pub proof fn Subspace.whole_has_one_solution(self, point: Point<F>) {
  require @is_whole(), @vanishes_at(point)
  claim every column in 0..@width() { point.at(column) == zero<F>() }
}

// A remainder that isn't 0 shows in one of the solutions.
proof fn Subspace.remainder_shows(self, remainder: Vector<F>) {
  require F.is_faithful(), is_off_pivots(remainder.entries, @tails), remainder.entries.size > 0
  claim any point: Point<F> { @vanishes_at(point) and remainder.dot(point) != zero<F>() }

  free = unit_point<F>(remainder.entries[0].column)
  @solution_solves(free)
  dot_reads_only_its_columns(remainder.entries, @solution(free), free)
  dot_of_unit(remainder, 0)
}

// If a column is free in `b`, then `b` has a solution that ends there, which a row can't allow.
proof fn pivot_is_shared<F: Field>(a: Subspace<F>, b: Subspace<F>, pivot: Int) {
  require F.is_faithful(), a.tails.size == b.tails.size, 0 <= pivot < a.tails.size
  require every point: Point<F> { a.vanishes_at(point) == b.vanishes_at(point) }
  claim if a.tails[pivot] is not none { b.tails[pivot] is not none }

  if a.tails[pivot] is some(tail) and b.tails[pivot] is none {
    free = unit_point<F>(pivot)
    b.solution_solves(free)
    prove every column in pivot + 1..b.tails.size { b.solution(free).at(column) == zero<F>() } by {
      if b.tails[column] is some(later) { dot_of_zeros(later.entries, free) }
    }
  }
}

proof fn tail_is_shared<F: Field>(a: Subspace<F>, b: Subspace<F>, pivot: Int) {
  require F.is_faithful(), a.tails.size == b.tails.size, 0 <= pivot < a.tails.size
  require every point: Point<F> { a.vanishes_at(point) == b.vanishes_at(point) }
  require every column in 0..a.tails.size { (a.tails[column] is none) == (b.tails[column] is none) }
  claim identical(a.tails[pivot], b.tails[pivot])

  if a.tails[pivot] is some(own) and b.tails[pivot] is some(other) {
    prove every free: Point<F> { own.dot(free) == other.dot(free) } by {
      point = a.solution(free)
      a.solution_solves(free)
      prove row_vanishes(pivot, own, point) and row_vanishes(pivot, other, point)
      dot_reads_only_its_columns(own.entries, point, free)
      dot_reads_only_its_columns(other.entries, point, free)
      opposites(point.at(pivot), own.dot(point))
      opposites(point.at(pivot), other.dot(point))
    }

    equal_dots_mean_identical(own, other)
  }
}

pub proof fn equal_solutions_mean_identical<F: Field>(a: Subspace<F>, b: Subspace<F>) {
  require F.is_faithful(), a.width() == b.width()
  require every point: Point<F> { a.vanishes_at(point) == b.vanishes_at(point) }
  claim identical(a, b)

  prove every pivot in 0..a.tails.size { (a.tails[pivot] is none) == (b.tails[pivot] is none) } by {
    pivot_is_shared(a, b, pivot)
    pivot_is_shared(b, a, pivot)
  }

  prove every pivot in 0..a.tails.size { identical(a.tails[pivot], b.tails[pivot]) } by {
    tail_is_shared(a, b, pivot)
  }
}
