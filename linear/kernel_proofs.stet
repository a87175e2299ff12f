// Shows that a kernel generates the solutions, and that an annihilator undoes it.
part of subspace

// Says that `generator` is the solution that has a 1 in this column, and is 0 in the other free
// ones.
spec fn Subspace.is_generator(self, generator: Vector<F>, column: Size) -> Bool {
  every form: Point<F> {
    generator.dot(form) == pairing(form, @solution(unit_point<F>(column)), @width())
  }
}

proof fn Subspace.generator_is_a_solution(
  self,
  column: Size,
  terms: Vector<F>,
  generator: Vector<F>,
) {
  require column < @width(), @tails[column] is none, generator.fits(@width())
  require every row in 0..@width() {
    terms.dot(unit_point<F>(row))
      == if @tails[row] is some(tail) { tail.dot(unit_point<F>(column)) } else { zero<F>() }
  }

  require every point: Point<F> {
    generator.dot(point) == point.at(column).plus(terms.dot(point).negated())
  }

  claim @is_generator(generator, column)

  solution = @solution(unit_point<F>(column))
  prove every row in 0..@width() { as_form(generator, @width()).at(row) == solution.at(row) }
  prove every form: Point<F> { generator.dot(form) == pairing(form, solution, @width()) } by {
    dot_is_a_pairing(generator, form, @width())
    pairings_agree(as_form(generator, @width()), form, form, solution, @width())
  }
}

// Says that the form is 0 at the solutions that belong to the free columns before `end`.
spec fn Subspace.is_zero_at_generators(self, form: Point<F>, end: Int) -> Bool {
  every column in 0..@tails.size {
    if column < end and @tails[column] is none {
      pairing(form, @solution(unit_point<F>(column)), @width()) == zero<F>()
    }
  }
}

// Each step takes one generator away from the solution, until nothing is left.
proof fn Subspace.generators_suffice_before(self, form: Point<F>, point: Point<F>, end: Size) {
  require end <= @tails.size, @is_zero_at_generators(form, @tails.size), @vanishes_at(point)
  require every column in end..@tails.size {
    if @tails[column] is none { point.at(column) == zero<F>() }
  }

  decreases end
  claim pairing(form, point, @width()) == zero<F>()

  if end == 0 {
    prove every column in 0..@tails.size { point.at(column) == zero<F>() } by {
      if @tails[column] is some(tail) { dot_of_zeros(tail.entries, point) }
    }

    pairing_of_zeros(form, point, @width())
  } else if @tails[end - 1] is not none {
    @generators_suffice_before(form, point, Size(end - 1))
  } else {
    last = Size(end - 1)
    generator = @solution(unit_point<F>(last))
    factor = point.at(last).negated()
    @solution_solves(unit_point<F>(last))
    @solutions_move_along(point, factor, generator)
    opposites(point.at(last), point.at(last))
    @generators_suffice_before(form, moved_along(point, factor, generator), last)
    pairing_is_linear(form, point, factor, generator, @width())
  }
}

proof fn Subspace.generators_suffice(self) {
  claim every form: Point<F> { @is_zero_at_generators(form, @tails.size) == @implies(form) } by {
    if @implies(form) {
      prove every column in 0..@tails.size { @vanishes_at(@solution(unit_point<F>(column))) } by {
        @solution_solves(unit_point<F>(column))
      }
    }

    if @is_zero_at_generators(form, @tails.size) {
      prove every point: Point<F> {
        if @vanishes_at(point) { pairing(form, point, @width()) == zero<F>() }
      } by {
        @generators_suffice_before(form, point, @width())
      }
    }
  }
}

// Flipping twice changes nothing that these vectors can see.
proof fn flipping_twice<F: Field>(vectors: [Vector<F>], form: Point<F>, width: Size) {
  require all_fit(vectors, width)
  claim all_vanish(vectors, flipped(flipped(form, width), width)) == all_vanish(vectors, form)

  prove every row in vectors {
    row.dot(flipped(flipped(form, width), width)) == row.dot(form)
  } by {
    dot_reads_only_its_columns(row.entries, flipped(flipped(form, width), width), form)
  }
}

proof fn mirror_images_agree<F: Field>(vectors: [Vector<F>], mirror: Subspace<F>, point: Point<F>) {
  spec width = mirror.width()

  require all_fit(vectors, width)
  require every each: Point<F> {
    mirror.vanishes_at(each) == all_vanish(vectors, flipped(each, width))
  }

  claim mirror.implies(flipped(point, width)) == is_spanned(vectors, point, width)

  if mirror.implies(flipped(point, width)) {
    prove every form: Point<F> {
      if all_vanish(vectors, form) { pairing(form, point, width) == zero<F>() }
    } by {
      flipping_twice(vectors, form, width)
      flipping_either_side(flipped(point, width), form, width)
      pairings_agree(flipped(flipped(point, width), width), form, form, point, width)
    }
  }

  if is_spanned(vectors, point, width) {
    prove every each: Point<F> {
      if mirror.vanishes_at(each) { pairing(flipped(point, width), each, width) == zero<F>() }
    } by {
      pairings_agree(point, flipped(each, width), flipped(each, width), point, width)
    }
  }
}

proof fn Subspace.row_is_a_form(self, pivot: Size, tail: Vector<F>, point: Point<F>) {
  spec form = moved_along(as_form(tail, @width()), one<F>(), unit_point<F>(pivot))

  require pivot < @width(), is_between(tail.entries, pivot, @width())

  claim pairing(form, point, @width()) == point.at(pivot).plus(tail.dot(point))

  dot_is_a_pairing(tail, point, @width())
  dot_of_zeros(tail.entries, unit_point<F>(pivot))
  pairings_differ(as_form(tail, @width()), point, form, point, pivot, @width())
}

// Returns a row of the basis that the point doesn't solve.
pub spec fn Subspace.broken_form(self, point: Point<F>) -> Point<F> {
  opaque

  require not @vanishes_at(point)
  claim @implies(result) and pairing(result, point, @width()) != zero<F>()

  for pivot, each in @tails {
    invariant vanish_from(@tails[..pivot], 0, point)

    if each is some(tail) and not row_vanishes(pivot, tail, point) {
      form = moved_along(as_form(tail, @width()), one<F>(), unit_point<F>(pivot))
      prove every other: Point<F> {
        pairing(form, other, @width()) == other.at(pivot).plus(tail.dot(other))
      } by {
        @row_is_a_form(pivot, tail, other)
      }

      return form
    }
  }

  never
}
