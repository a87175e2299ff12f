// Goes between equations and their solutions, which is the same work in either direction.
part of subspace

// Says that the form is 0 at each solution.
pub spec fn Subspace.implies(self, form: Point<F>) -> Bool {
  every point: Point<F> {
    if @vanishes_at(point) { pairing(form, point, @width()) == zero<F>() }
  }
}

// Says that the point meets each equation that all of the vectors meet.
pub spec fn is_spanned<F: Field>(vectors: [Vector<F>], point: Point<F>, width: Size) -> Bool {
  every form: Point<F> {
    if all_vanish(vectors, form) { pairing(form, point, width) == zero<F>() }
  }
}

// Returns a basis of the vectors whose dot product with each member is 0. There's one for each
// column that isn't a pivot, in order. It has a 1 in that column, and is otherwise 0 but for
// pivots.
pub fn Subspace.kernel(self) -> List<Vector<F>> {
  claim all_fit(result, @width())
  claim every form: Point<F> { all_vanish(result, form) == @implies(form) }

  var vectors = List<Vector<F>>()
  for column, terms in transpose(@tails.map(tail => tail else Vector<F>.sum([])), @width()) {
    invariant every form: Point<F> {
      all_vanish(vectors, form) == @is_zero_at_generators(form, column)
    }

    if @is_pivot(column) { continue }
    generator = Vector<F>.unit(column).plus_multiple(F.from_int(-1), terms)
    proof @generator_is_a_solution(column, terms, generator)
    vectors.push(generator)
  }

  proof @generators_suffice()
  vectors
}

// Some equations' solutions are the origin plus any multiples of the directions. The origin has a 1
// in the constants' column, and each direction has a 0 there.
pub data Frame<F: Field> { origin: Vector<F>, directions: List<Vector<F>> }

// Reads the members as equations whose constants are in the last column, and returns their
// solutions, or none if they conflict. The origin is 0 in each other column that isn't a pivot.
pub fn Subspace.frame(self) -> Frame<F>? {
  // A pivot in the last column says that 1 = 0.
  if @tails.last() is some(some(_)) { return none }

  // Otherwise the kernel's last vector belongs to that column, and is the only one that touches it.
  var directions = @kernel()
  origin = try directions.pop()
  Frame { origin, directions }
}

// Returns the subspace of all vectors whose dot product with each of these is 0.
pub fn Subspace.annihilator(width: Size, vectors: [Vector<F>]) -> Subspace<F> {
  claim result.width() == width
  claim every point: Point<F> {
    result.vanishes_at(point) == is_spanned(vectors, point, width)
  }

  // A kernel's vectors end in their free columns, where a basis has to start with its pivots. So
  // working in mirror image gives a kernel that needs no second elimination.
  mirror = Subspace.spanned_by(width, mirrored(width, vectors))
  prove every point: Point<F> {
    mirror.implies(flipped(point, width)) == is_spanned(vectors, point, width)
  } by {
    mirror_images_agree(vectors, mirror, point)
  }

  Subspace.spanned_by(width, mirrored(width, mirror.kernel()))
}

fn mirrored<F: Field>(width: Size, vectors: [Vector<F>]) -> List<Vector<F>> {
  claim all_fit(vectors, width) and all_fit(result, width)
  claim every point: Point<F> {
    all_vanish(result, point) == all_vanish(vectors, flipped(point, width))
  }

  vectors.map(vector => mirror_image(width, vector))
}

fn mirror_image<F: Field>(width: Size, vector: Vector<F>) -> Vector<F> {
  claim vector.fits(width) and result.fits(width)
  claim every point: Point<F> { result.dot(point) == vector.dot(flipped(point, width)) }

  var columns = List<Size?>()
  for at, entry in vector.entries {
    invariant columns.size == at
      and every i in 0..at { columns[i] == width - 1 - vector.entries[i].column }

    columns.push(Size.of(width - 1 - entry.column) else no_such_column())
  }

  vector.moved(columns)
}
