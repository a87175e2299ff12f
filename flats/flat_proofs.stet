// A flat's relations are solved by its points, which have a 1 in the last column, and also by their
// multiples and its directions. This shows that the points alone decide everything.
part of flat

spec fn Flat.has_impossible_relation(self) -> Bool { @relations.is_pivot(@scope.constant_column()) }

// Returns a point of a set that isn't empty.
spec fn Flat.origin(self) -> Point<F> {
  opaque

  require not @has_impossible_relation()
  claim @relations.vanishes_at(result) and result.at(@scope.constant_column()) == one<F>()

  @relations.solution_solves(unit_point<F>(@scope.constant_column()))
  @relations.solution(unit_point<F>(@scope.constant_column()))
}

// Adds as much of `origin` as it takes to have a 1 in this column.
spec fn normalized<F: Field>(point: Point<F>, origin: Point<F>, column: Int) -> Point<F> {
  claim if origin.at(column) == one<F>() { result.at(column) == one<F>() }

  moved_coordinate(point, point.at(column).negated().plus(one<F>()), origin, column)
  regroup_sum(point.at(column), point.at(column).negated(), one<F>())
  opposites(point.at(column), point.at(column))
  moved_along(point, point.at(column).negated().plus(one<F>()), origin)
}

proof fn Flat.names_its_point(self, point: Point<F>) {
  require @relations.vanishes_at(point), point.at(@scope.constant_column()) == one<F>()
  claim @holds_at(@scope.valuation(point))
  claim every column in 0..@scope.width() {
    @scope.point(@scope.valuation(point)).at(column) == point.at(column)
  }

  @relations.reads_only_its_columns(point, @scope.point(@scope.valuation(point)))
}

proof fn Flat.has_a_point(self) {
  claim if not @has_impossible_relation() {
    any point: Valuation<F> { @holds_at(point) }
  }

  if not @has_impossible_relation() { @names_its_point(@origin()) }
}

spec fn Flat.obeys(self, row: Vector<F>) -> Bool {
  every point: Valuation<F> {
    if @holds_at(point) { row.dot(@scope.point(point)) == zero<F>() }
  }
}

proof fn Flat.obeys_at_solution(self, row: Vector<F>, point: Point<F>) {
  require row.fits(@scope.width()), @obeys(row), @relations.vanishes_at(point)
  claim row.dot(point) == zero<F>()

  if @is_empty() {
    @relations.whole_has_one_solution(point)  // Only 0 solves the empty set's relations.
    dot_of_zeros(row.entries, point)
    return
  }

  last = @scope.constant_column()
  factor = point.at(last).negated().plus(one<F>())
  moved = normalized(point, @origin(), last)
  @relations.solutions_move_along(point, factor, @origin())
  @names_its_point(@origin())
  @names_its_point(moved)
  dot_reads_only_its_columns(row.entries, @origin(), @scope.point(@scope.valuation(@origin())))
  dot_reads_only_its_columns(row.entries, moved, @scope.point(@scope.valuation(moved)))
  dot_is_linear(row.entries, point, factor, @origin())
}

// What holds at each point of a set is one of its relations.
proof fn Flat.relations_are_complete(self, row: Vector<F>) {
  require row.fits(@scope.width())
  claim @obeys(row) == every point: Point<F> {
    if @relations.vanishes_at(point) { row.dot(point) == zero<F>() }
  }

  if @obeys(row) {
    prove every point: Point<F> {
      if @relations.vanishes_at(point) { row.dot(point) == zero<F>() }
    } by {
      @obeys_at_solution(row, point)
    }
  }
}

proof fn inner_set_has_no_other_solutions<F: Field>(
  inner: Flat<F>,
  outer: Flat<F>,
  point: Point<F>,
) {
  require inner.scope == outer.scope, inner.relations.vanishes_at(point)
  require inner.is_inside(outer)
  claim outer.relations.vanishes_at(point)

  last = inner.scope.constant_column()
  if inner.is_empty() {
    outer.relations.zero_is_a_solution(point)
    return
  }

  factor = point.at(last).negated().plus(one<F>())
  origin = inner.origin()
  moved = normalized(point, origin, last)
  inner.names_its_point(origin)
  inner.names_its_point(moved)
  outer.relations.reads_only_its_columns(moved, inner.scope.point(inner.scope.valuation(moved)))
  outer.relations.solutions_move_along(point, factor, origin)
}
