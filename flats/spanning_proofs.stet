// Shows that a set's generators meet exactly the equations that its points meet.
part of flat

// Says that the form, in the columns of `scope`, is 0 at each point of the set.
spec fn Flat.meets(self, scope: Variables, form: Point<F>) -> Bool {
  every point: Valuation<F> {
    if @holds_at(point) {
      pairing(form, scope.point(point), scope.width()) == zero<F>()
    }
  }
}

proof fn Flat.meets_at_point(self, form: Point<F>, point: Point<F>) {
  require @meets(@scope, form),
    @relations.vanishes_at(point),
    point.at(@scope.constant_column()) == one<F>()
  claim pairing(form, point, @scope.width()) == zero<F>()

  @names_its_point(point)
}

proof fn Flat.meets_its_relations(self, form: Point<F>) {
  require not @has_impossible_relation()
  claim @meets(@scope, form) == @relations.implies(form)

  if not @meets(@scope, form) { return }
  last = @scope.constant_column()
  prove every point: Point<F> {
    if @relations.vanishes_at(point) { pairing(form, point, @scope.width()) == zero<F>() }
  } by {
    factor = point.at(last).negated().plus(one<F>())
    @relations.solutions_move_along(point, factor, @origin())
    @meets_at_point(form, @origin())
    @meets_at_point(form, normalized(point, @origin(), last))
    pairing_is_linear(form, point, factor, @origin(), @scope.width())
  }
}

// Says that the form has none of the variables, before column `end`, that the set lacks.
spec fn Flat.knows_variables(self, scope: Variables, form: Point<F>, end: Int) -> Bool {
  every column in 0..scope.names.size {
    column >= end or @scope.names.has(scope.names[column]) or form.at(column) == zero<F>()
  }
}

// A variable that the set lacks is free, so changing it can't change a form that the set meets.
proof fn Flat.free_variable_is_unused(self, scope: Variables, form: Point<F>, column: Int) {
  require not @has_impossible_relation(), @meets(scope, form)
  require 0 <= column < scope.names.size, not @scope.names.has(scope.names[column])
  claim form.at(column) == zero<F>()

  @names_its_point(@origin())
  point = @scope.valuation(@origin())
  changed = point.with_value(scope.names[column], one<F>())
  @relations.reads_only_its_columns(@scope.point(point), @scope.point(changed))
  pairings_differ(form, scope.point(point), form, scope.point(changed), column, scope.width())
}

proof fn form_keeps_its_value<F: Field>(
  flat: Flat<F>,
  scope: Variables,
  form: Point<F>,
  point: Valuation<F>,
) {
  spec own = flat.scope

  require own.is_within(scope), flat.knows_variables(scope, form, scope.names.size)

  claim pairing(form, scope.point(point), scope.width())
    == pairing(own.point_from(scope, form), own.point(point), own.width())

  columns = own.names.map(name => scope.names.find(name) else -1) + [scope.names.size]
  prove every column in 0..scope.names.size {
    if own.names.find(scope.names[column]) is some(at) { columns[at] == column }
  }

  prove columns[own.names.size] == scope.names.size
  pairing_of_some_columns(
    form,
    scope.point(point),
    scope.width(),
    own.point_from(scope, form),
    own.point(point),
    columns,
  )
}

proof fn Flat.meets_one_in_wider_scope(self, scope: Variables, form: Point<F>) {
  require not @has_impossible_relation(), @scope.is_within(scope)
  claim @meets(scope, form)
    == (@relations.implies(@scope.point_from(scope, form))
      and @knows_variables(scope, form, scope.names.size))

  if @meets(scope, form) {
    prove every column in 0..scope.names.size {
      if not @scope.names.has(scope.names[column]) { form.at(column) == zero<F>() }
    } by {
      @free_variable_is_unused(scope, form, column)
    }
  }

  if @knows_variables(scope, form, scope.names.size) {
    @meets_its_relations(@scope.point_from(scope, form))
    prove every point: Valuation<F> {
      pairing(form, scope.point(point), scope.width())
        == pairing(@scope.point_from(scope, form), @scope.point(point), @scope.width())
    } by {
      form_keeps_its_value(self, scope, form, point)
    }
  }
}

proof fn Flat.meets_in_wider_scope(self, scope: Variables) {
  require not @has_impossible_relation(), @scope.is_within(scope)
  claim every form: Point<F> {
    @meets(scope, form)
      == (@relations.implies(@scope.point_from(scope, form))
        and @knows_variables(scope, form, scope.names.size))
  } by {
    @meets_one_in_wider_scope(scope, form)
  }
}

// Says that `joined` has the points that meet each equation which both sets meet.
spec fn is_join<F: Field>(joined: Flat<F>, a: Flat<F>, b: Flat<F>) -> Bool {
  every point: Valuation<F> {
    joined.holds_at(point) == every form: Point<F> {
      if a.meets(joined.scope, form) and b.meets(joined.scope, form) {
        pairing(form, joined.scope.point(point), joined.scope.width()) == zero<F>()
      }
    }
  }
}

// A point outside `bound` breaks one of its equations, which both sets meet.
proof fn join_is_inside<F: Field>(joined: Flat<F>, a: Flat<F>, b: Flat<F>, bound: Flat<F>) {
  require is_join(joined, a, b), bound.scope == joined.scope, a.is_inside(bound), b.is_inside(bound)
  claim joined.is_inside(bound)

  prove every point: Valuation<F> {
    if not bound.holds_at(point) { not joined.holds_at(point) }
  } by {
    form = bound.relations.broken_form(bound.scope.point(point))
    prove a.meets(joined.scope, form) and b.meets(joined.scope, form)
  }
}

proof fn join_is_smallest<F: Field>(joined: Flat<F>, a: Flat<F>, b: Flat<F>) {
  require is_join(joined, a, b)
  claim a.is_inside(joined) and b.is_inside(joined)
  claim every bound: Flat<F> {
    if bound.scope == joined.scope and a.is_inside(bound) and b.is_inside(bound) {
      joined.is_inside(bound)
    }
  } by {
    join_is_inside(joined, a, b, bound)
  }
}
