// Finds a system's reasons. None uses a constraint that follows from older ones, so there's only
// one for each conclusion, and nothing could be left out of it.
//
// Constraints that have a solution can't add up to two equations that differ only in their
// constants. So the factors are found from the *left sides*, which are the terms that have
// variables.
part of system

// Returns the factors with which the constraints' left sides add up to the equation's. There have
// to be some.
fn System.factors_of(self, equation: Equation<F>) -> Vector<F> {
  scope = @solutions.scope

  // Most reasons are short. Past this budget, it's quicker to solve for all of the factors at once.
  budget = Size(100 + 2 * @listed.size)
  found = search_combination(
    left_side(scope, equation),
    budget,
    at => left_side(scope, constraint_at(@listed, at).equation),
    column => @coefficients_in(column),
    column => @mentions.of(column).size,
  )

  found else solve_for_factors(@listed, @solutions, equation)
}

// Returns a variable's coefficient in each constraint.
fn System.coefficients_in(self, column: Size) -> Vector<F> {
  name = @variables().get(column) else no_such_column()
  Vector.sum(@mentions.of(column).map(at => {
    terms = constraint_at(@listed, at).equation.difference.terms
    term = terms.get(terms.partition_point(each => each.variable < name)) else no_such_variable()
    Entry.for_row(at, term.coefficient)
  }))
}

// Does what `factors_of` does for any constraints, given their solutions, by reading them all.
fn solve_for_factors<F: Field>(
  constraints: [Constraint<F>],
  solutions: Flat<F>,
  equation: Equation<F>,
) -> Vector<F> {
  scope = solutions.scope
  rows = constraints.map(each => left_side(scope, each.equation))
  find_combination(scope.width(), rows, solutions.rank(), left_side(scope, equation))
    else panic("what some equations fix is a combination of them")
}

// The factors have to be those of the conclusion, which has to follow from the constraints.
fn reason_for<F: Field>(
  constraints: [Constraint<F>],
  factors: Vector<F>,
  conclusion: Equation<F>,
) -> Reason<F> {
  claim is_reason(result, constraints, conclusion)

  Reason.of(multiples_of(constraints, factors), conclusion)
    else panic("the factors that were found give the conclusion")
}

// The factors have to be those of the refused equation, which has to conflict with the constraints.
fn reason_for_refusal<F: Field>(
  constraints: [Constraint<F>],
  factors: Vector<F>,
  refused: Constraint<F>,
) -> Reason<F> {
  claim is_reason(result, constraints + [refused], Equation.impossible())

  // The refused equation minus those multiples is `0 = gap`.
  var gap = refused.equation.difference.constant.neg()
  for entry in factors.entries {
    gap = gap.add(
      entry.value.mul(constraint_at(constraints, entry.position()).equation.difference.constant)
    )
  }

  if gap.inverse() is some(factor) and not factor.is_zero() {
    var multiples = multiples_of(constraints, factors.scaled(factor.neg()))
    multiples.push(LabeledMultiple { label: refused.label, factor, equation: refused.equation })
    if Reason.of(multiples, Equation.impossible()) is some(reason) { return reason }
  }

  panic("the factors that were found give 0 = 1")
}

fn multiples_of<F: Field>(
  constraints: [Constraint<F>],
  factors: Vector<F>,
) -> List<LabeledMultiple<F>> {
  claim quotes_by_label(result, constraints)

  factors.entries.map(entry => {
    constraint = constraint_at(constraints, entry.position())
    LabeledMultiple { label: constraint.label, factor: entry.value, equation: constraint.equation }
  })
}

fn constraint_at<F: Field>(constraints: [Constraint<F>], at: Size) -> read Constraint<F> {
  constraints.get(at) else no_such_position()
}

fn left_side<F: Field>(scope: Variables, equation: Equation<F>) -> Vector<F> {
  Vector.sum(equation.difference.terms.map(term => {
    Entry { column: scope.find(term.variable) else no_such_variable(), value: term.coefficient }
  }))
}
