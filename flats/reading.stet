// What holds on a flat.
part of flat

// Returns the variables that take exactly one value on the set, with those values. On the empty set
// they take none.
pub fn Flat.fixed(self) -> Coordinates<F> {
  var values = Map<Text, F>()
  for equation in @equations() {
    if equation.difference.terms is [term] {
      values[term.variable] = equation.difference.constant.neg()
    }
  }

  values
}

// Returns the expression's value if it takes exactly one on the set, and otherwise none.
pub fn Flat.value_of(self, expression: Expression<F>) -> F? fails VariableError {
  claim succeeds == every term in expression.terms { @variables().has(term.variable) }
  claim if succeeds and result is some(value) {
    not @is_empty() and every point: Valuation<F> {
      if @holds_at(point) { expression.at(point) == value.model() }
    }
  }

  simplified = @simplify(expression)
  if simplified.terms.is_empty() and not @is_empty() { simplified.constant } else { none }
}

// Rewrites an expression in the variables that start no equation. Two expressions give the same
// result exactly when they're equal at each point of the set, so on the empty set they all give 0.
pub fn Flat.simplify(self, expression: Expression<F>) -> Expression<F> fails VariableError {
  claim succeeds == every term in expression.terms { @variables().has(term.variable) }
  claim if succeeds {
    every point: Valuation<F> {
      if @holds_at(point) { result.at(point) == expression.at(point) }
    }
  }

  @scope.decode(@relations.remainder(@scope.encode(expression)))
}

// Says whether the equation holds at each point of the set. On the empty set, they all do.
pub fn Flat.implies(self, equation: Equation<F>) -> Bool fails VariableError {
  claim succeeds == mention_only([equation], @variables())
  claim if succeeds and F.is_faithful() {
    result == every point: Valuation<F> {
      if @holds_at(point) { equation.holds_at(point) }
    }
  }

  row = @scope.encode(equation.difference)
  proof @relations_are_complete(row)
  @relations.has(row)
}

// Says whether a point is in the set. It has to give every variable.
pub fn Flat.has(self, point: Coordinates<F>) -> Bool fails VariableError {
  @contains(Flat.from_points(@variables(), [point]))
}

// Says whether each point of `other` is in this set, over the variables of both.
pub fn Flat.contains(self, other: Flat<F>) -> Bool {
  claim if F.is_faithful() { result == other.is_inside(self) }

  inner = other.extend(@variables())
  rows = @relations_over(inner.scope)
  for row in rows {
    proof inner.relations_are_complete(row)
    if not inner.relations.has(row) { return false }
  }

  true
}
