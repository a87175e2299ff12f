// Flats that are given by equations, and why one is empty.
part of flat

// The solutions of some equations, and the reason if there aren't any. No equation could be left
// out of that reason, and no other conflict ends earlier in the list.
pub type Solution<F: Field = Rational> {
  pub readonly flat: Flat<F>,
  pub readonly contradiction: Contradiction<F>?,
}
  claim @flat.is_empty() == (@contradiction is not none)

// Finds the points over these variables that satisfy all of the equations.
pub fn Flat.solve(variables: [Text], equations: [Equation<F>]) -> Solution<F> fails VariableError {
  claim if succeeds and result.contradiction is some(reason) {
    quotes_by_position(reason.multiples, equations)
  }

  claim succeeds == mention_only(equations, variables)
  claim if succeeds {
    every name: Text { result.flat.variables().has(name) == variables.has(name) }
  }

  claim if succeeds and F.is_faithful() {
    every point: Valuation<F> { result.flat.holds_at(point) == all_hold(equations, point) }
  }

  scope = Variables(variables)
  rows = equations.map(equation => scope.encode(equation.difference))
  relations = Subspace.spanned_by(scope.width(), rows)
  rank = relations.dimension()
  flat = Flat.canonical(relations, scope)
  Solution {
    contradiction: if flat.is_empty() {
      find_contradiction(scope, rows, rank, equations)
    } else {
      none
    },
    flat,
  }
}

// Finds the points of this set that also satisfy the equations. A contradiction's positions are in
// `self.equations() + equations`.
pub fn Flat.constrain(self, equations: [Equation<F>]) -> Solution<F> fails VariableError {
  claim if succeeds and result.contradiction is some(reason) {
    quotes_by_position(reason.multiples, @equations() + equations)
  }

  claim succeeds == mention_only(equations, @variables())
  claim if succeeds {
    every name: Text { result.flat.variables().has(name) == @variables().has(name) }
  }

  claim if succeeds and F.is_faithful() {
    every point: Valuation<F> {
      result.flat.holds_at(point) == (@holds_at(point) and all_hold(equations, point))
    }
  }

  Flat.solve(@variables(), @equations() + equations)
}

// Keeps the points that satisfy the equation, and returns true. If there are none, it returns false
// and changes nothing. Unlike `constrain`, this doesn't solve the set's own equations again.
internal fn Flat.narrow(edit self, equation: Equation<F>) -> Bool fails VariableError {
  claim succeeds == mention_only([equation], @variables())
  claim @scope == old @scope
  claim if fails or not result { identical(self, old self) }
  claim if succeeds and result { @is_empty() == (old self).is_empty() }
  claim if succeeds and F.is_faithful() {
    every point: Valuation<F> {
      ((old self).holds_at(point) and equation.holds_at(point)) == (result and @holds_at(point))
    }
  }

  row = @relations.remainder(@scope.encode(equation.difference))
  if row.entries.first()?.column == @scope.constant_column() { return false }
  @relations.add(row)
  true
}

// Finds the points that are in both sets, over the variables of both. A contradiction's positions
// are in `self.equations() + other.equations()`.
pub fn Flat.intersect(self, other: Flat<F>) -> Solution<F> {
  claim if result.contradiction is some(reason) {
    quotes_by_position(reason.multiples, @equations() + other.equations())
  }

  claim every name: Text {
    result.flat.variables().has(name) == (@variables().has(name) or other.variables().has(name))
  }

  claim if F.is_faithful() {
    every point: Valuation<F> {
      result.flat.holds_at(point) == (@holds_at(point) and other.holds_at(point))
    }
  }

  Flat.solve(@variables() + other.variables(), @equations() + other.equations()) catch _ {
    panic("a flat's equations only mention its own variables")
  }
}

internal spec fn mention_only<F: Field>(equations: [Equation<F>], variables: [Text]) -> Bool {
  every equation in equations {
    every term in equation.difference.terms { variables.has(term.variable) }
  }
}

spec fn quotes_by_position<F: Field>(multiples: [Multiple<F>], equations: [Equation<F>]) -> Bool {
  every multiple in multiples {
    multiple.position < equations.size
      and identical(multiple.equation, equations[multiple.position])
  }
}

// This is a second elimination, so that solving costs nothing extra when there is a solution.
fn find_contradiction<F: Field>(
  scope: Variables,
  rows: [Vector<F>],
  rank: Size,
  equations: [Equation<F>],
) -> Contradiction<F> {
  claim quotes_by_position(result.multiples, equations)

  impossible = Vector<F>.unit(scope.constant_column()).scaled(F.from_int(-1))
  factors = find_combination(scope.width(), rows, rank, impossible)
    else panic("equations with no solution can be combined into 0 = 1")
  multiples = factors.entries.map(entry => {
    equation = equations.get(entry.position()) else no_such_position()
    Multiple { position: entry.position(), factor: entry.value, equation }
  })

  Contradiction.of(multiples) else panic("the factors that were found give 0 = 1")
}
