// Changes which variables a flat has.
part of flat

// Returns the set's shadow on some of its variables: the values that they can take together.
pub fn Flat.project(self, onto: [Text]) -> Flat<F> fails VariableError {
  claim succeeds == every name in onto { @variables().has(name) }
  claim if succeeds {
    every name: Text { result.variables().has(name) == onto.has(name) }
  }

  @scope.check_known(onto)
  scope = Variables(onto)
  Flat.from_generators(scope, @generators_over(scope))
}

// Adds variables, which are free. Any that the set already has are left as they are.
pub fn Flat.extend(take self, variables: [Text]) -> Flat<F> {
  claim every name: Text {
    result.variables().has(name) == (@variables().has(name) or variables.has(name))
  }

  claim if F.is_faithful() {
    every point: Valuation<F> { result.holds_at(point) == @holds_at(point) }
  }

  scope = Variables(@variables() + variables)
  if @is_empty() { return Flat.nowhere(scope) }
  columns = @scope.columns_in(scope)
  Flat { relations: @relations.widened(columns, scope.width()), scope }
}

// Sets some variables free, and keeps every relation among the others.
pub fn Flat.forget(self, variables: [Text]) -> Flat<F> fails VariableError {
  claim succeeds == every name in variables { @variables().has(name) }
  claim if succeeds { result.variables() == @variables() }

  Flat.from_generators(
    @scope,
    @generators() + variables.map(name => Vector<F>.unit(@scope.column(name))),
  )
}

// Returns the relations in the columns of `scope`, which has all of the set's variables.
fn Flat.relations_over(self, scope: Variables) -> List<Vector<F>> {
  claim all_fit(result, scope.width())
  claim if @scope.is_within(scope) {
    every point: Valuation<F> { all_vanish(result, scope.point(point)) == @holds_at(point) }
  }

  basis = @relations.basis()
  var rows = List<Vector<F>>()
  for at, row in basis {
    invariant if @scope.is_within(scope) {
      every point: Valuation<F> {
        all_vanish(rows, scope.point(point)) == all_vanish(basis[..at], @scope.point(point))
      }
    }

    rows.push(@scope.translate(row, scope))
  }

  rows
}
