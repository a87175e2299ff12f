// Flats that are given by equations.
part of flat

// Returns the points over these variables that satisfy all of the equations.
pub fn Flat.solve(variables: [Text], equations: [Equation<F>]) -> Flat<F> fails VariableError {
  scope = Variables(variables)
  Flat.from_relations(scope, equations.map(equation => scope.encode(equation.difference)))
}
