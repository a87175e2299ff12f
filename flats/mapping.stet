// Linear maps between named variables, and the images of flats under them.
part of flat

// Gives each output as an expression in the inputs, which may have a constant. An output may have
// the name of an input, and all of the expressions read the inputs as they were.
pub type LinearMap<F: Field = Rational> {
  inputs: Variables,
  outputs: Variables,
  // There's one for each column of the outputs, so the last is a constant 1.
  rows: List<Vector<F>>,
}
  claim @rows.size == @outputs.width()

LinearMap is Equal

// Returns the map that has just these outputs.
pub fn LinearMap.new(inputs: [Text], outputs: [(Text, Expression<F>)]) -> LinearMap<F>
    fails VariableError {
  sources = Variables(inputs)
  targets = Variables(outputs.map(output => output.0))
  LinearMap { rows: matrix(sources, targets, outputs), inputs: sources, outputs: targets }
}

// Returns the map that changes some of the variables at once, and leaves the others as they are.
pub fn LinearMap.assignment(variables: [Text], changes: [(Text, Expression<F>)]) -> LinearMap<F>
    fails VariableError {
  scope = Variables(variables)
  LinearMap { rows: matrix(scope, scope, changes), inputs: scope, outputs: scope }
}

// Returns the outputs that the set's points give. Its variables have to be among the map's inputs,
// and any other input is free.
pub fn Flat.image(self, map: LinearMap<F>) -> Flat<F> fails VariableError {
  claim succeeds == @scope.is_within(map.inputs)
  claim if succeeds { result.scope == map.outputs }

  map.inputs.check_known(@variables())
  columns = transpose(map.rows, map.inputs.width())
  Flat.from_generators(
    map.outputs,
    @generators_over(map.inputs).map(generator => generator.times(columns)),
  )
}

// Returns the inputs whose outputs are in the set. Its variables have to be among the map's
// outputs, and any other output is free.
pub fn Flat.preimage(self, map: LinearMap<F>) -> Flat<F> fails VariableError {
  claim succeeds == @scope.is_within(map.outputs)
  claim if succeeds { result.scope == map.inputs }

  map.outputs.check_known(@variables())
  rows = @relations_over(map.outputs).map(row => row.times(map.rows))
  Flat.from_relations(map.inputs, rows)
}

// A column of the outputs that isn't defined copies the input of the same name, or the constant 1.
fn matrix<F: Field>(
  inputs: Variables,
  outputs: Variables,
  definitions: [(Text, Expression<F>)],
) -> List<Vector<F>> {
  var defined = Map<Size, Vector<F>>()
  for (name, expression) in definitions {
    column = outputs.column(name)
    if defined.has(column) { fail VariableError.repeated(name) }
    defined[column] = inputs.encode(expression)
  }

  List.filled_by(outputs.width(), column => {
    defined.get(column) else outputs.translate(Vector<F>.unit(column), inputs)
  })
}
