// Translates between named variables and the columns of vectors.
import ../algebra/expression { Expression, Term }
import ../fields/field { Field }
import ../fields/rational { Rational }
import ../linear/vector { Entry, Vector }

// A value for each of some variables: a point or a direction.
pub type Coordinates<F: Field = Rational> = Map<Text, F>

// A name that isn't one of the variables is refused, since it's most likely a misspelling. So is a
// point that leaves one out, which could mean either that it's 0 or that it's free, and a map
// that defines one twice.
pub type VariableError = unknown(Text) | missing(Text) | repeated(Text)

VariableError is Shown {
  fn text(self) -> Text {
    match self {
      :unknown(name) => "{name} isn't one of the variables"
      :missing(name) => "the point has no value for {name}"
      :repeated(name) => "the map defines {name} twice"
    }
  }
}

// Each variable has a column, in order of their names. One more column comes last, for constants.
pub type Variables { pub readonly names: List<Text> }
  claim every i in 1..@names.size { @names[i - 1] < @names[i] }

Variables is Equal

// The order of the names doesn't matter, and nor do repeats.
pub fn Variables.new(names: [Text]) -> Variables {
  claim every name: Text { result.names.has(name) == names.has(name) }

  var sorted = names.sorted()
  sorted.dedup()
  Variables { names: sorted }
}

pub fn Variables.constant_column(self) -> Size { @names.size }

pub fn Variables.width(self) -> Size { @names.size + 1 }

pub fn Variables.find(self, name: Str) -> Size? {
  at = @names.partition_point(each => each < name)
  if at < @names.size and @names[at] == name { at } else { none }
}

pub fn Variables.column(self, name: Str) -> Size fails VariableError {
  @find(name) else fail :unknown(name)
}

pub fn Variables.check_known(self, names: [Text]) fails VariableError {
  for name in names { _ = @column(name) }
}

pub fn Variables.encode<F: Field>(self, expression: Expression<F>) -> Vector<F>
    fails VariableError {
  var entries = expression.terms.map(term => {
    Entry { column: @column(term.variable), value: term.coefficient }
  })

  entries.push(Entry { column: @constant_column(), value: expression.constant })
  Vector.sum(entries)
}

pub fn Variables.decode<F: Field>(self, vector: Vector<F>) -> Expression<F> {
  var terms = List<Term<F>>(), constant = F.from_int(0)
  for entry in vector.entries {
    if entry.column == @constant_column() {
      constant = entry.value
    } else {
      terms.push(Term { coefficient: entry.value, variable: @names[entry.column] })
    }
  }

  Expression(terms, constant)
}

// A point has a 1 in the last column and a direction a 0, so that the dot product with an
// expression is its value at the point, or how it changes along the direction.
pub fn Variables.encode_point<F: Field>(self, point: Coordinates<F>) -> Vector<F>
    fails VariableError {
  offset = @encode_direction(point)
  if @names.first_where(each => not point.has(each)) is some(name) { fail :missing(name) }
  offset.plus_multiple(F.from_int(1), Vector.unit(@constant_column()))
}

pub fn Variables.encode_direction<F: Field>(self, direction: Coordinates<F>) -> Vector<F>
    fails VariableError {
  Vector.sum(direction.map((name, value) => Entry { column: @column(name), value }))
}

// Returns the coordinates that aren't 0.
pub fn Variables.decode_coordinates<F: Field>(self, vector: Vector<F>) -> Coordinates<F> {
  Map.of(@decode(vector).terms, term => (term.variable, term.coefficient))
}

// Returns the vector in the columns of `target`, without the variables that aren't there.
pub fn Variables.translate<F: Field>(self, vector: Vector<F>, target: Variables) -> Vector<F> {
  vector.moved(column => {
    if column == @constant_column() {
      target.constant_column()
    } else {
      target.find(@names[column])
    }
  })
}
