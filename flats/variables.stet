// Translates between named variables and the columns of vectors.
import ../algebra/expression { Expression, Term, Valuation, sum_at }
import ../algebra/names { name_text }
import ../fields/field { Field }
import ../fields/rational { Rational }
import ../fields/scalar { one, zero }
import ../linear/indexes { no_such_column }
import ../linear/points { dot_reads_only_its_columns }
import ../linear/subspace { is_placement }
import ../linear/vector { Entry, Point, Vector, dot_sum }

// A value for each of some variables: a point or a direction.
pub type Coordinates<F: Field = Rational> = Map<Text, F>

// A name that isn't one of the variables is refused, since it's most likely a misspelling. So is a
// point that leaves one out, which could mean either that it's 0 or that it's free, and a map
// that defines one twice.
pub type VariableError = unknown(Text) | missing(Text) | repeated(Text)

VariableError is Shown {
  fn text(self) -> Text {
    match self {
      :unknown(name) => "{name_text(name)} isn't one of the variables"
      :missing(name) => "the point has no value for {name_text(name)}"
      :repeated(name) => "the map defines {name_text(name)} twice"
    }
  }
}

// Each variable has a column, in order of their names. One more column comes last, for constants.
pub type Variables { pub readonly names: List<Text> }
  claim every i in 1..@names.size { @names[i - 1] < @names[i] }

Variables is Equal

// The order of the names doesn't matter, and nor do repeats.
pub fn Variables.new(names: [Text]) -> Variables {
  claim every name: Text { result.names.has(name) == names.has(name) }

  var sorted = names.sorted()
  sorted.dedup()
  Variables { names: sorted }
}

pub fn Variables.constant_column(self) -> Size { @names.size }

pub fn Variables.width(self) -> Size { @names.size + 1 }

// Returns the point that has each variable's value in its column, and a 1 for the constants.
pub spec fn Variables.point<F: Field>(self, valuation: Valuation<F>) -> Point<F> {
  opaque

  claim every column in 0..@names.size { result.at(column) == valuation.of(@names[column]) }
  claim result.at(@names.size) == one<F>()

  Point { values: @names.map(name => valuation.of(name)) + [one<F>()] }
}

// Gives each variable the value in its column.
pub spec fn Variables.valuation<F: Field>(self, point: Point<F>) -> Valuation<F> {
  opaque

  claim every column in 0..@names.size { result.of(@names[column]) == point.at(column) }
  claim every name: Text { @names.has(name) or result.of(name) == zero<F>() }

  Valuation { names: @names, values: range_list(0, @names.size).map(column => point.at(column)) }
}

// Reads a point of `other` in these columns. A variable that it lacks is 0.
pub spec fn Variables.point_from<F: Field>(self, other: Variables, point: Point<F>) -> Point<F> {
  opaque

  claim every column in 0..@names.size {
    result.at(column) == point.at(other.names.find(@names[column]) else -1)
  }

  claim result.at(@names.size) == point.at(other.names.size)

  Point {
    values: @names.map(name => point.at(other.names.find(name) else -1))
      + [point.at(other.names.size)],
  }
}

pub spec fn Variables.is_within(self, other: Variables) -> Bool {
  every name in @names { other.names.has(name) }
}

pub fn Variables.find(self, name: Str) -> Size? {
  claim if result is some(at) {
    at < @names.size and @names[at] == name
  } else {
    not @names.has(name)
  }

  claim result == @names.find(name)

  at = @names.partition_point(each => each < name)
  if at < @names.size and @names[at] == name { at } else { none }
}

fn Variables.name(self, column: Size) -> Str { @names.get(column) else no_such_column() }

pub fn Variables.column(self, name: Str) -> Size fails VariableError {
  @find(name) else fail :unknown(name)
}

pub fn Variables.check_known(self, names: [Text]) fails VariableError {
  for name in names { _ = @column(name) }
}

pub fn Variables.encode<F: Field>(self, expression: Expression<F>) -> Vector<F>
    fails VariableError {
  claim if succeeds { result.fits(@width()) }
  claim succeeds == every term in expression.terms { @names.has(term.variable) }
  claim if succeeds {
    every point: Valuation<F> { result.dot(@point(point)) == expression.at(point) }
  }

  var entries = List<Entry<F>>()
  for at, term in expression.terms {
    invariant every point: Valuation<F> {
      dot_sum(entries, @point(point)) == sum_at(expression.terms[..at], point)
    }

    entries.push(Entry { column: @column(term.variable), value: term.coefficient })
  }

  entries.push(Entry { column: @constant_column(), value: expression.constant })
  Vector.sum(entries)
}

pub fn Variables.decode<F: Field>(self, vector: Vector<F>) -> Expression<F> {
  claim every term in result.terms { @names.has(term.variable) }
  claim every point: Valuation<F> { result.at(point) == vector.dot(@point(point)) }

  var terms = List<Term<F>>(), constant = F.from_int(0)
  for at, entry in vector.entries {
    // The constant can only be the last entry.
    invariant constant.model() == zero<F>()
      or (at > 0 and vector.entries[at - 1].column == @names.size)
    invariant every point: Valuation<F> {
      sum_at(terms, point).plus(constant.model()) == dot_sum(vector.entries[..at], @point(point))
    }

    if entry.column == @constant_column() {
      constant = entry.value
    } else {
      terms.push(Term { coefficient: entry.value, variable: @name(entry.column) })
    }
  }

  Expression(terms, constant)
}

// A point has a 1 in the last column and a direction a 0, so that the dot product with an
// expression is its value at the point, or how it changes along the direction.
pub fn Variables.encode_point<F: Field>(self, point: Coordinates<F>) -> Vector<F>
    fails VariableError {
  offset = @encode_direction(point)
  if @names.first_where(each => not point.has(each)) is some(name) { fail :missing(name) }
  offset.plus_multiple(F.from_int(1), Vector.unit(@constant_column()))
}

pub fn Variables.encode_direction<F: Field>(self, direction: Coordinates<F>) -> Vector<F>
    fails VariableError {
  Vector.sum(direction.map((name, value) => Entry { column: @column(name), value }))
}

// Returns the coordinates that aren't 0.
pub fn Variables.decode_coordinates<F: Field>(self, vector: Vector<F>) -> Coordinates<F> {
  Map.of(@decode(vector).terms, term => (term.variable, term.coefficient))
}

// Returns where each of these columns is in `target`, which has all of these variables.
pub fn Variables.columns_in(self, target: Variables) -> List<Size> {
  claim result.size == @width() and is_placement(result, target.width())
  claim result[@names.size] == target.constant_column()
  claim every i in 0..@names.size {
    result[i] < target.names.size and target.names[result[i]] == @names[i]
  }

  var columns = List<Size>()
  columns.reserve(@width())
  for column, name in target.names {
    if columns.size < @names.size and @names[columns.size] == name { columns.push(column) }
  }

  if columns.size < @names.size { no_such_column() }
  columns.push(target.constant_column())
  columns
}

// Returns the vector in the columns of `target`, without the variables that aren't there.
pub fn Variables.translate<F: Field>(self, vector: Vector<F>, target: Variables) -> Vector<F> {
  claim result.fits(target.width())
  claim every point: Point<F> { result.dot(point) == vector.dot(@point_from(target, point)) }
  claim every point: Valuation<F> {
    if @is_within(target) { result.dot(target.point(point)) == vector.dot(@point(point)) }
  } by {
    dot_reads_only_its_columns(
      vector.entries,
      @point_from(target, target.point(point)),
      @point(point),
    )
  }

  var columns = List<Size?>()
  for at, entry in vector.entries {
    invariant columns.size == at and every i in 0..at { vector.entries[i].column <= @names.size }
    invariant every i in 0..at {
      column = vector.entries[i].column
      columns[i]
        == if column < @names.size {
          target.names.find(@names[column])
        } else {
          some(target.names.size)
        }
    }

    is_constant = entry.column == @constant_column()
    columns.push(
      if is_constant { target.constant_column() } else { target.find(@name(entry.column)) }
    )
  }

  vector.moved(columns)
}
