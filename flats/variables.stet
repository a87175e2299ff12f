// Translates between named variables and the columns of vectors.
import ../algebra/expression { Expression, Term }
import ../fields/field { Field }
import ../linear/vector { Entry, Vector }

// A name that isn't one of the variables is refused, since it's most likely a misspelling.
pub type VariableError = unknown(Text)

VariableError is Shown {
  fn text(self) -> Text {
    match self {
      :unknown(name) => "{name} isn't one of the variables"
    }
  }
}

// Each variable has a column, in order of their names. One more column comes last, for constants.
pub type Variables { pub readonly names: List<Text> }
  claim every i in 1..@names.size { @names[i - 1] < @names[i] }

Variables is Equal

// The order of the names doesn't matter, and nor do repeats.
pub fn Variables.new(names: [Text]) -> Variables {
  claim every name: Text { result.names.has(name) == names.has(name) }

  var sorted = names.sorted()
  sorted.dedup()
  Variables { names: sorted }
}

pub fn Variables.constant_column(self) -> Size { @names.size }

pub fn Variables.width(self) -> Size { @names.size + 1 }

pub fn Variables.find(self, name: Str) -> Size? {
  at = @names.partition_point(each => each < name)
  if at < @names.size and @names[at] == name { at } else { none }
}

pub fn Variables.column(self, name: Str) -> Size fails VariableError {
  @find(name) else fail :unknown(name)
}

pub fn Variables.encode<F: Field>(self, expression: Expression<F>) -> Vector<F>
    fails VariableError {
  var entries = expression.terms.map(term => {
    Entry { column: @column(term.variable), value: term.coefficient }
  })

  entries.push(Entry { column: @constant_column(), value: expression.constant })
  Vector.sum(entries)
}

pub fn Variables.decode<F: Field>(self, vector: Vector<F>) -> Expression<F> {
  var terms = List<Term<F>>(), constant = F.from_int(0)
  for entry in vector.entries {
    if entry.column == @constant_column() {
      constant = entry.value
    } else {
      terms.push(Term { coefficient: entry.value, variable: @names[entry.column] })
    }
  }

  Expression(terms, constant)
}
