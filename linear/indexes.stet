// The package has two kinds of index. A *column* is a place in a row, and belongs to an unknown or
// to the constant. A *position* is a place in a list of rows, equations, constraints or wishes.

pub spec fn is_rising(list: [Size]) -> Bool {
  every j in 0..list.size {
    every i in 0..j { list[i] < list[j] }
  }
}

// Ends a call that was given a vector of the wrong width, which only a bug here could do.
pub fn no_such_column() -> never { panic("a vector has only the columns of its space") }

// Ends a call that was given a position past the end of its list, which only a bug here could do.
pub fn no_such_position() -> never { panic("a position is in the list that it came from") }
