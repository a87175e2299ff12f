// What the package assumes of the numbers that it looks things up by.

pub spec fn is_rising(list: [Size]) -> Bool {
  every j in 0..list.size {
    every i in 0..j { list[i] < list[j] }
  }
}

// Ends a call that was given a vector of the wrong width, which only a bug here could do.
pub fn no_such_column() -> never { panic("a vector has only the columns of its space") }
