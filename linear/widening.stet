// Gives a subspace more columns, in which all of its vectors are 0.
part of subspace

// Moves each column to the one that's listed for it. They stay in order, so the basis needs no
// elimination.
pub fn Subspace.widened(take self, columns: [Size], width: Size) -> Subspace<F> {
  proved require columns.size == @width() and is_placement(columns, width)
  claim result.width() == width
  claim every column in 0..@width() { result.is_pivot(columns[column]) == @is_pivot(column) }
  claim every source: Point<F> {
    every target: Point<F> {
      if is_placed(source, columns, target) { result.vanishes_at(target) == @vanishes_at(source) }
    }
  }

  var tails = List<Vector<F>?>.filled(width, none)
  for pivot, each in take @tails {
    invariant every column in 0..width { tails[column] is none or columns[..pivot].has(column) }
    invariant every done in 0..pivot {
      is_placed_tail((old @tails)[done], columns, tails[columns[done]])
    }

    tail = take each else continue
    (tails.get(columns.get(pivot) else no_such_column()) else no_such_column()) =
      placed(tail, columns)
  }

  Subspace { tails }
}

fn placed<F: Field>(take vector: Vector<F>, columns: [Size]) -> Vector<F> {
  proved require is_rising(columns)
  claim is_placed_tail(some(old vector), columns, some(result))

  vector.widen(columns)
  prove every source: Point<F> {
    every target: Point<F> {
      if is_placed(source, columns, target) { vector.dot(target) == (old vector).dot(source) }
    }
  } by {
    // Each entry meets the same coordinate in its new column.
    widening_keeps_dots(vector.entries, (old vector).entries, columns, source, target)
  }

  vector
}

pub spec fn is_placement(columns: [Size], width: Int) -> Bool {
  is_rising(columns) and every column in columns { column < width }
}

// Says that `target` has each of the coordinates of `source`, in the column that's listed for it.
pub spec fn is_placed<F: Field>(source: Point<F>, columns: [Size], target: Point<F>) -> Bool {
  every column in 0..columns.size { source.at(column) == target.at(columns[column]) }
}

spec fn is_placed_tail<F: Field>(before: Vector<F>?, columns: [Size], after: Vector<F>?) -> Bool {
  own = before else return after is none
  moved = after else return false
  (every entry in moved.entries {
    any origin in own.entries {
      origin.column < columns.size and columns[origin.column] == entry.column
    }
  })
    and every source: Point<F> {
      every target: Point<F> {
        if is_placed(source, columns, target) { moved.dot(target) == own.dot(source) }
      }
    }
}
