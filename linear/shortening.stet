// Finds shorter vectors that have the same span.
//
// A canonical basis can be far longer than the equations that it came from. In a row of boxes, each
// edge is the sum of all the widths before it. The difference of two such sums is short again.
import ../fields/field { Field }
import ../fields/scalar { zero }
import ./indexes { no_such_position }
import ./vector { Entry, Point, Vector, all_vanish, dot_sum }

// Returns as many vectors, with the same span, shortest first. Each is one of these plus multiples
// of some that are no longer, and has no more entries than that one had.
pub fn shortened<F: Field + Key>(vectors: [Vector<F>]) -> List<Vector<F>> {
  claim every point: Point<F> { all_vanish(result, point) == all_vanish(vectors, point) }

  sorted = vectors.sorted_by(vector => vector.entries.size)
  var short = List<Vector<F>>(), latest = Map<Size, Latest<F>>()
  for at, vector in sorted {
    invariant every point: Point<F> { all_vanish(short, point) == all_vanish(sorted[..at], point) }

    var parts = copy vector.entries
    for (position, factor), count in cancellations(vector, latest) {
      invariant every point: Point<F> {
        if all_vanish(sorted[..at], point) { dot_sum(parts, point) == vector.dot(point) }
      }

      earlier = sorted[..at].get(position) else no_such_position()

      // If half of its entries cancel, it adds no more than it takes away.
      if count >= earlier.entries.size.ceil_div(2) { earlier.add_multiple_to(edit parts, factor) }
    }

    short.push(Vector.sum(parts))
    for entry in vector.entries {
      latest[entry.column] = Latest { position: at, value: entry.value }
    }
  }

  short.sorted_by(vector => vector.entries.size)
}

// The last vector so far that has some column, and its value there.
type Latest<F: Field> { position: Size, value: F }

// For each position and factor, counts the entries which that multiple would cancel. A column only
// counts for the last vector that had it, which keeps the work in proportion to the entries.
fn cancellations<F: Field + Key>(
  vector: Vector<F>,
  latest: Map<Size, Latest<F>>,
) -> Map<(Size, F), Int> {
  var counts = Map<(Size, F), Int>()
  for entry in vector.entries {
    other = latest.get(entry.column) else continue
    factor = entry.value.neg().div(other.value) else panic("only 0 has no inverse")
    counts.increment((other.position, factor))
  }

  counts
}
