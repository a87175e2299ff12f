// Finds how some rows combine, by eliminating their transpose, whose unknowns are the rows'
// factors. searching.stet finds the same factors more quickly if only a few of the rows take part.
import ../fields/field { Field }
import ./elimination { eliminate_forward }
import ./indexes { no_such_position }
import ./subspace { candidates }
import ./vector { Entry, Vector, transpose }

// Returns factors with which the rows add up to `target`, or none if there aren't any. It uses no
// row that's a combination of earlier ones, so none of those that it uses could be left out.
// `max_rank` is a bound on the rows' rank, which only affects speed.
pub fn find_combination<F: Field>(
  width: Size,
  rows: [Vector<F>],
  max_rank: Size,
  target: Vector<F>,
) -> Vector<F>? {
  positions = candidates(width, rows, max_rank)
  count = positions.size

  // The factors are the unknowns here, and the target's own factor is -1.
  tails = eliminate_forward(count + 1, transpose(rows_at(rows, positions) + [target], width))
  if (tails.get(count) else no_such_position()) is not none { return none }

  var factors = List.filled(count, F.from_int(0))
  factors.push(F.from_int(-1))
  for pivot in reverse 0..count {
    tail = tails[pivot] else continue
    for entry in tail.entries {
      factors[pivot] =
        factors[pivot].sub(entry.value.mul(factors.get(entry.position()) else no_such_position()))
    }
  }

  Vector.sum(List.filled_by(count, at => Entry.for_row(positions[at], factors[at])))
}

// Returns the positions of the rows that are combinations of earlier ones. `max_rank` is a bound on
// their rank, which only affects speed.
pub fn find_dependent<F: Field>(width: Size, rows: [Vector<F>], max_rank: Size) -> List<Size> {
  positions = candidates(width, rows, max_rank)
  var independent = Set<Size>()
  for at, tail in eliminate_forward(positions.size, transpose(rows_at(rows, positions), width)) {
    if tail is not none { independent.add(positions.get(at) else no_such_position()) }
  }

  List.filled_by(rows.size, at => Size(at)).filter(at => not independent.has(at))
}

fn rows_at<F: Field>(rows: [Vector<F>], positions: [Size]) -> List<Vector<F>> {
  positions.map(at => rows.get(at) else no_such_position())
}
