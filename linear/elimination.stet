// The forward half of Gaussian elimination, which turns rows into a triangular basis.
//
// A basis is a list of *tails*, with a place for each column. A tail stands for the row that has a
// 1 in that column, which is the row's *pivot*, and then the tail.
part elimination_proofs

import ../fields/field { Field }
import ../fields/scalar { Scalar, distribute, one, opposites, regroup_product, zero }
import ./indexes { no_such_column }
import ./vector { Draft, Entry, Point, Vector, all_fit, all_vanish, has_column, is_plus_multiple }

pub spec fn is_between<F: Field>(entries: [Entry<F>], after: Int, width: Int) -> Bool {
  every entry in entries { after < entry.column < width }
}

pub spec fn is_triangular<F: Field>(tails: [Vector<F>?]) -> Bool {
  every pivot in 0..tails.size {
    if tails[pivot] is some(tail) { is_between(tail.entries, pivot, tails.size) }
  }
}

pub spec fn row_vanishes<F: Field>(pivot: Int, tail: Vector<F>, point: Point<F>) -> Bool {
  point.at(pivot).plus(tail.dot(point)) == zero<F>()
}

pub spec fn vanish_from<F: Field>(tails: [Vector<F>?], start: Int, point: Point<F>) -> Bool {
  every pivot in 0..tails.size {
    if pivot >= start and tails[pivot] is some(tail) { row_vanishes(pivot, tail, point) }
  }
}

// A row that's waiting for elimination to reach its first column.
type Waiting<F: Field> { first: F, rest: Draft<F> }

spec fn is_filed<F: Field>(waiting: [List<Waiting<F>>]) -> Bool {
  every column in 0..waiting.size {
    every row in waiting[column] { is_between(row.rest.entries(), column, waiting.size) }
  }
}

spec fn Waiting.vanishes(self, column: Int, point: Point<F>) -> Bool {
  @first.model().times(point.at(column)).plus(@rest.dot(point)) == zero<F>()
}

spec fn group_vanishes<F: Field>(column: Int, group: [Waiting<F>], point: Point<F>) -> Bool {
  every row in group { row.vanishes(column, point) }
}

spec fn waiting_vanish<F: Field>(waiting: [List<Waiting<F>>], point: Point<F>) -> Bool {
  every column in 0..waiting.size { group_vanishes(column, waiting[column], point) }
}

spec fn tail_vanishes<F: Field>(pivot: Int, tail: Vector<F>?, point: Point<F>) -> Bool {
  if tail is some(vector) { row_vanishes(pivot, vector, point) }
}

// Returns the tails of a basis that has the same span. They may touch later pivots.
pub fn eliminate_forward<F: Field>(width: Size, take rows: List<Vector<F>>) -> List<Vector<F>?> {
  claim result.size == width and is_triangular(result)
  claim every point: Point<F> { vanish_from(result, 0, point) == all_vanish(rows, point) }

  var waiting = List.filled(width, List<Waiting<F>>()), tails = List<Vector<F>?>()
  for at, row in take rows {
    invariant waiting.size == width and is_filed(waiting)
    invariant every point: Point<F> {
      waiting_vanish(waiting, point) == all_vanish((old rows)[..at], point)
    }

    enqueue(edit waiting, Draft(row))
  }

  for column in 0..width {
    invariant waiting.size == width and is_filed(waiting) and tails.size == column
    invariant every pivot in 0..column {
      if tails[pivot] is some(tail) { is_between(tail.entries, pivot, width) }
    }

    invariant every earlier in 0..column { waiting[earlier].is_empty() }
    invariant every point: Point<F> {
      (vanish_from(tails, 0, point) and waiting_vanish(waiting, point))
        == all_vanish(old rows, point)
    }

    tail = clear_column(edit waiting, column)
    proof adding_a_tail(tails, tail)
    tails.push(tail)
  }

  tails
}

// Makes one of the rows that start in this column its pivot row, and subtracts that from the
// others. Returns its tail, or none if no row starts there.
fn clear_column<F: Field>(edit waiting: List<List<Waiting<F>>>, column: Size) -> Vector<F>? {
  require column < waiting.size
  proved require is_filed(waiting)
  claim waiting.size == old waiting.size and is_filed(waiting) and waiting[column].is_empty()
  claim every earlier in 0..column { identical(waiting[earlier], (old waiting)[earlier]) }
  claim if result is some(tail) { is_between(tail.entries, column, waiting.size) }
  claim every point: Point<F> {
    waiting_vanish(old waiting, point)
      == (waiting_vanish(waiting, point) and tail_vanishes(column, result, point))
  }

  best = try waiting[column].find_min_by(row => cost_as_pivot(row.rest))
  var group = replace(edit waiting[column], [])
  chosen = group.swap_remove(best)
  inverse = chosen.first.inverse() else panic("only 0 has no inverse")
  tail = chosen.rest.scaled(inverse)
  proof scaling_keeps_solutions(column, chosen.first, chosen.rest, inverse, tail)

  spec later = waiting
  spec others = group
  for at, row in take group {
    invariant every earlier in 0..=column { identical(waiting[earlier], later[earlier]) }
    invariant every point: Point<F> {
      if row_vanishes(column, tail, point) {
        waiting_vanish(waiting, point)
          == (waiting_vanish(later, point) and group_vanishes(column, others[..at], point))
      }
    }

    factor = row.first.neg()
    var reduced = take row.rest
    reduced.add_multiple(factor, tail)
    proof subtracting_keeps_solutions(column, others[at], factor, tail, reduced)
    enqueue(edit waiting, reduced)
  }

  tail
}

fn enqueue<F: Field>(edit waiting: List<List<Waiting<F>>>, take row: Draft<F>) {
  claim waiting.size == old waiting.size
  claim if is_filed(old waiting) { is_filed(waiting) }
  claim every column in 0..waiting.size {
    if not has_column(row.entries(), column) { identical(waiting[column], (old waiting)[column]) }
  }

  claim every point: Point<F> {
    waiting_vanish(waiting, point)
      == (waiting_vanish(old waiting, point) and row.dot(point) == zero<F>())
  }

  var rest = row
  first = rest.pop_first() else return
  last = rest.entries().last()?.column else first.column
  if max(first.column, last) >= waiting.size { no_such_column() }
  waiting[first.column].push(Waiting { first: first.value, rest })
}

// The choice of a pivot row only affects speed. A short one keeps the others sparse. One that goes
// on far to the right lets the others part ways, where x = a, x = b, x = c and so on would
// otherwise all meet again in each column.
fn cost_as_pivot<F: Field>(rest: Draft<F>) -> (Int, Int) {
  next = rest.entries().first() else return (0, 0)
  (rest.entries().size, -next.column)
}

// Returns the rows that the tails stand for, in order of their pivots.
pub fn rows_of<F: Field>(tails: [Vector<F>?]) -> List<Vector<F>> {
  claim if is_triangular(tails) { all_fit(result, tails.size) }
  claim every point: Point<F> { all_vanish(result, point) == vanish_from(tails, 0, point) }

  var rows = List<Vector<F>>()
  for pivot, each in tails {
    invariant every point: Point<F> {
      all_vanish(rows, point) == vanish_from(tails[..pivot], 0, point)
    }

    if each is some(tail) {
      rows.push(tail.plus_multiple(F.from_int(1), Vector.unit(pivot)))
    }
  }

  rows
}
