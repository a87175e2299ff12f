// Finds a combination of a few rows among many, reading only the columns that it runs into.
//
// It starts with no factors, and keeps choosing a column in which their sum misses the target. That
// column is an equation for the factors, and is met by taking in the earliest row that can do it. A
// row that's taken in is independent of all earlier ones in the columns so far, and so in all of
// them. That makes the answer the same as `find_combination`'s.
import ../fields/field { Field }
import ./vector { Draft, Entry, Vector }

type Search<F: Field> {
  // The target minus the sum so far, by column.
  misses: Map<Size, F> = Map(),
  // The columns that may still be missed, each after the time when it's due to be read.
  due: Heap<(Int, Size)> = Heap(),
  // The equations so far, as a triangular basis. Their unknowns are the rows' factors, so each
  // pivot is the position of a row that was taken in, and a tail has an entry for each later row.
  tails: Map<Size, Vector<F>> = Map(),
  // For each position, the tails that have it.
  users: Map<Size, List<User<F>>> = Map(),
  // How many more entries may be read.
  budget: Size,
}

// A tail's pivot, and that tail's value at some position.
type User<F: Field> { pivot: Size, value: F }

// How much to add to the factor of the row at this position.
type Change<F: Field> { position: Size, amount: F }

// Returns the factors, or none if there aren't any, or it would have to read more entries than its
// budget. `length_of` gives the number of entries in a column.
pub fn search_combination<F: Field>(
  target: Vector<F>,
  budget: Size,
  row_at: fn(Size) -> Vector<F>,
  column_at: fn(Size) -> Vector<F>,
  length_of: fn(Size) -> Size,
) -> Vector<F>? {
  var search = Search<F> { budget }, factors = List<Entry<F>>()
  search.miss_by(F.from_int(1), target, length_of)
  for _ in 0..=budget {
    (_, column) = search.due.pop((a, b) => a < b) else return Vector.sum(factors)
    miss = search.misses.get(column) else continue
    if search.budget == 0 { break }

    (position, coefficient) = try search.add_equation(column_at(column))
    amount = miss.div(coefficient) else panic("only 0 has no inverse")
    for change in search.changes(Change { position, amount }) {
      search.miss_by(change.amount.neg(), row_at(change.position), length_of)
      factors.push(Entry.for_row(change.position, change.amount))
    }
  }

  none
}

fn Search.spend(edit self, entries: Size) { @budget = max(@budget - entries, 0) }

fn Search.miss_by(edit self, factor: F, row: Vector<F>, length_of: fn(Size) -> Size) {
  @spend(row.entries.size)
  for entry in row.entries {
    var miss = factor.mul(entry.value)
    if @misses.swap_remove(entry.column) is some(earlier) {
      miss = miss.add(earlier)
    } else {
      // A long column waits for as long as it would take to read, and by then has often canceled.
      @due.push((length_of(entry.column) - @budget, entry.column), (a, b) => a < b)
    }

    if not miss.is_zero() { @misses[entry.column] = miss }
  }
}

// Adds a column's equation to the basis. Returns its pivot, and the coefficient that it had there.
// Unlike elimination.stet, which starts with all of its rows, this takes them one at a time.
fn Search.add_equation(edit self, take equation: Vector<F>) -> (Size, F)? {
  var rest = Draft(equation)
  for _ in 0..=@tails.size {
    @spend(rest.entries().size)
    first = try rest.pop_first()
    pivot = first.position()
    if @tails.get(pivot) is some(tail) {
      rest.add_multiple(first.value.neg(), tail)
      continue
    }

    tail = rest.scaled(first.value.inverse() else panic("only 0 has no inverse"))
    for entry in tail.entries {
      @users.get_or_insert(entry.position(), []).push(User { pivot, value: entry.value })
    }

    @tails[pivot] = tail
    return (pivot, first.value)
  }

  panic("an equation meets each pivot at most once")
}

// Returns this change, and the changes to earlier factors that keep their equations met.
fn Search.changes(edit self, take first: Change<F>) -> List<Change<F>> {
  var changes = List<Change<F>>(), totals = Map<Size, F>(), pending = Heap<Size>()
  pending.push(first.position, (a, b) => a > b)
  totals[first.position] = first.amount
  for _ in 0..@tails.size {
    position = pending.pop((a, b) => a > b) else break
    amount = totals.swap_remove(position) else panic("each pending position has a total")
    if amount.is_zero() { continue }

    if @users.get(position) is some(users) {
      for user in users {
        if not totals.has(user.pivot) { pending.push(user.pivot, (a, b) => a > b) }
        edit total = totals.get_or_insert(user.pivot, F.from_int(0))
        total = total.sub(user.value.mul(amount))
      }

      @spend(users.size)
    }

    changes.push(Change { position, amount })
  }

  changes
}
