// Finds a combination of a few rows among many, reading only the columns that it runs into.
//
// It starts with no factors, and keeps choosing a column in which their sum misses the target. That
// column is an equation for the factors, and is met by taking in the earliest row that can do it. A
// row that's taken in is independent of all earlier ones in the columns so far, and so in all of
// them. That makes the answer the same as `find_combination`'s.
import ../fields/field { Field }
import ./vector { Draft, Entry, Vector }

type Search<F: Field> {
  // The target minus the sum so far, by column.
  misses: Map<Size, F> = Map(),
  // The columns that may still be missed, each after the time when it's due to be read.
  due: Heap<(Int, Size)> = Heap(),
  // The equations so far, as a basis whose pivots are the positions of the rows that were taken in.
  tails: Map<Size, Vector<F>> = Map(),
  // For each position, the pivots whose tails have it, and their values there.
  users: Map<Size, List<Entry<F>>> = Map(),
  // How many more entries may be read.
  budget: Size,
}

// Returns the factors, or none if there aren't any, or it would have to read more entries than its
// budget. `length_of` gives the number of entries in a column.
pub fn search_combination<F: Field>(
  target: Vector<F>,
  budget: Size,
  row_at: fn(Size) -> Vector<F>,
  column_at: fn(Size) -> Vector<F>,
  length_of: fn(Size) -> Size,
) -> Vector<F>? {
  var search = Search<F> { budget }, factors = List<Entry<F>>()
  search.miss_by(F.from_int(1), target, length_of)
  for _ in 0..=budget {
    (_, column) = search.due.pop((a, b) => a < b) else return Vector.sum(factors)
    miss = search.misses.get(column) else continue
    if search.budget == 0 { break }

    first = try search.add_equation(column_at(column))
    value = miss.div(first.value) else panic("only 0 has no inverse")
    for change in search.changes(Entry { column: first.column, value }) {
      search.miss_by(change.value.neg(), row_at(change.column), length_of)
      factors.push(change)
    }
  }

  none
}

fn Search.spend(edit self, entries: Size) { @budget = max(@budget - entries, 0) }

fn Search.miss_by(edit self, factor: F, row: Vector<F>, length_of: fn(Size) -> Size) {
  @spend(row.entries.size)
  for entry in row.entries {
    var miss = factor.mul(entry.value)
    if @misses.swap_remove(entry.column) is some(earlier) {
      miss = miss.add(earlier)
    } else {
      // A long column waits for as long as it would take to read, and by then has often canceled.
      @due.push((length_of(entry.column) - @budget, entry.column), (a, b) => a < b)
    }

    if not miss.is_zero() { @misses[entry.column] = miss }
  }
}

// Adds a column's equation to the basis. Returns its pivot, and the value that it had there.
fn Search.add_equation(edit self, take equation: Vector<F>) -> Entry<F>? {
  var rest = Draft(equation)
  for _ in 0..=@tails.size {
    @spend(rest.entries().size)
    first = try rest.pop_first()
    if @tails.get(first.column) is some(tail) {
      rest.add_multiple(first.value.neg(), tail)
      continue
    }

    tail = rest.scaled(first.value.inverse() else panic("only 0 has no inverse"))
    for entry in tail.entries {
      @users.get_or_insert(entry.column, []).push(Entry { ..entry, column: first.column })
    }

    @tails[first.column] = tail
    return first
  }

  panic("an equation meets each pivot at most once")
}

// Returns a new factor, and the changes to earlier ones that keep their equations met.
fn Search.changes(edit self, take factor: Entry<F>) -> List<Entry<F>> {
  var changes = List<Entry<F>>(), totals = Map<Size, F>(), pending = Heap<Size>()
  pending.push(factor.column, (a, b) => a > b)
  totals[factor.column] = factor.value
  for _ in 0..@tails.size {
    column = pending.pop((a, b) => a > b) else break
    value = totals.swap_remove(column) else panic("each pending position has a total")
    if value.is_zero() { continue }

    if @users.get(column) is some(users) {
      for user in users {
        if not totals.has(user.column) { pending.push(user.column, (a, b) => a > b) }
        edit total = totals.get_or_insert(user.column, F.from_int(0))
        total = total.sub(user.value.mul(value))
      }

      @spend(users.size)
    }

    changes.push(Entry { column, value })
  }

  changes
}
