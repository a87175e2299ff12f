// Edits a vector where it is, so that a small change to a long one doesn't build it again.
part of vector

// Each insertion moves the later entries, so for more than this many it's cheaper to merge.
const max_insertions = 8

// Subtracts the multiple of a row that clears its pivot. The row is a 1 there, and then the tail.
pub fn Vector.clear(edit self, pivot: Size, tail: Vector<F>) {
  proved require every entry in tail.entries { pivot < entry.column }
  claim every entry in @entries {
    has_column(old @entries, entry.column) and entry.column != pivot
      or has_column(tail.entries, entry.column)
  }

  claim every point: Point<F> {
    if point.at(pivot).plus(tail.dot(point)) == zero<F>() { @dot(point) == (old self).dot(point) }
  }

  at = place_of(@entries, pivot)
  if at == @entries.size or @entries[at].column != pivot { return }
  factor = @entries[at].value.neg()
  @replace_entry(at, factor, tail)
  proof clearing_step(@entries, old @entries, at, factor, tail.entries)
}

// Drops an entry, and adds a multiple of a vector that starts after it.
fn Vector.replace_entry(edit self, at: Size, factor: F, other: Vector<F>) {
  require at < @entries.size
  proved require every entry in other.entries { @entries[at].column < entry.column }
  spec base = (old @entries).without(at)
  claim is_made_of(@entries, base, other.entries)
  claim is_plus_multiple(@entries, base, factor, other.entries)

  if other.entries.size > max_insertions {
    @entries.remove(at)
    self = @plus_multiple(factor, other)
    return
  }

  // If the first new entry can have the old one's place, the later ones needn't move.
  if other.entries.first() is some(first)
      and @entries.get(at + 1) is some(next)
      and first.column < next.column {
    @entries[at] = Entry { column: first.column, value: F.from_int(0) }
    proof dropping_an_entry(@entries, at)
  } else {
    @entries.remove(at)
  }

  for done, entry in other.entries {
    invariant is_in_order(@entries) and is_made_of(@entries, base, other.entries)

    // The only 0 is one that holds a place for the first entry.
    invariant every each in @entries {
      not each.value.is_zero() or (done == 0 and other.entries.first()?.column == each.column)
    }

    spec before = @entries
    value = factor.mul(entry.value)
    proof multiple_step(before, base, base.size, base.size, factor, other.entries, done, value)
    place = add_entry(edit @entries, 0, Entry { column: entry.column, value })
    proof dropping_an_entry(@entries, place)
    if @entries[place].value.is_zero() { @entries.remove(place) }
  }
}

// Adds to one column, and returns where its entry is. That's kept even if it comes to 0. The
// entries before `start` have to be in earlier columns.
fn add_entry<F: Field>(edit entries: List<Entry<F>>, start: Size, take added: Entry<F>) -> Size {
  require start <= entries.size
  proved require is_in_order(entries) and (start == 0 or entries[start - 1].column < added.column)
  claim is_in_order(entries)
  claim start <= result < entries.size
  claim entries[result].column == added.column
  claim identical(entries[..start], (old entries)[..start])
  claim every at in start..entries.size {
    at == result or any each in (old entries)[start..] { identical(each, entries[at]) }
  }

  claim agree(entries[start..], (old entries)[start..] + [added])

  at = start + place_of(entries[start..], added.column)
  if at < entries.size and entries[at].column == added.column {
    entries[at].value = entries[at].value.add(added.value)
    proof adding_to_an_entry((old entries)[start..], at - start, added, entries[at])
  } else {
    entries.insert(at, added)
    proof dropping_an_entry(entries[start..], at - start)
  }

  at
}

// Returns where a column's entry is, or would go.
fn place_of<F: Field>(entries: [Entry<F>], column: Size) -> Size {
  proved require is_in_order(entries)
  claim result <= entries.size
  claim every at in 0..entries.size { (at < result) == (entries[at].column < column) }

  // Most of a search is waiting for memory. Where names run in order, the place is near an end.
  if entries.is_empty() or entries[0].column >= column { return 0 }
  near_end = max(entries.size - 3, 0)
  start = if entries[near_end].column < column { near_end } else { 0 }
  start + entries[start..].partition_point(entry => entry.column < column)
}

// Moves each column to the one that's listed for it, which keeps them in order.
pub fn Vector.widen(edit self, columns: [Size]) {
  proved require is_rising(columns)
  claim is_widened(@entries, old @entries, columns, @entries.size)

  for edit entry in @entries {
    entry.column = columns.get(entry.column) else no_such_column()
  }
}

// Says that the first `count` entries have moved to their new columns, and nothing else has
// changed.
pub spec fn is_widened<F: Field>(
  after: [Entry<F>],
  before: [Entry<F>],
  columns: [Size],
  count: Int,
) -> Bool {
  after.size == before.size and every at in 0..before.size {
    identical(after[at].value, before[at].value)
      and if at < count {
        before[at].column < columns.size and after[at].column == columns[before[at].column]
      } else {
        after[at].column == before[at].column
      }
  }
}
