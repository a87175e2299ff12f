// A row that elimination is working through. A step that changes few of its entries takes little
// time, however long the row is.
part of vector

// Adding an entry in place takes a search, and may move the later ones, while merging copies each
// of the row's entries once. So a row is only edited in place if it's over this many times as long
// as what's added to it. The number only affects speed.
const in_place_ratio = 8

// The entries before `start` are used up. The others may include zeros.
pub type Draft<F: Field> { stored: List<Entry<F>>, start: Size } where start <= stored.size
  claim is_in_order(@stored)

pub fn Draft.new(take vector: Vector<F>) -> Draft<F> {
  claim identical(result.entries(), vector.entries)

  Draft { stored: vector.entries, start: 0 }
}

pub fn Draft.entries(self) -> [Entry<F>] { @stored[@start..] }

pub spec fn Draft.dot(self, point: Point<F>) -> Scalar<F> { dot_sum(@entries(), point) }

// Removes and returns the first entry that isn't 0, or returns none if they all are.
pub fn Draft.pop_first(edit self) -> Entry<F>? {
  spec before = (old self).entries()

  claim if result is some(first) {
    has_column(before, first.column) and every entry in @entries() {
      first.column < entry.column and has_column(before, entry.column)
    }
  }

  claim if before.first() is some(first) and not first.value.is_zero() {
    identical(result, some(first))
  }

  claim every point: Point<F> {
    dot_sum(before, point)
      == if result is some(first) { first.dot(point).plus(@dot(point)) } else { zero<F>() }
  }

  for at in @start..@stored.size {
    invariant identical(self, old self) and agree(@stored[at..], before)

    proof dropping_an_entry(@stored[at..], 0)
    if not @stored[at].value.is_zero() {
      @start = at + 1
      return @stored[at]
    }
  }

  none
}

// Adds `factor * other`.
pub fn Draft.add_multiple(edit self, factor: F, other: Vector<F>) {
  spec base = (old self).entries()

  claim is_made_of(@entries(), base, other.entries)
  claim is_plus_multiple(@entries(), base, factor, other.entries)

  if not @has_room_for(other) {
    self = Draft { stored: merge(@entries(), factor, other.entries), start: 0 }
    return
  }

  for done, entry in other.entries {
    // The row has had the entries so far added to it.
    invariant is_plus_multiple(@entries(), base, factor, other.entries[..done])

    value = factor.mul(entry.value)
    proof multiple_step(
      @stored[@start..],
      base,
      base.size,
      base.size,
      factor,
      other.entries,
      done,
      value,
    )
    _ = add_entry(edit @stored, @start, Entry { column: entry.column, value })
  }
}

// Says whether to add a vector in place. Merging is quicker for a short row, and frees what's used
// up. Only the last condition affects the answer: no entry may land among those that are used up.
fn Draft.has_room_for(self, other: Vector<F>) -> Bool {
  other.entries.size <= max_insertions
    and @entries().size > max(@start, in_place_ratio * other.entries.size)
    and (@start == 0 or other.entries.all(entry => @stored[@start - 1].column < entry.column))
}

pub fn Draft.scaled(self, factor: F) -> Vector<F> {
  claim every entry in result.entries { has_column(@entries(), entry.column) }
  claim every point: Point<F> { result.dot(point) == factor.model().times(@dot(point)) }

  Vector { entries: merge([], factor, @entries()) }
}
