// Facts about dot products.
part of vector

proof fn dot_is_a_total<F: Field>(entries: [Entry<F>], point: Point<F>) {
  claim dot_sum(entries, point) == total(entries.map(entry => entry.dot(point)))

  if entries.size > 0 { dot_is_a_total(entries[..entries.size - 1], point) }
}

proof fn dot_ignores_order<F: Field>(a: [Entry<F>], b: [Entry<F>], point: Point<F>) {
  require is_permutation(a, b)
  claim dot_sum(a, point) == dot_sum(b, point)

  dot_is_a_total(a, point)
  total_ignores_order(a.map(entry => entry.dot(point)), b.map(entry => entry.dot(point)))
}

pub proof fn dot_of_both<F: Field>(a: [Entry<F>], b: [Entry<F>], point: Point<F>) {
  claim dot_sum(a + b, point) == dot_sum(a, point).plus(dot_sum(b, point))

  if b.last() is some(last) {
    dot_of_both(a, b[..b.size - 1], point)
    regroup_sum(dot_sum(a, point), dot_sum(b[..b.size - 1], point), last.dot(point))
  }
}

proof fn reordered_entries_agree<F: Field>(a: [Entry<F>], b: [Entry<F>]) {
  require is_permutation(a, b)
  claim agree(a, b)

  prove every point: Point<F> { dot_sum(a, point) == dot_sum(b, point) } by {
    dot_ignores_order(a, b, point)
  }
}

// The last total takes in an entry of the same column.
proof fn merging_step<F: Field>(
  totals: [Entry<F>],
  entries: [Entry<F>],
  at: Int,
  merged: Entry<F>,
) {
  spec rest = totals[..totals.size - 1]
  spec last = totals[totals.size - 1]

  require totals.size > 0, 0 <= at < entries.size, agree(totals, entries[..at])
  require merged.column == last.column, merged.column == entries[at].column
  require merged.value.model() == last.value.model().plus(entries[at].value.model())

  claim agree(rest + [merged], entries[..at + 1])
  claim if merged.value.model() == zero<F>() { agree(rest, entries[..at + 1]) }

  prove every point: Point<F> {
    dot_sum(rest, point).plus(merged.dot(point)) == dot_sum(entries[..at + 1], point)
  } by {
    distribute(point.at(merged.column), last.value.model(), entries[at].value.model())
    regroup_sum(dot_sum(rest, point), last.dot(point), entries[at].dot(point))
  }
}

// Entries of `base` are copied to the sum.
proof fn copying_step<F: Field>(
  sum: [Entry<F>],
  base: [Entry<F>],
  start: Int,
  end: Int,
  factor: F,
  other: [Entry<F>],
) {
  require 0 <= start <= end <= base.size, is_plus_multiple(sum, base[..start], factor, other)
  claim is_plus_multiple(sum + base[start..end], base[..end], factor, other)

  prove every point: Point<F> {
    dot_sum(sum + base[start..end], point)
      == dot_sum(base[..end], point).plus(factor.model().times(dot_sum(other, point)))
  } by {
    dot_of_both(sum, base[start..end], point)
    dot_of_both(base[..start], base[start..end], point)
    regroup_sum(
      dot_sum(base[..start], point),
      dot_sum(base[start..end], point),
      factor.model().times(dot_sum(other, point)),
    )
  }
}

// A multiple of one entry of `other` joins the sum, with the entry of `base` in that column if
// there is one.
proof fn multiple_step<F: Field>(
  sum: [Entry<F>],
  base: [Entry<F>],
  start: Int,
  end: Int,
  factor: F,
  other: [Entry<F>],
  at: Int,
  value: F,
) {
  spec multiple = factor.model().times(other[at].value.model())
  spec entry = Entry { column: other[at].column, value }

  require 0 <= start <= end <= base.size, 0 <= at < other.size
  require is_plus_multiple(sum, base[..start], factor, other[..at])
  require if end == start {
    value.model() == multiple
  } else {
    end == start + 1
      and base[start].column == entry.column
      and value.model() == multiple.plus(base[start].value.model())
  }

  claim is_plus_multiple(sum + [entry], base[..end], factor, other[..at + 1])
  claim if value.model() == zero<F>() {
    is_plus_multiple(sum, base[..end], factor, other[..at + 1])
  }

  prove every point: Point<F> {
    dot_sum(sum, point).plus(entry.dot(point))
      == dot_sum(base[..end], point).plus(factor.model().times(dot_sum(other[..at + 1], point)))
  } by {
    own = dot_sum(base[..start], point)
    earlier = factor.model().times(dot_sum(other[..at], point))
    added = factor.model().times(other[at].dot(point))
    regroup_product(factor.model(), other[at].value.model(), point.at(entry.column))
    distribute(factor.model(), dot_sum(other[..at], point), other[at].dot(point))
    regroup_sum(own, earlier, added)
    if end > start {
      distribute(point.at(entry.column), multiple, base[start].value.model())
      regroup_sum(own.plus(earlier), added, base[start].dot(point))
      regroup_sum(own, earlier.plus(added), base[start].dot(point))
    }
  }
}

// Says that `columns` has the rows before `at`, and the first `done` entries of that one.
spec fn is_transposed<F: Field>(
  columns: [List<Entry<F>>],
  rows: [Vector<F>],
  at: Int,
  done: Int,
) -> Bool {
  every column in 0..columns.size {
    (every entry in columns[column] { entry.column < rows.size }) and every row in 0..rows.size {
      entries = rows[row].entries
      count = if row < at {
        entries.size
      } else if row == at {
        done.clamp(0, entries.size)
      } else {
        0
      }

      dot_sum(columns[column], unit_point<F>(row))
        == dot_sum(entries[..count], unit_point<F>(column))
    }
  }
}

proof fn dropping_an_entry<F: Field>(entries: [Entry<F>], at: Int) {
  require 0 <= at < entries.size
  claim every point: Point<F> {
    dot_sum(entries, point) == dot_sum(entries.without(at), point).plus(entries[at].dot(point))
  } by {
    dot_of_both(entries[..=at], entries[at + 1..], point)
    regroup_sum(
      dot_sum(entries[..at], point),
      entries[at].dot(point),
      dot_sum(entries[at + 1..], point),
    )
  }
}

proof fn adding_to_an_entry<F: Field>(
  entries: [Entry<F>],
  at: Int,
  added: Entry<F>,
  sum: Entry<F>,
) {
  require 0 <= at < entries.size, sum.column == entries[at].column, sum.column == added.column
  require sum.value.model() == entries[at].value.model().plus(added.value.model())
  claim agree(entries.with_item_at(at, sum), entries + [added])

  dropping_an_entry(entries, at)
  dropping_an_entry(entries.with_item_at(at, sum), at)
  prove every point: Point<F> {
    dot_sum(entries.with_item_at(at, sum), point) == dot_sum(entries, point).plus(added.dot(point))
  } by {
    distribute(point.at(sum.column), entries[at].value.model(), added.value.model())
    regroup_sum(dot_sum(entries.without(at), point), entries[at].dot(point), added.dot(point))
  }
}

// Where a row vanishes, its pivot can be replaced by minus its tail.
proof fn clearing_step<F: Field>(
  after: [Entry<F>],
  before: [Entry<F>],
  at: Int,
  factor: F,
  tail: [Entry<F>],
) {
  require 0 <= at < before.size, factor.model() == before[at].value.model().negated()
  require is_plus_multiple(after, before.without(at), factor, tail)
  claim every point: Point<F> {
    if point.at(before[at].column).plus(dot_sum(tail, point)) == zero<F>() {
      dot_sum(after, point) == dot_sum(before, point)
    }
  } by {
    dropping_an_entry(before, at)
    opposites(dot_sum(tail, point), point.at(before[at].column))
    regroup_product(before[at].value.model(), F.model_of_int(-1), dot_sum(tail, point))
  }
}

pub proof fn widening_keeps_dots<F: Field>(
  after: [Entry<F>],
  before: [Entry<F>],
  columns: [Size],
  source: Point<F>,
  target: Point<F>,
) {
  require is_widened(after, before, columns, before.size)
  require every column in 0..columns.size { source.at(column) == target.at(columns[column]) }
  claim dot_sum(after, target) == dot_sum(before, source)

  if before.size > 0 {
    widening_keeps_dots(after[..after.size - 1], before[..before.size - 1], columns, source, target)
  }
}
