// Drops the rows that follow from earlier ones, where many rows share the same columns.
//
// Elimination takes such a row through every pivot, in ever longer fractions, only to find that
// it's 0. A reduced basis shows that far more cheaply.
part of subspace

// Returns rows that have the same span, and aren't many more than it needs if that's quick to see.
fn without_surplus<F: Field>(width: Size, take rows: List<Vector<F>>) -> List<Vector<F>> {
  claim every point: Point<F> { all_vanish(result, point) == all_vanish(rows, point) }

  fresh = count_fresh(width, rows) else return rows

  // Short rows make the best pivots, so they mustn't wait for a later batch.
  sorted = rows.sorted_by(row => rough_length(row.entries.size))

  // Batches limit the choice of pivots, so they only get a trial unless the surplus is certain.
  trial = if is_surplus(rows.size, width, fresh) { rows.size } else { (3 * fresh + rows.size) / 4 }
  thinned(width, sorted, trial) else rows
}

// Returns rows that have the same span, or none if no batch stalls within the first `trial` rows.
fn thinned<F: Field>(width: Size, take rows: List<Vector<F>>, trial: Size) -> List<Vector<F>>? {
  claim if result is some(fewer) {
    every point: Point<F> { all_vanish(fewer, point) == all_vanish(rows, point) }
  }

  var thinner = Thinner<F>(width)
  for at, row in take rows {
    invariant every point: Point<F> {
      all_vanish(thinner.rows, point) == all_vanish((old rows)[..at], point)
    }

    if at > trial and not thinner.has_stalled { return none }
    _ = thinner.offer(at, row)
  }

  thinner.rows
}

// Long rows of much the same length keep their order, since neighbors often cancel well.
fn rough_length(size: Size) -> (Int, Int) { (min(size, 16), -Int(u64(size).leading_zeros())) }

// Returns the positions of some rows, which include all that aren't combinations of earlier ones.
pub fn candidates<F: Field>(width: Size, rows: [Vector<F>], rank: Size) -> List<Size> {
  if not (count_fresh(width, rows) is some(fresh) and is_surplus(rows.size, rank, fresh)) {
    return List.filled_by(rows.size, at => at)
  }

  var thinner = Thinner<F>(width), kept = List<Size>()
  for at, row in rows {
    if thinner.offer(at, row) { kept.push(at) }
  }

  kept
}

// Says that so many rows of this rank are worth thinning, leaving aside those that are fresh.
fn is_surplus(count: Size, rank: Size, fresh: Size) -> Bool { count - fresh > 2 * (rank - fresh) }

// A row is *fresh* if it has a column that no shorter one has, so the fresh rows are independent.
// Returns none if they have half of all the entries, which leaves little to thin.
fn count_fresh<F: Field>(width: Size, rows: [Vector<F>]) -> Size? {
  var order = List.filled_by(rows.size, at => at), is_seen = List.filled(width, false)
  order.sort_by_int(at => (rows.get(at) else no_such_position()).entries.size)

  var fresh: Size = 0, entries_left = count_entries(rows) / 2
  for at in order {
    row = rows.get(at) else no_such_position()
    var is_fresh = false
    for entry in row.entries {
      edit seen = is_seen.get(entry.column) else no_such_column()
      if not replace(edit seen, true) { is_fresh = true }
    }

    if not is_fresh { continue }
    if row.entries.size >= entries_left { return none }
    entries_left -= row.entries.size
    fresh += 1
  }

  fresh
}
