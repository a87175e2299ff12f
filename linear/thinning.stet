// Drops the rows that follow from earlier ones, where many rows share the same columns.
//
// Elimination takes such a row through every pivot, in ever longer fractions, only to find that
// it's 0. A reduced basis shows that far more cheaply. `judge_surplus` says whether that's worth
// trying, and a `Thinner`, from batches.stet, does it.
//
// The rows have the same span whether they're thinned or not, so every number here only affects
// speed. test/many_rows.stet times rows that need thinning, and test/large_systems.stet and
// test/small_conflicts.stet time rows that it mustn't slow down.
part of subspace

// Rows that aren't fresh are sure to be worth thinning if they outnumber the rank that they could
// add by more than this many times. Most of them then add nothing, which is when a batch stalls.
const surplus_ratio = 2

// A trial is wasted work if it fails, so it gets just one in this many of the rows that aren't
// fresh.
const rows_per_trial_row = 4

// Rows that are shorter than this are sorted by their exact length.
const long_row = 16

// Returns rows that have the same span, and aren't many more than it needs if that's quick to see.
fn without_surplus<F: Field>(width: Size, take rows: List<Vector<F>>) -> List<Vector<F>> {
  claim every point: Point<F> { all_vanish(result, point) == all_vanish(rows, point) }

  // Batches limit the choice of pivots, so they only get a trial unless the surplus is certain.
  trial = match judge_surplus(width, rows, max_rank: width) {
    :slight => return rows
    :possible(count) => count
    :certain => rows.size
  }

  // Short rows make the best pivots, so they mustn't wait for a later batch.
  thinned(width, rows.sorted_by(row => rough_length(row.entries.size)), trial) else rows
}

// Returns rows that have the same span, or none if no batch stalls within the first `trial` rows.
fn thinned<F: Field>(width: Size, take rows: List<Vector<F>>, trial: Int) -> List<Vector<F>>? {
  claim if result is some(fewer) {
    every point: Point<F> { all_vanish(fewer, point) == all_vanish(rows, point) }
  }

  var thinner = Thinner<F>(width)
  for at, row in take rows {
    // The thinner's rows have the same solutions as those that it has been offered.
    invariant every point: Point<F> {
      all_vanish(thinner.rows, point) == all_vanish((old rows)[..at], point)
    }

    if at > trial and not thinner.has_stalled { return none }
    _ = thinner.offer(at, row)
  }

  thinner.rows
}

// Long rows keep their order if their lengths have as many binary digits, since neighbors often
// cancel well.
fn rough_length(size: Size) -> (Int, Int) { (min(size, long_row), -Int(u64(size).leading_zeros())) }

// Returns the positions of some rows, which include all that aren't combinations of earlier ones.
pub fn candidates<F: Field>(width: Size, rows: [Vector<F>], max_rank: Size) -> List<Size> {
  if judge_surplus(width, rows, max_rank) is not :certain {
    return List.filled_by(rows.size, at => at)
  }

  var thinner = Thinner<F>(width), kept = List<Size>()
  for at, row in rows {
    if thinner.offer(at, row) { kept.push(at) }
  }

  kept
}

// How much thinning could drop. A possible surplus holds the number of rows to try it on.
type Surplus = slight | possible(Int) | certain

fn judge_surplus<F: Field>(width: Size, rows: [Vector<F>], max_rank: Size) -> Surplus {
  // Fresh rows have to stay, so if they have half of the entries, there's little to save.
  half = Size(max(count_entries(rows) / 2, 1))
  fresh = count_fresh(width, rows, max_entries: half)
  if fresh.entries >= half { return :slight }

  others = rows.size - fresh.rows
  if others > surplus_ratio * (max_rank - fresh.rows) { return :certain }

  // A fresh row always adds to the rank, so a trial is longer by one for each of them.
  :possible(fresh.rows + others / rows_per_trial_row)
}

type Tally { rows: Size = 0, entries: Int = 0 }

// A row is *fresh* if it has a column that no shorter one has, so the fresh rows are independent.
// Counts them and their entries, and stops early once it has counted `max_entries`.
fn count_fresh<F: Field>(width: Size, rows: [Vector<F>], max_entries: Size) -> Tally {
  var order = List.filled_by(rows.size, at => at), is_seen = List.filled(width, false)
  order.sort_by_int(at => (rows.get(at) else no_such_position()).entries.size)

  var fresh = Tally {}
  for at in order {
    if fresh.entries >= max_entries { break }
    row = rows.get(at) else no_such_position()
    if mark_columns(edit is_seen, row) {
      fresh = Tally { rows: fresh.rows + 1, entries: fresh.entries + row.entries.size }
    }
  }

  fresh
}

// Marks the row's columns as seen, and returns true if any of them wasn't yet.
fn mark_columns<F: Field>(edit is_seen: List<Bool>, row: Vector<F>) -> Bool {
  var has_new_column = false
  for entry in row.entries {
    edit seen = is_seen.get(entry.column) else no_such_column()
    if not replace(edit seen, true) { has_new_column = true }
  }

  has_new_column
}
