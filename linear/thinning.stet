// Drops the rows that follow from earlier ones, where many rows share the same columns.
//
// Elimination takes such a row through every pivot, in ever longer fractions, only to find that
// it's 0. A reduced basis shows that far more cheaply.
part of subspace

// A row is *crowded* if each of its columns is in this many earlier rows of its batch. Sparse rows
// seldom are, so they stay in one batch, where elimination has its pick of them as pivots.
const crowd = 8

// Returns rows that have the same span, and aren't many more than it needs if that's quick to see.
fn without_surplus<F: Field>(width: Size, take rows: List<Vector<F>>) -> List<Vector<F>> {
  claim every point: Point<F> { all_vanish(result, point) == all_vanish(rows, point) }

  fresh = count_fresh(width, rows) else return rows

  // Short rows make the best pivots, so they mustn't wait for a later batch.
  sorted = rows.sorted_by(row => rough_length(row.entries.size))

  // Batches limit the choice of pivots, so they only get a trial unless the surplus is certain.
  trial = if is_surplus(rows.size, width, fresh) { rows.size } else { (3 * fresh + rows.size) / 4 }
  fewer = thinned(width, sorted, trial) else return rows
  fewer.rows
}

// Long rows of much the same length keep their order, since neighbors often cancel well.
fn rough_length(size: Size) -> (Int, Int) { (min(size, 16), -Int(u64(size).leading_zeros())) }

// Returns the positions of some rows, which include all that aren't combinations of earlier ones.
pub fn candidates<F: Field>(width: Size, rows: [Vector<F>], rank: Size) -> List<Size> {
  if count_fresh(width, rows) is some(fresh)
      and is_surplus(rows.size, rank, fresh)
      and thinned(width, copy rows, rows.size) is some(fewer) {
    return fewer.kept
  }

  List.filled_by(rows.size, at => at)
}

// Says that so many rows of this rank are worth thinning, leaving aside those that are fresh.
fn is_surplus(count: Size, rank: Size, fresh: Size) -> Bool { count - fresh > 2 * (rank - fresh) }

// A row is *fresh* if it has a column that no shorter one has, so the fresh rows are independent.
// Returns none if they have half of all the entries, which leaves little to thin.
fn count_fresh<F: Field>(width: Size, rows: [Vector<F>]) -> Size? {
  var order = List.filled_by(rows.size, at => at), is_seen = List.filled(width, false)
  order.sort_by_int(at => (rows.get(at) else no_such_position()).entries.size)

  var fresh: Size = 0, entries_left = count_entries(rows) / 2
  for at in order {
    row = rows.get(at) else no_such_position()
    var is_fresh = false
    for entry in row.entries {
      edit seen = is_seen.get(entry.column) else no_such_column()
      if not replace(edit seen, true) { is_fresh = true }
    }

    if not is_fresh { continue }
    if row.entries.size >= entries_left { return none }
    entries_left -= row.entries.size
    fresh += 1
  }

  fresh
}

type Thinned<F: Field> {
  // These have the same span as the rows that were given.
  rows: List<Vector<F>>,
  // Each given row is at one of these positions, or else is a combination of earlier ones.
  kept: List<Size>,
}

// Eliminates the rows in batches. Gives up if every batch is mostly independent until after the
// first `trial` rows.
fn thinned<F: Field>(width: Size, take rows: List<Vector<F>>, trial: Size) -> Thinned<F>? {
  claim if result is some(fewer) {
    every point: Point<F> { all_vanish(fewer.rows, point) == all_vanish(rows, point) }
  }

  var batch = List<Vector<F>>(), crowding = Crowding(width, 0), kept = List<Size>()
  var sieve: Subspace<F>? = none, has_stalled = false, start: Size = 0, rank: Size = 0
  for at, row in take rows {
    invariant every point: Point<F> {
      all_vanish(batch, point) == all_vanish((old rows)[..at], point)
    }

    invariant every point: Point<F> {
      if sieve is some(space) and all_vanish((old rows)[..at], point) { space.vanishes_at(point) }
    }

    if at > trial and not has_stalled { return none }
    rest = if sieve is some(space) { space.remainder(row) } else { take row }
    if rest.is_zero() { continue }
    kept.push(at)
    crowding.count(rest)
    batch.push(rest)
    if not crowding.is_full() { continue }

    // The next batch starts with this one's basis.
    tails = eliminate_forward(width, batch)
    batch = rows_of(tails)
    crowding = Crowding(width, count_entries(batch))
    sieve = none

    // A reduced basis only pays once most rows add nothing, and if it's no longer than this one.
    if batch.size - rank < (at - start) / 2 {
      has_stalled = true
      space = Subspace.reduced(tails)
      basis = space.basis()
      crowding = Crowding(width, count_entries(basis))
      if count_entries(basis) <= count_entries(batch) { (batch, sieve) = (basis, some(space)) }
    }

    (start, rank) = (at, batch.size)
  }

  Thinned { rows: batch, kept }
}

// How many of a batch's rows have each column, and how many more entries its crowded rows may have.
type Crowding { uses: List<Int>, allowance: Size }

// Ending a batch takes a pass over the basis, so a larger basis allows a larger batch.
fn Crowding.new(width: Size, basis_entries: Size) -> Crowding {
  Crowding { uses: List.filled(width, 0), allowance: max(width, basis_entries / 8) }
}

fn Crowding.count<F: Field>(edit self, row: Vector<F>) {
  var is_crowded = true
  for entry in row.entries {
    edit count = @uses.get(entry.column) else no_such_column()
    if count < crowd {
      count += 1
      is_crowded = false
    }
  }

  if is_crowded { @allowance = max(@allowance - row.entries.size, 0) }
}

fn Crowding.is_full(self) -> Bool { @allowance == 0 }
