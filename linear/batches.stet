// Eliminates rows in batches as they're offered, for thinning.stet.
//
// Rows gather in a batch until enough of them are crowded, and then elimination replaces all of the
// rows so far by a basis. If most of the batch added nothing to that, the batch has *stalled*. The
// basis is then reduced, and sifts the next batch's rows as they come.
//
// Where a batch ends and whether it has stalled only affect speed, so these three constants do too.
part of subspace

// A row is *crowded* if each of its columns is in this many earlier rows of its batch. Sparse rows
// seldom are, so they stay in one batch, where elimination has its pick of them as pivots.
const crowd = 8

// Ending a batch takes a pass over the basis, so a larger basis calls for a larger batch. A batch
// may have one entry in crowded rows for this many entries of the basis.
const basis_entries_per_crowded = 8

// Reducing a basis only pays once most rows add nothing. A batch has stalled if it raised the rank
// by less than one for this many rows.
const rows_per_new_pivot = 2

type Thinner<F: Field> {
  width: Size,
  // A basis of the earlier batches, and then this batch's rows.
  rows: List<Vector<F>> = [],
  // That basis as a subspace, if it has been reduced.
  sieve: Subspace<F>? = none,
  batch: Batch,
  has_stalled: Bool = false,
}
  // The sieve only drops what follows from the rows that are kept.
  claim every point: Point<F> {
    if @sieve is some(space) and all_vanish(@rows, point) { space.vanishes_at(point) }
  }

fn Thinner.new(width: Size) -> Thinner<F> {
  Thinner { width, batch: Batch(width, start: 0, rank: 0, basis_entries: 0) }
}

// Takes in the row at this position. Returns false only if it's a combination of earlier ones.
fn Thinner.offer(edit self, position: Size, take row: Vector<F>) -> Bool {
  claim every point: Point<F> {
    all_vanish(@rows, point) == (all_vanish(old @rows, point) and row.dot(point) == zero<F>())
  }

  rest = if @sieve is some(space) { space.remainder(row) } else { take row }
  if rest.is_zero() { return false }
  @batch.count(rest)
  @rows.push(rest)
  if @batch.is_full() { @end_batch(position) }
  true
}

// Replaces the rows by a basis, and starts the next batch.
fn Thinner.end_batch(edit self, position: Size) {
  claim every point: Point<F> { all_vanish(@rows, point) == all_vanish(old @rows, point) }

  tails = eliminate_forward(@width, replace(edit @rows, []))
  (@rows, @sieve) = (rows_of(tails), none)
  var basis_entries = count_entries(@rows)
  if @batch.is_stalled(position, @rows.size) {
    @has_stalled = true
    space = Subspace.reduced(tails)
    reduced = space.basis()
    basis_entries = count_entries(reduced)

    // Reducing can lengthen the rows, and then sifting by them would cost more than it saves.
    if basis_entries <= count_entries(@rows) { (@rows, @sieve) = (reduced, some(space)) }
  }

  @batch = Batch(@width, start: position, rank: @rows.size, basis_entries: basis_entries)
}

type Batch {
  // The position and the rank at which the last batch ended.
  start: Size,
  rank: Size,
  // How many of this batch's rows have each column, up to `crowd`.
  uses: List<Int>,
  // How many more entries its crowded rows may have.
  allowance: Size,
}

fn Batch.new(width: Size, start: Size, rank: Size, basis_entries: Size) -> Batch {
  // Ending a batch also takes a pass over the columns, however small the basis is.
  allowance = max(width, basis_entries / basis_entries_per_crowded)
  Batch { start, rank, uses: List.filled(width, 0), allowance }
}

fn Batch.count<F: Field>(edit self, row: Vector<F>) {
  var is_crowded = true
  for entry in row.entries {
    edit count = @uses.get(entry.column) else no_such_column()
    if count < crowd {
      count += 1
      is_crowded = false
    }
  }

  if is_crowded { @allowance = max(@allowance - row.entries.size, 0) }
}

fn Batch.is_full(self) -> Bool { @allowance == 0 }

fn Batch.is_stalled(self, end: Size, new_rank: Size) -> Bool {
  new_rank - @rank < (end - @start) / rows_per_new_pivot
}
