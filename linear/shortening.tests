import ./dense { Dense, sparse }
import ./subspace { Subspace }

type Rows = List<Dense> where it.size <= 6

test "running totals become their differences" {
  totals = [sparse([1, 1, 1, 1]), sparse([2, 2, 0, 0]), sparse([1, 0, 0, 0]), sparse([1, 1, 1, 0])]
  expect shortened(totals)
    == [sparse([1, 0, 0, 0]), sparse([0, 2, 0, 0]), sparse([0, 0, 1, 0]), sparse([0, 0, 0, 1])]
}

test "vectors that all share a column become a chain" {
  star = [sparse([1, 1, 0, 0]), sparse([1, 0, 1, 0]), sparse([1, 0, 0, 1])]
  expect shortened(star) == [sparse([1, 1, 0, 0]), sparse([0, 2, 1, 0]), sparse([0, 0, 2, 1])]
}

test "shortened vectors have the same span, and are no longer" (rows: Rows) {
  vectors = rows.map(row => sparse(row))
  short = shortened(vectors)
  expect Subspace.spanned_by(4, short) == Subspace.spanned_by(4, vectors)
  for at, size in vectors.map(vector => vector.entries.size).sorted() {
    expect short[at].entries.size <= size
  }
}
