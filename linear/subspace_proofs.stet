// Shows that substituting a reduced row keeps the solutions.
part of subspace

spec fn agree_on_solutions<F: Field>(
  tails: [Vector<F>?],
  start: Int,
  a: [Entry<F>],
  b: [Entry<F>],
) -> Bool {
  every point: Point<F> {
    if vanish_from(tails, start, point) { dot_sum(a, point) == dot_sum(b, point) }
  }
}

proof fn substituting_a_tail<F: Field>(
  tails: [Vector<F>?],
  start: Int,
  before: [Entry<F>],
  after: [Entry<F>],
  entries: [Entry<F>],
  at: Int,
  factor: F,
) {
  require 0 <= at < entries.size, start <= entries[at].column < tails.size
  require agree_on_solutions(tails, start, before, entries[..at])
  require factor.model() == entries[at].value.model().negated()
  require tails[entries[at].column] is some(tail)
    and is_plus_multiple(after, before, factor, tail.entries)
  claim agree_on_solutions(tails, start, after, entries[..at + 1])

  pivot = entries[at].column
  prove every point: Point<F> {
    if vanish_from(tails, start, point) {
      dot_sum(after, point) == dot_sum(entries[..at + 1], point)
    }
  } by {
    if tails[pivot] is some(tail) {
      pivot_is_minus_tail(pivot, tail, entries[at].value.model(), point)
    }
  }
}

// A pivot in the last column has no tail, so it says that the last coordinate is 0.
pub proof fn Subspace.last_pivot_is_zero(self, point: Point<F>) {
  about @vanishes_at(point)
  claim if @vanishes_at(point) and @tails.last() is some(some(_)) {
    point.at(@tails.size - 1) == zero<F>()
  }
}
