// Shows that misses which pass the check in `part_missing_by` are the least.
part of flat

// Returns the sum of the wishes' squared misses at a point.
pub spec fn squared_misses(wishes: [Equation], point: Valuation<Rational>) -> Scalar<Rational> {
  claim is_scalar(result)

  last = wishes.last() else return zero<Rational>()
  miss = last.difference.at(point)
  squared_misses(wishes[..wishes.size - 1], point).plus(miss.times(miss))
}

// Says that `part` has the points of the set that miss by no more than any other, and only those.
pub spec fn is_nearest_part(part: Flat, set: Flat, wishes: [Equation]) -> Bool {
  every point: Valuation<Rational> {
    part.holds_at(point)
      == (set.holds_at(point) and every other: Valuation<Rational> {
        if set.holds_at(other) {
          is_at_most(squared_misses(wishes, point), squared_misses(wishes, other))
        }
      })
  }
}

// Says that each settled equation is its wish less its miss, and is weighted by that miss.
spec fn are_settled(
  wishes: [Equation],
  misses: [Rational],
  settled: [Equation],
  weighted: [Expression],
) -> Bool {
  misses.size == wishes.size
    and settled.size == wishes.size
    and weighted.size == wishes.size
    and every i in 0..wishes.size {
      every point: Valuation<Rational> {
        excess = settled[i].difference.at(point)
        excess == wishes[i].difference.at(point).plus(misses[i].model().negated())
          and weighted[i].at(point) == misses[i].model().times(excess)
      }
    }
}

spec fn sum_of_squares(numbers: [Rational]) -> Scalar<Rational> {
  claim is_scalar(result)

  last = numbers.last() else return zero<Rational>()
  sum_of_squares(numbers[..numbers.size - 1]).plus(last.model().times(last.model()))
}

// (a + b) + (c + d) is (a + c) + (b + d).
proof fn swap_middle<F: Field>(a: Scalar<F>, b: Scalar<F>, c: Scalar<F>, d: Scalar<F>) {
  claim a.plus(b).plus(c.plus(d)) == a.plus(c).plus(b.plus(d))

  regroup_sum(a.plus(b), c, d)
  regroup_sum(a, b, c)
  regroup_sum(a.plus(c), b, d)
}

// If e is m - r, then m² is r² + e² + 2re.
proof fn square_splits<F: Field>(m: Scalar<F>, r: Scalar<F>, e: Scalar<F>) {
  require is_scalar(m), e == m.plus(r.negated())
  claim m.times(m) == r.times(r).plus(e.times(e)).plus(r.times(e).plus(r.times(e)))

  regroup_sum(m, r.negated(), r)
  opposites(r, r)
  distribute(m, r, e)
  distribute(r, r, e)
  distribute(e, e, r)
  swap_middle(r.times(r), r.times(e), e.times(e), r.times(e))
}

proof fn squares_split(
  wishes: [Equation],
  misses: [Rational],
  settled: [Equation],
  weighted: [Expression],
  point: Valuation<Rational>,
) {
  spec balance = total(weighted.map(part => part.at(point)))

  require are_settled(wishes, misses, settled, weighted)

  claim squared_misses(wishes, point)
    == sum_of_squares(misses).plus(squared_misses(settled, point)).plus(balance.plus(balance))

  if wishes.size == 0 { return }
  last = wishes.size - 1
  squares_split(wishes[..last], misses[..last], settled[..last], weighted[..last], point)
  (miss, excess) = (misses[last].model(), settled[last].difference.at(point))
  square_splits(wishes[last].difference.at(point), miss, excess)

  least = sum_of_squares(misses[..last])
  extra = squared_misses(settled[..last], point)
  earlier = total(weighted[..last].map(part => part.at(point)))
  cross = miss.times(excess)
  prove balance == earlier.plus(cross)
  swap_middle(
    least.plus(extra),
    earlier.plus(earlier),
    miss.times(miss).plus(excess.times(excess)),
    cross.plus(cross),
  )
  swap_middle(least, extra, miss.times(miss), excess.times(excess))
  swap_middle(earlier, earlier, cross, cross)
}

// A sum of squares is never negative, and is 0 only if each of them is.
proof fn squares_are_not_negative(equations: [Equation], point: Valuation<Rational>) {
  spec sum = squared_misses(equations, point)

  claim sum.top >= 0 and (sum.top == 0) == all_hold(equations, point)

  if equations.last() is some(last) {
    rest = equations[..equations.size - 1]
    squares_are_not_negative(rest, point)
    adding_a_square(squared_misses(rest, point), last.difference.at(point))
  }
}

proof fn settled_part_is_nearest(
  part: Flat,
  set: Flat,
  wishes: [Equation],
  misses: [Rational],
  settled: [Equation],
  weighted: [Expression],
) {
  require are_settled(wishes, misses, settled, weighted)
  require any point: Valuation<Rational> { part.holds_at(point) }
  require every point: Valuation<Rational> {
    part.holds_at(point) == (set.holds_at(point) and all_hold(settled, point))
  }

  require every point: Valuation<Rational> {
    if set.holds_at(point) {
      total(weighted.map(each => each.at(point))) == zero<Rational>()
    }
  }

  claim is_nearest_part(part, set, wishes)

  least = sum_of_squares(misses)
  prove every point: Valuation<Rational> {
    if set.holds_at(point) {
      is_at_most(least, squared_misses(wishes, point))
        and is_at_most(squared_misses(wishes, point), least) == part.holds_at(point)
        and if part.holds_at(point) { squared_misses(wishes, point) == least }
    }
  } by {
    squares_split(wishes, misses, settled, weighted, point)
    squares_are_not_negative(settled, point)
    adding_no_negative(least, squared_misses(settled, point))
  }
}
