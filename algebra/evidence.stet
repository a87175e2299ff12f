// What a contradiction and a reason share: each is a sum of multiples of equations. The sum is
// checked whenever one is made, by arithmetic that owes nothing to the elimination which found it.
// So this file mustn't import anything from linear/.
import ../fields/field { Field }
import ../fields/scalar { Scalar, total }
import ./expression { Equation, Expression, Valuation, as_factor }

// An equation, and what to multiply it by.
internal trait Summand<F: Field> {
  multiplier(self) -> read F uses nothing
  quoted(self) -> read Equation<F> uses nothing

  // Returns what to print in the parentheses.
  quotation(self) -> Text uses nothing
}

// Returns the sum's left side minus its right, at a point.
internal spec fn total_at<F: Field, S: Summand<F>>(
  summands: [S],
  point: Valuation<F>,
) -> Scalar<F> {
  total(summands.map(each => value_at(each, point)))
}

spec fn value_at<F: Field, S: Summand<F>>(summand: S, point: Valuation<F>) -> Scalar<F> {
  summand.multiplier().model().times(summand.quoted().difference.at(point))
}

// Says whether the multiples add up to exactly the conclusion.
internal fn adds_up<F: Field, S: Summand<F>>(summands: [S], conclusion: Equation<F>) -> Bool {
  claim if result {
    every point: Valuation<F> { total_at(summands, point) == conclusion.difference.at(point) }
  }

  parts = summands.map(each => each.quoted().difference.scaled(each.multiplier()))
  prove every point: Valuation<F> {
    parts.map(part => part.at(point)) == summands.map(each => value_at(each, point))
  }

  Expression.sum(parts) == conclusion.difference
}

// A sum prints as `-1 * (x = 1) + 1 * (x = 2)`, or as `nothing` if it's empty.
internal fn sum_text<F: Field, S: Summand<F>>(summands: [S]) -> Text {
  if summands.is_empty() { return "nothing" }
  parts = summands.map(each => {
    factor = as_factor("{each.multiplier()}")
    "{factor} * ({each.quotation()})"
  })

  parts.join(" + ")
}
