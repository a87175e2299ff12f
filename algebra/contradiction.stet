// Evidence that some equations have no solution.
import ../fields/field { Field }
import ../fields/rational { Rational }
import ../fields/scalar { Scalar, one, total }
import ./expression { Equation, Expression, Valuation, as_factor }

// An equation, its position among those that were being solved, and what to multiply it by.
pub data Multiple<F: Field = Rational> { position: Size, factor: F, equation: Equation<F> }

spec fn Multiple.at(self, point: Valuation<F>) -> Scalar<F> {
  @factor.model().times(@equation.difference.at(point))
}

// Multiples of equations that add up to `0 = 1`. The sum is checked whenever one is made, by
// arithmetic that owes nothing to the elimination which found them.
pub type Contradiction<F: Field = Rational> { pub readonly multiples: List<Multiple<F>> }
  claim is_contradiction(@multiples)

// Returns none unless the multiples add up to `0 = 1`.
pub fn Contradiction.of(take multiples: List<Multiple<F>>) -> Contradiction<F>? {
  if is_contradiction(multiples) { Contradiction { multiples } } else { none }
}

fn is_contradiction<F: Field>(multiples: [Multiple<F>]) -> Bool {
  // At any point, the left sides add up to 1 less than the right sides.
  claim if result {
    every point: Valuation<F> {
      total(multiples.map(multiple => multiple.at(point))) == one<F>().negated()
    }
  }

  parts = multiples.map(multiple => multiple.equation.difference.scaled(multiple.factor))
  prove every point: Valuation<F> {
    parts.map(part => part.at(point)) == multiples.map(multiple => multiple.at(point))
  }

  Equation { difference: Expression.sum(parts) } == Equation.impossible()
}

// A contradiction prints as `-1 * (x = 1) + 1 * (x = 2) gives 0 = 1`.
Contradiction<F> is Shown {
  fn text(self) -> Text {
    parts = @multiples.map(multiple => {
      factor = as_factor("{multiple.factor}")
      "{factor} * ({multiple.equation})"
    })

    "{parts.join(" + ")} gives 0 = 1"
  }
}
