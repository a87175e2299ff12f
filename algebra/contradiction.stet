// Evidence that some equations have no solution.
import ../fields/field { Field }
import ../fields/rational { Rational }
import ../fields/scalar { one }
import ./evidence { Summand, adds_up, sum_text, total_at }
import ./expression { Equation, Valuation }

// An equation, its position among those that were being solved, and what to multiply it by.
pub data Multiple<F: Field = Rational> { position: Size, factor: F, equation: Equation<F> }

Multiple<F> is Summand<F> {
  fn multiplier(self) -> read F { @factor }
  fn quoted(self) -> read Equation<F> { @equation }
  fn quotation(self) -> Text { "{@equation}" }
}

// Multiples of equations that add up to `0 = 1`.
pub type Contradiction<F: Field = Rational> { pub readonly multiples: List<Multiple<F>> }
  claim is_contradiction(@multiples)

// Returns none unless the multiples add up to `0 = 1`.
pub fn Contradiction.of(take multiples: List<Multiple<F>>) -> Contradiction<F>? {
  if is_contradiction(multiples) { Contradiction { multiples } } else { none }
}

fn is_contradiction<F: Field>(multiples: [Multiple<F>]) -> Bool {
  // At any point, the left sides add up to 1 less than the right sides.
  claim if result {
    every point: Valuation<F> { total_at(multiples, point) == one<F>().negated() }
  }

  adds_up(multiples, Equation<F>.impossible())
}

// A contradiction prints as `-1 * (x = 1) + 1 * (x = 2) gives 0 = 1`. It ends in those digits
// however its field prints 0 and 1.
Contradiction<F> is Shown {
  fn text(self) -> Text { "{sum_text<F, Multiple<F>>(@multiples)} gives 0 = 1" }
}
