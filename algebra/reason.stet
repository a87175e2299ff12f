// Evidence that an equation follows from some labeled ones.
import ../fields/field { Field }
import ../fields/rational { Rational }
import ./evidence { Summand, adds_up, sum_text }
import ./expression { Equation }
import ./names { name_text }

// An equation under a label, which is any text.
pub data Constraint<F: Field = Rational> { label: Text, equation: Equation<F> }

// A constraint prints as `gap: x - y = 1`. Its label is quoted as a name would be.
Constraint<F> is Shown {
  fn text(self) -> Text { "{name_text(@label)}: {@equation}" }
}

// A constraint's label and equation, and what to multiply that by.
pub data LabeledMultiple<F: Field = Rational> { label: Text, factor: F, equation: Equation<F> }

LabeledMultiple<F> is Summand<F> {
  fn multiplier(self) -> read F { @factor }
  fn quoted(self) -> read Equation<F> { @equation }
  fn quotation(self) -> Text { "{Constraint { label: @label, equation: @equation }}" }
}

// Multiples of constraints that add up to exactly the conclusion.
pub type Reason<F: Field = Rational> {
  pub readonly multiples: List<LabeledMultiple<F>>,
  pub readonly conclusion: Equation<F>,
}
  claim adds_up(@multiples, @conclusion)

Reason is Equal

// Returns none unless the multiples add up to the conclusion.
pub fn Reason.of(
  take multiples: List<LabeledMultiple<F>>,
  take conclusion: Equation<F>,
) -> Reason<F>? {
  if adds_up(multiples, conclusion) { Reason { multiples, conclusion } } else { none }
}

// A reason prints as `1 * (p: x - y = 1) + 1 * (q: y = 0) gives x = 1`.
Reason<F> is Shown {
  fn text(self) -> Text {
    "{sum_text<F, LabeledMultiple<F>>(@multiples)} gives {@conclusion}"
  }
}
