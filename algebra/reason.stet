// Evidence that an equation follows from some labeled ones.
import ../fields/field { Field }
import ../fields/rational { Rational }
import ../fields/scalar { Scalar, total }
import ./expression { Equation, Expression, Valuation, as_factor }
import ./names { name_text }

// An equation under a label, which is any text.
pub data Constraint<F: Field = Rational> { label: Text, equation: Equation<F> }

// A constraint prints as `gap: x - y = 1`. Its label is quoted as a name would be.
Constraint<F> is Shown {
  fn text(self) -> Text { "{name_text(@label)}: {@equation}" }
}

// A constraint's label and equation, and what to multiply that by.
pub data LabeledMultiple<F: Field = Rational> { label: Text, factor: F, equation: Equation<F> }

spec fn LabeledMultiple.at(self, point: Valuation<F>) -> Scalar<F> {
  @factor.model().times(@equation.difference.at(point))
}

fn LabeledMultiple.constraint(self) -> Constraint<F> {
  Constraint { label: @label, equation: @equation }
}

// Multiples of constraints that add up to exactly the conclusion. The sum is checked whenever one
// is made, by arithmetic that owes nothing to the elimination which found them.
pub type Reason<F: Field = Rational> {
  pub readonly multiples: List<LabeledMultiple<F>>,
  pub readonly conclusion: Equation<F>,
}
  claim adds_up(@multiples, @conclusion)

Reason is Equal

// Returns none unless the multiples add up to the conclusion.
pub fn Reason.of(
  take multiples: List<LabeledMultiple<F>>,
  take conclusion: Equation<F>,
) -> Reason<F>? {
  if adds_up(multiples, conclusion) { Reason { multiples, conclusion } } else { none }
}

fn adds_up<F: Field>(multiples: [LabeledMultiple<F>], conclusion: Equation<F>) -> Bool {
  claim if result {
    every point: Valuation<F> {
      total(multiples.map(multiple => multiple.at(point))) == conclusion.difference.at(point)
    }
  }

  parts = multiples.map(multiple => multiple.equation.difference.scaled(multiple.factor))
  prove every point: Valuation<F> {
    parts.map(part => part.at(point)) == multiples.map(multiple => multiple.at(point))
  }

  Expression.sum(parts) == conclusion.difference
}

// A reason prints as `1 * (p: x - y = 1) + 1 * (q: y = 0) gives x = 1`.
Reason<F> is Shown {
  fn text(self) -> Text {
    parts = @multiples.map(multiple => {
      factor = as_factor("{multiple.factor}")
      "{factor} * ({multiple.constraint()})"
    })

    sum = if parts.is_empty() { "nothing" } else { parts.join(" + ") }
    "{sum} gives {@conclusion}"
  }
}
