// Linear expressions and equations over named variables.
part parsing, expression_proofs

import scan { ParseError, Scanner }
import ../fields/field { Field }
import ../fields/rational { Rational }
import ../fields/scalar {
  Scalar, difference_is_zero, distribute, is_scalar, regroup_product, regroup_sum, total,
  total_ignores_order, total_of_both, zero,
}
import ./names { name_text, read_name, starts_name }

pub data Term<F: Field = Rational> { coefficient: F, variable: Text }

// A sum of terms and a constant, such as `2*x - y + 1`. The terms are in order of their variables,
// with one for each and none that's 0.
pub type Expression<F: Field = Rational> {
  pub readonly terms: List<Term<F>>,
  pub readonly constant: F,
}

Expression is Equal

// A number for every name, which is 0 for those that aren't listed. The claims use these as the
// points of a set.
pub spec data Valuation<F: Field> { names: List<Text>, values: List<Scalar<F>> }

pub spec fn Valuation.of(self, name: Text) -> Scalar<F> {
  opaque

  claim is_scalar(result)

  at = @names.find(name) else return zero<F>()
  if at < @values.size and is_scalar(@values[at]) { @values[at] } else { zero<F>() }
}

pub spec fn Valuation.with_value(self, name: Text, value: Scalar<F>) -> Valuation<F> {
  opaque

  require is_scalar(value)
  claim every each: Text {
    result.of(each) == if each == name { value } else { @of(each) }
  }

  Valuation { names: [name] + @names, values: [value] + @values }
}

pub spec fn Term.at(self, point: Valuation<F>) -> Scalar<F> {
  @coefficient.model().times(point.of(@variable))
}

pub spec fn sum_at<F: Field>(terms: [Term<F>], point: Valuation<F>) -> Scalar<F> {
  claim is_scalar(result)

  last = terms.last() else return zero<F>()
  sum_at(terms[..terms.size - 1], point).plus(last.at(point))
}

pub spec fn Expression.at(self, point: Valuation<F>) -> Scalar<F> {
  sum_at(@terms, point).plus(@constant.model())
}

// Returns the sum of the terms and the constant. Terms may share a variable.
pub fn Expression.new(terms: [Term<F>], take constant: F) -> Expression<F> {
  claim every term in result.terms {
    any given in terms { given.variable == term.variable }
  }

  claim every point: Valuation<F> {
    result.at(point) == sum_at(terms, point).plus(constant.model())
  }

  var totals = List<Term<F>>()
  sorted = terms.sorted_by(each => each.variable[..])
  spec all = sorted
  proof reordered_terms_agree(all, terms)
  for at, term in take sorted {
    invariant every kept in totals {
      any given in all { given.variable == kept.variable }
    }

    spec before = totals
    if edit totals.last() is some(last) and last.variable == term.variable {
      last.coefficient = last.coefficient.add(term.coefficient)
      proof merging_step(before, all, at, last)
    } else {
      totals.push(term)
    }
  }

  spec merged = totals
  totals.retain(term => not term.coefficient.is_zero())
  proof zeros_add_nothing(merged)
  Expression { terms: totals, constant }
}

pub fn Expression.variable(name: Str) -> Expression<F> {
  claim every point: Valuation<F> { result.at(point) == point.of(name) }

  Expression([Term { coefficient: F.from_int(1), variable: name }], F.from_int(0))
}

pub fn Expression.number(take value: F) -> Expression<F> {
  claim every point: Valuation<F> { result.at(point) == value.model() }

  Expression { terms: [], constant: value }
}

// Adds up many expressions, faster than `add` would.
pub fn Expression.sum(parts: [Expression<F>]) -> Expression<F> {
  claim every point: Valuation<F> {
    result.at(point) == total(parts.map(part => part.at(point)))
  } by {
    sum_of_parts(parts, point)
  }

  var constant = F.from_int(0)
  for at, part in parts {
    invariant constant.model() == total(parts[..at].map(each => each.constant.model()))

    constant = constant.add(part.constant)
  }

  Expression(parts.flat_map(part => part.terms), constant)
}

pub fn Expression.add(self, other: Expression<F>) -> Expression<F> {
  claim every point: Valuation<F> { result.at(point) == @at(point).plus(other.at(point)) } by {
    sum_of_two(@terms, @constant.model(), other.terms, other.constant.model(), point)
  }

  Expression(@terms + other.terms, @constant.add(other.constant))
}

pub fn Expression.sub(self, other: Expression<F>) -> Expression<F> {
  claim every point: Valuation<F> {
    result.at(point) == @at(point).plus(other.at(point).negated())
  }

  @add(other.scaled(F.from_int(-1)))
}

pub fn Expression.scaled(self, factor: F) -> Expression<F> {
  claim every point: Valuation<F> { result.at(point) == factor.model().times(@at(point)) }

  terms = @terms.map(term => Term { ..term, coefficient: factor.mul(term.coefficient) })
  prove every point: Valuation<F> {
    sum_at(terms, point).plus(factor.model().times(@constant.model()))
      == factor.model().times(@at(point))
  } by {
    scaled_terms(@terms, factor.model(), terms, point)
    distribute(factor.model(), sum_at(@terms, point), @constant.model())
  }

  Expression(terms, factor.mul(@constant))
}

Expression<F> is Shown {
  fn text(self) -> Text {
    var out = ""
    for term in @terms { add_term(edit out, term.coefficient, term.variable) }
    if @terms.is_empty() or not @constant.is_zero() { add_term(edit out, @constant, none) }
    out
  }
}

fn add_term<F: Field>(edit out: Text, coefficient: F, variable: Str?) {
  (is_negative, size) = split_sign("{coefficient}")
  if out.is_empty() {
    if is_negative { out.add("-") }
  } else {
    out.add(if is_negative { " - " } else { " + " })
  }

  match variable {
    none => out.add(size)
    some(name) => out.add(if size == "1" { name_text(name) } else { "{size}*{name_text(name)}" })
  }
}

fn split_sign(number: Str) -> (Bool, Text) {
  factor = as_factor(number)
  (factor.starts_with("-"), factor.trim_prefix("-"))
}

// Makes a printed number safe to put in a product. One from a caller's own field, such as `-1+i`,
// gets parentheses around it and its sign.
pub fn as_factor(number: Str) -> Text {
  is_plain = number.trim_prefix("-").bytes.all(byte => byte.is_digit() or byte == '/')
  if is_plain { number } else { "({number})" }
}

// A linear equation, kept as the difference of its two sides. It prints with its variables on the
// left and its constant on the right.
pub data Equation<F: Field = Rational> { difference: Expression<F> }

pub spec fn Equation.holds_at(self, point: Valuation<F>) -> Bool {
  @difference.at(point) == zero<F>()
}

pub spec fn all_hold<F: Field>(equations: [Equation<F>], point: Valuation<F>) -> Bool {
  every equation in equations { equation.holds_at(point) }
}

// Returns the equation `left = right`.
pub fn Equation.new(left: Expression<F>, right: Expression<F>) -> Equation<F> {
  claim every point: Valuation<F> {
    result.holds_at(point) == (left.at(point) == right.at(point))
  } by {
    difference_is_zero(left.at(point), right.at(point))
  }

  Equation { difference: left.sub(right) }
}

// Returns `0 = 1`.
pub fn Equation.impossible() -> Equation<F> {
  Equation { difference: Expression.number(F.from_int(-1)) }
}

Equation<F> is Shown {
  fn text(self) -> Text {
    left = Expression { ..@difference, constant: F.from_int(0) }
    "{left} = {@difference.constant.neg()}"
  }
}
