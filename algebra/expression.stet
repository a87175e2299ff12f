// Linear expressions and equations over named variables.
part parsing

import scan { ParseError, Scanner }
import unicode
import ../fields/field { Field }
import ../fields/rational { Rational }

pub data Term<F: Field = Rational> { coefficient: F, variable: Text }

// A sum of terms and a constant, such as `2*x - y + 1`. The terms are in order of their variables,
// with one for each and none that's 0.
pub type Expression<F: Field = Rational> {
  pub readonly terms: List<Term<F>>,
  pub readonly constant: F,
}

Expression is Equal

// Returns the sum of the terms and the constant. Terms may share a variable.
pub fn Expression.new(terms: [Term<F>], take constant: F) -> Expression<F> {
  var totals = List<Term<F>>()
  for term in take terms.sorted_by(each => each.variable[..]) {
    if edit totals.last() is some(total) and total.variable == term.variable {
      total.coefficient = total.coefficient.add(term.coefficient)
    } else {
      totals.push(term)
    }
  }

  totals.retain(term => not term.coefficient.is_zero())
  Expression { terms: totals, constant }
}

pub fn Expression.variable(name: Str) -> Expression<F> {
  Expression([Term { coefficient: F.from_int(1), variable: name }], F.from_int(0))
}

pub fn Expression.number(take value: F) -> Expression<F> {
  Expression { terms: [], constant: value }
}

// Adds up many expressions, faster than `add` would.
pub fn Expression.sum(parts: [Expression<F>]) -> Expression<F> {
  var constant = F.from_int(0)
  for part in parts { constant = constant.add(part.constant) }
  Expression(parts.flat_map(part => part.terms), constant)
}

pub fn Expression.add(self, other: Expression<F>) -> Expression<F> {
  Expression(@terms + other.terms, @constant.add(other.constant))
}

pub fn Expression.sub(self, other: Expression<F>) -> Expression<F> {
  @add(other.scaled(F.from_int(-1)))
}

pub fn Expression.scaled(self, factor: F) -> Expression<F> {
  terms = @terms.map(term => Term { ..term, coefficient: factor.mul(term.coefficient) })
  Expression(terms, factor.mul(@constant))
}

Expression<F> is Shown {
  fn text(self) -> Text {
    var out = ""
    for term in @terms { add_term(edit out, term.coefficient, term.variable) }
    if @terms.is_empty() or not @constant.is_zero() { add_term(edit out, @constant, none) }
    out
  }
}

fn add_term<F: Field>(edit out: Text, coefficient: F, variable: Str?) {
  (is_negative, size) = split_sign("{coefficient}")
  if out.is_empty() {
    if is_negative { out.add("-") }
  } else {
    out.add(if is_negative { " - " } else { " + " })
  }

  match variable {
    none => out.add(size)
    some(name) => out.add(if size == "1" { "{name}" } else { "{size}*{name}" })
  }
}

// A number from a caller's own field, such as `-1+i`, keeps its sign and gets parentheses.
fn split_sign(number: Str) -> (Bool, Text) {
  size = number.trim_prefix("-")
  is_plain = size.bytes.all(byte => byte.is_digit() or byte == '/')
  if is_plain { (number.starts_with("-"), size) } else { (false, "({number})") }
}

// A linear equation, kept as the difference of its two sides. It prints with its variables on the
// left and its constant on the right.
pub data Equation<F: Field = Rational> { difference: Expression<F> }

// Returns the equation `left = right`.
pub fn Equation.new(left: Expression<F>, right: Expression<F>) -> Equation<F> {
  Equation { difference: left.sub(right) }
}

// Returns `0 = 1`.
pub fn Equation.impossible() -> Equation<F> {
  Equation { difference: Expression.number(F.from_int(-1)) }
}

Equation<F> is Shown {
  fn text(self) -> Text {
    left = Expression { ..@difference, constant: F.from_int(0) }
    "{left} = {@difference.constant.neg()}"
  }
}
