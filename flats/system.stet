// Constraints that are kept under labels, and why an equation follows from them.
part explaining

import ../algebra/expression { Equation, Valuation }
import ../algebra/names { name_text }
import ../algebra/reason { Constraint, LabeledMultiple, Reason }
import ../fields/field { Field }
import ../fields/rational { Rational }
import ../linear/combining { find_combination, find_dependent }
import ../linear/indexes { no_such_column, no_such_position }
import ../linear/searching { search_combination }
import ../linear/vector { Entry, Vector }
import ./flat { Flat, equal_sets_are_identical, mention_only, same_variables_are_listed_alike }
import ./mentions { Mentions, index_is_unique, removal_keeps_index }
import ./variables { VariableError, Variables }

// Some variables, and a list of constraints that has a solution. The rest depends only on those, so
// `==` compares the variables and the lists.
pub type System<F: Field = Rational> {
  listed: List<Constraint<F>>,
  solutions: Flat<F>,
  mentions: Mentions,
}
  claim @mentions.is_index_of(@solutions.variables(), @listed)
  claim every j in 0..@listed.size {
    every i in 0..j { @listed[i].label != @listed[j].label }
  }

  claim every each in @listed {
    every term in each.equation.difference.terms { @solutions.variables().has(term.variable) }
  }

  // The set is exactly the solutions of the constraints, and is never empty.
  claim if F.is_faithful() {
    not @solutions.is_empty() and every point: Valuation<F> {
      @solutions.holds_at(point) == every each in @listed { each.equation.holds_at(point) }
    }
  }

System is Equal

// A system depends only on its variables and its list, and not on the edits that led to them.
pub proof fn equal_lists_mean_identical<F: Field>(a: System<F>, b: System<F>) {
  require F.is_faithful(),
    a.variables() == b.variables(),
    identical(a.constraints(), b.constraints())
  claim identical(a, b)

  equal_sets_are_identical(a.solutions, b.solutions)
  index_is_unique(a.mentions, b.mentions, a.variables(), a.listed)
}

// What adding a constraint did. A new one made the set smaller. A redundant one already held, and
// is kept too. A refused one would have left no point.
pub type Outcome<F: Field = Rational> = new | redundant(Reason<F>) | refused(Reason<F>)

// What changing a constraint did. A refused change would have left no point.
pub type ChangeOutcome<F: Field = Rational> = changed | refused(Reason<F>)

pub type LabelError = in_use(Text) | not_in_use(Text)

LabelError is Shown {
  fn text(self) -> Text {
    match self {
      :in_use(label) => "the label {name_text(label)} is already in use"
      :not_in_use(label) => "no constraint has the label {name_text(label)}"
    }
  }
}

// Returns a system that has no constraints.
pub fn System.new(variables: [Text]) -> System<F> {
  claim result.constraints().is_empty()
  claim every name: Text { result.variables().has(name) == variables.has(name) }

  solutions = Flat<F>.everything(variables)
  prove if F.is_faithful() { solutions.holds_at(Valuation { names: [], values: [] }) }
  System { listed: [], mentions: Mentions(solutions.variables().size), solutions }
}

// Returns the names of the variables, in order.
pub fn System.variables(self) -> [Text] { @solutions.variables() }

// Returns the constraints as they were given, oldest first.
pub fn System.constraints(self) -> [Constraint<F>] { @listed }

// Returns the solutions of the constraints.
pub fn System.flat(self) -> read Flat<F> { @solutions }

// Adds variables, which are free. Any that the system already has are left as they are.
pub fn System.add_variables(edit self, variables: [Text]) {
  claim identical(@listed, old @listed)
  claim every name: Text {
    @variables().has(name) == ((old self).variables().has(name) or variables.has(name))
  }

  narrower = copy @solutions.scope
  @solutions = @solutions.extend(variables)
  @mentions = @mentions.widened(narrower, @solutions.scope)
}

// Adds a constraint, unless it would leave no point. A refusal or a failure changes nothing.
pub fn System.add(edit self, label: Str, equation: Equation<F>) -> Outcome<F>
    fails LabelError | VariableError {
  spec is_in_use = any each in old @listed { each.label == label }
  spec with_it = old @listed + [Constraint { label, equation }]

  claim fails LabelError == is_in_use
  claim succeeds == (not is_in_use and mention_only([equation], (old self).variables()))
  claim @variables() == (old self).variables()
  claim if fails or result is :refused(_) {
    identical(self, old self)
  } else {
    identical(@listed, with_it)
  }

  claim if succeeds and F.is_faithful() {
    (result is :redundant(_)) == (old self).implies(equation)
      and (result is :refused(_)) == (old self).rules_out(equation)
  }

  claim if succeeds and result is :redundant(reason) { is_reason(reason, old @listed, equation) }
  claim if succeeds and result is :refused(reason) {
    is_reason(reason, with_it, Equation.impossible())
  }

  if @listed.any(each => each.label == label) { fail LabelError.in_use(label) }
  constraint = Constraint { label, equation }
  reason = @why(equation)
  if reason is none and not @solutions.narrow(equation) {
    return :refused(reason_for_refusal(@listed, @factors_of(equation), constraint))
  }

  @mentions.record(@solutions.scope, @listed.size, equation)
  @listed.push(constraint)
  if take reason is some(found) { :redundant(found) } else { :new }
}

// Gives a constraint a new equation and keeps its place, unless that would leave no point. A
// refusal or a failure changes nothing.
pub fn System.change(edit self, label: Str, equation: Equation<F>) -> ChangeOutcome<F>
    fails LabelError | VariableError {
  spec is_in_use = any each in old @listed { each.label == label }
  spec the_others = (old @listed).filter(each => each.label != label)

  claim fails LabelError == not is_in_use
  claim succeeds == (is_in_use and mention_only([equation], (old self).variables()))
  claim @variables() == (old self).variables()
  claim if fails or result is :refused(_) { identical(self, old self) }

  // No label moves, and only this one's equation changes.
  claim @listed.size == old @listed.size and every at in 0..@listed.size {
    @listed[at].label == (old @listed)[at].label
      and (@listed[at].label == label or identical(@listed[at], (old @listed)[at]))
  }

  claim if succeeds and result is :changed {
    every each in @listed { each.label != label or identical(each.equation, equation) }
  }

  claim if succeeds and F.is_faithful() {
    (result is :refused(_)) == every point: Valuation<F> {
      if all_met(the_others, point) { not equation.holds_at(point) }
    }
  }

  claim if succeeds and result is :refused(reason) {
    is_reason(reason, the_others + [Constraint { label, equation }], Equation.impossible())
  }

  at = @listed.find_where(each => each.label == label) else fail LabelError.not_in_use(label)
  constraint = Constraint { label, equation }
  others = @listed.filter(each => each.label != label)
  var solutions = solve_all(@variables(), others)
  proof same_variables_are_listed_alike(solutions, @solutions)
  if not solutions.narrow(equation) {
    factors = solve_for_factors(others, solutions, equation)
    return :refused(reason_for_refusal(others, factors, constraint))
  }

  @mentions.erase(at)
  @mentions.record(solutions.scope, at, equation)
  @listed[at] = constraint
  @solutions = solutions
  :changed
}

// Leaves the system that adding the other constraints in order would give.
pub fn System.remove(edit self, label: Str) fails LabelError {
  claim succeeds == any each in old @listed { each.label == label }
  claim identical(@listed, (old @listed).filter(each => each.label != label))
  claim every name: Text { @variables().has(name) == (old self).variables().has(name) }

  at = @listed.find_where(each => each.label == label) else fail LabelError.not_in_use(label)
  _ = @listed.remove(at)
  @mentions.remove(at)
  proof removal_keeps_index(@mentions, old @mentions, @solutions.variables(), old @listed, at)
  @solutions = solve_all(@solutions.variables(), @listed)
  proof same_variables_are_listed_alike(@solutions, old @solutions)
}

// Returns the labels of the constraints that follow from older ones, oldest first.
pub fn System.redundant(self) -> List<Text> {
  rows = @listed.map(each => left_side(@solutions.scope, each.equation))
  positions = find_dependent(@solutions.scope.width(), rows, @solutions.rank())
  positions.map(at => constraint_at(@listed, at).label)
}

// Returns the reason that the equation holds at each point of the set, or none if it doesn't.
pub fn System.why(self, equation: Equation<F>) -> Reason<F>? fails VariableError {
  claim succeeds == mention_only([equation], @variables())
  claim if succeeds and F.is_faithful() { (result is not none) == @implies(equation) }
  claim if succeeds and result is some(reason) { is_reason(reason, @listed, equation) }

  if @solutions.implies(equation) {
    reason_for(@listed, @factors_of(equation), equation)
  } else {
    none
  }
}

spec fn System.implies(self, equation: Equation<F>) -> Bool {
  every point: Valuation<F> {
    if @solutions.holds_at(point) { equation.holds_at(point) }
  }
}

spec fn System.rules_out(self, equation: Equation<F>) -> Bool {
  every point: Valuation<F> {
    if @solutions.holds_at(point) { not equation.holds_at(point) }
  }
}

spec fn all_met<F: Field>(constraints: [Constraint<F>], point: Valuation<F>) -> Bool {
  every each in constraints { each.equation.holds_at(point) }
}

// Says that the reason has this conclusion, and quotes these constraints with factors that
// aren't 0.
spec fn is_reason<F: Field>(
  reason: Reason<F>,
  constraints: [Constraint<F>],
  conclusion: Equation<F>,
) -> Bool {
  identical(reason.conclusion, conclusion) and quotes_by_label(reason.multiples, constraints)
}

spec fn quotes_by_label<F: Field>(
  multiples: [LabeledMultiple<F>],
  constraints: [Constraint<F>],
) -> Bool {
  every multiple in multiples {
    not multiple.factor.is_zero() and any each in constraints {
      each.label == multiple.label and identical(each.equation, multiple.equation)
    }
  }
}

fn solve_all<F: Field>(variables: [Text], constraints: [Constraint<F>]) -> Flat<F> {
  claim every name: Text { result.variables().has(name) == variables.has(name) }
  claim if F.is_faithful() {
    every point: Valuation<F> { result.holds_at(point) == all_met(constraints, point) }
  }

  Flat.solve(variables, constraints.map(each => each.equation)).flat catch _ { no_such_variable() }
}

fn no_such_variable() -> never {
  panic("a system's constraints only mention its own variables")
}
