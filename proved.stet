// A generic function is only proved for the types that it's called with, so this file calls the
// package with the fields that come with it.
import ./flats/flat { equal_sets_are_identical }
import ./flats/system { equal_lists_mean_identical }
import ./subspaces {
  Equation, Expression, Field, Flat, LinearMap, Modular, Rational, System, Valuation,
}

// The claims about sets are for faithful fields, and these are.
pub proof fn fields_are_faithful() {
  claim Rational.is_faithful() and Modular<2>.is_faithful() and Modular<2_147_483_647>.is_faithful()
}

// So `==` compares rational sets.
pub proof fn equality_compares_sets(a: Flat, b: Flat) {
  require a.variables() == b.variables()
  claim (a == b) == every point: Valuation<Rational> { a.holds_at(point) == b.holds_at(point) }

  if every point: Valuation<Rational> { a.holds_at(point) == b.holds_at(point) } {
    equal_sets_are_identical(a, b)
  }
}

// Changing a constraint and then changing it back is never refused, and gives an equal system.
fn change_is_undone<F: Field>(start: System<F>, at: Size, equation: Equation<F>) -> Bool {
  require at < start.constraints().size
  claim if F.is_faithful() { succeeds and result }

  original = start.constraints()[at]
  var system = copy start
  _ = system.change(original.label, equation) catch _ {}
  outcome = system.change(original.label, original.equation)
  proof if F.is_faithful() {
    prove outcome is :changed
    equal_lists_mean_identical(system, start)
  }

  outcome is :changed and system == start
}

// The least and greatest primes that a Modular takes, and those on either side of 2^31, where its
// multiplication widens.
pub fn use_moduli(n: Int) {
  use_arithmetic<Modular<2>>(n)
  use_arithmetic<Modular<2_147_483_647>>(n)
  use_arithmetic<Modular<2_147_483_659>>(n)
  use_arithmetic<Modular<281_474_976_710_597>>(n)
}

fn use_arithmetic<F: Field>(n: Int) {
  number = F.from_int(n)
  _ = number.sub(number).div(number)?.is_zero()
}

pub fn use_fields(text: Str) {
  use_sets<Rational>(text)
  use_sets<Modular<2>>(text)
  use_sets<Modular<2_147_483_647>>(text)
  use_systems<Rational>(text)
  use_systems<Modular<2>>(text)
  use_systems<Modular<2_147_483_647>>(text)
}

fn use_sets<F: Field>(text: Str) {
  equation = Equation<F>.parse(text)
  set = Flat.solve([], Equation<F>.parse_list(text)).flat.constrain([equation]).flat
  _ = set.span(Flat.empty([])).contains(set.intersect(Flat.everything([])).flat)
  _ = set.implies(Equation(Expression<F>.parse(text), equation.difference))
  _ = set.value_of(equation.difference)
  map = LinearMap<F>.assignment([], [])
  _ = set.project([]).forget([]).image(map).preimage(map)
}

fn use_systems<F: Field>(text: Str) {
  var system = System<F>([])
  system.add_variables([text])
  _ = system.add(text, Equation.parse(text))
  _ = system.change(text, Equation.parse(text))
  if not system.constraints().is_empty() {
    _ = change_is_undone(system, 0, Equation<F>.parse(text))
  }

  _ = system.why(Equation.parse(text))
  _ = system.redundant()
  system.remove(text)
}
