import sim
import subspaces { Equation, Expression, Field, Flat, Modular, Rational, System }
import tasks
import ./helpers { xy }

// A caller's own field, of the numbers `whole + roots * √2`.
pub data Surd { whole: Rational, roots: Rational }

pub Surd is Shown {
  fn text(self) -> Text {
    if @roots.is_zero() { "{@whole}" } else { "{@whole} + {@roots}√2" }
  }
}

pub Surd is Field {
  fn from_int(n: Int) -> Surd { Surd { whole: Rational(n), roots: Rational(0) } }
  fn is_zero(self) -> Bool { @whole.is_zero() and @roots.is_zero() }

  fn add(self, other: Surd) -> Surd {
    Surd { whole: @whole.add(other.whole), roots: @roots.add(other.roots) }
  }

  fn neg(self) -> Surd { Surd { whole: @whole.neg(), roots: @roots.neg() } }

  fn mul(self, other: Surd) -> Surd {
    Surd {
      whole: @whole.mul(other.whole).add(Rational(2).mul(@roots).mul(other.roots)),
      roots: @whole.mul(other.roots).add(@roots.mul(other.whole)),
    }
  }

  fn inverse(self) -> Surd? {
    norm = @mul(Surd { ..self, roots: @roots.neg() }).whole
    Surd { whole: try @whole.div(norm), roots: try @roots.neg().div(norm) }
  }
}

test "a caller's own field works" {
  root_two = Surd { whole: Rational(0), roots: Rational(1) }
  slope = Equation(Expression<Surd>.variable("y"), Expression<Surd>.variable("x").scaled(root_two))
  line = Flat.solve(xy, [slope]).flat
  expect "{line}" == `{x, y | x + (0 + -1/2√2)*y = 0}`
  expect line.constrain(Equation.parse_list("y = 2")).flat.fixed()["x"] == root_two
}

test "a contradiction's factor is in parentheses if it prints as a sum" {
  x = Expression<Surd>.variable("x")
  stretched = x.scaled(Surd { whole: Rational(1), roots: Rational(1) })
  equations = [Equation(stretched, Expression<Surd>.parse("1")), Equation<Surd>.parse("x = 0")]
  expect "{try Flat.solve(xy, equations).contradiction}"
    == "1 * ((1 + 1√2)*x = 1) + (-1 + -1√2) * (x = 0) gives 0 = 1"
}

// A field whose numbers don't print as digits.
data Parity { is_odd: Bool }

Parity is Shown {
  fn text(self) -> Text {
    if @is_odd { "odd" } else { "even" }
  }
}

Parity is Field {
  fn from_int(n: Int) -> Parity { Parity { is_odd: n % 2 != 0 } }
  fn is_zero(self) -> Bool { not @is_odd }
  fn add(self, other: Parity) -> Parity { Parity { is_odd: @is_odd != other.is_odd } }
  fn neg(self) -> Parity { self }
  fn mul(self, other: Parity) -> Parity { Parity { is_odd: @is_odd and other.is_odd } }
  fn inverse(self) -> Parity? {
    if @is_odd { self } else { none }
  }
}

test "a contradiction ends in digits, and a reason in its field's own numbers" {
  impossible = Equation<Parity>.impossible()
  expect "{try Flat.solve(xy, [impossible]).contradiction}" == "(odd) * ((even) = odd) gives 0 = 1"

  var system = System<Parity>(xy)
  :refused(reason) = system.add("p", impossible) else never
  expect "{reason}" == "(odd) * (p: (even) = odd) gives (even) = odd"
}

test "equations that have a rational solution may have none modulo 2" {
  triangle = "x + y = 1, y + z = 1, x + z = 1"
  expect Flat<Rational>.solve(["x", "y", "z"], Equation.parse_list(triangle)).flat.dimension() == 0
  expect Flat<Modular<2>>.solve(["x", "y", "z"], Equation.parse_list(triangle)).flat.is_empty()
}

test "a modulus that isn't prime gives no answer" {
  sim.allow_panics(3)
  expect tasks.isolated(() => Modular<6>.from_int(1)) fails tasks.StopReport { .. }
  expect tasks.isolated(() => Modular<1>.from_int(1)) fails tasks.StopReport { .. }
  expect tasks.isolated(() => Modular<3_215_031_751>.from_int(1)) fails tasks.StopReport { .. }
}
