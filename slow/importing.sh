#!/bin/sh
# Releases a program that has a field and a modulus of its own. That proves some of the package's
# claims again, at those types and without its saved proofs, so run this after changing a proof.
# Run it from the package's folder.
set -eu
package=$PWD
project=$(mktemp -d)
trap 'rm -rf "$project"' EXIT
cd "$project"
stet new . tool empty > /dev/null 2>&1
stet add "$package" geometry/subspaces
cat > src/main.stet <<'END'
import geometry/subspaces { Equation, Field, Flat, Modular, Rational, System, nearest }

data Bit { is_set: Bool }

Bit is Shown {
  fn text(self) -> Text { "{Int(@is_set)}" }
}

Bit is Field {
  fn from_int(n: Int) -> Bit { Bit { is_set: n % 2 != 0 } }
  fn is_zero(self) -> Bool { not @is_set }
  fn add(self, other: Bit) -> Bit { Bit { is_set: @is_set != other.is_set } }
  fn neg(self) -> Bit { self }
  fn mul(self, other: Bit) -> Bit { Bit { is_set: @is_set and other.is_set } }
  fn inverse(self) -> Bit? { if @is_set { self } else { none } }
}

fn print_line<F: Field>() {
  a = Flat<F>.solve(["x", "y"], Equation.parse_list("x = 1, y = 0")).flat
  b = Flat<F>.solve(["x", "y"], Equation.parse_list("x = 0, y = 3")).flat
  Console.print("{a.span(b).intersect(Flat.everything(["x"])).flat}")
}

fn print_reason<F: Field>() {
  var system = System<F>(["x"])
  system.add_variables(["y"])
  _ = system.add("p", Equation.parse("x = 1"))
  _ = system.add("q", Equation.parse("y = 0"))
  _ = system.change("p", Equation.parse("x = y"))
  _ = system.add("r", Equation.parse("x = 0"))
  system.remove("q")
  if system.why(Equation.parse("y = 0")) is some(reason) { Console.print("{reason}") }
}

fn main() {
  print_line<Bit>()
  print_line<Modular<7>>()
  print_line<Rational>()
  print_reason<Bit>()
  print_reason<Modular<7>>()
  Console.print("{nearest(Flat.everything(["x"]), Equation.parse_list("x = 1, x = 2"))}")
}
END
rm -f src/*.tests
stet release --fresh
out/main > printed.txt
diff printed.txt - <<'END'
{x, y | x + y = 1}
{x, y | x + 5*y = 1}
{x, y | x + 1/3*y = 1}
1 * (p: x + y = 0) + 1 * (r: x = 0) gives y = 0
6 * (p: x + 6*y = 0) + 1 * (r: x = 0) gives y = 0
{x | x = 3/2}
END
