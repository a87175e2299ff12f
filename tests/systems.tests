import subspaces {
  Equation, Expression, Field, Flat, LabelError, Modular, Rational, Reason, System,
}
import ./fields { Surd }
import ./helpers { why, xy }

const abc: List<Text> = ["a", "b", "c"]

// Adds a constraint, and says what happened.
fn add<F: Field>(edit system: System<F>, label: Str, equation: Str) -> Text {
  match system.add(label, Equation.parse(equation)) {
    :new => "new"
    :redundant(reason) => "redundant: {reason}"
    :refused(reason) => "refused: {reason}"
  }
}

fn labeled_factors(reason: Reason) -> List<Text> {
  reason.multiples.map(multiple => "{multiple.label}: {multiple.factor}")
}

fn pinned_chain() -> System {
  var system = System<Rational>(abc)
  expect add(edit system, "ab", "a = b + 1") == "new"
  expect add(edit system, "bc", "b = c + 1") == "new"
  expect add(edit system, "pin", "c = 0") == "new"
  system
}

fn chain_with_shortcut() -> System {
  var system = pinned_chain()
  expect add(edit system, "ac", "2*a = 2*c + 4")
    == "redundant: 2 * (ab: a - b = 1) + 2 * (bc: b - c = 1) gives 2*a - 2*c = 4"
  system
}

test "a refusal blames the constraints that were written, and changes nothing" {
  var system = pinned_chain()
  expect "{system.flat()}" == `{a, b, c | a = 2, b = 1, c = 0}`
  expect add(edit system, "move a", "a = 5")
    == "refused: -1/3 * (ab: a - b = 1) + -1/3 * (bc: b - c = 1) + -1/3 * (pin: c = 0)"
      + ` + 1/3 * ("move a": a = 5) gives 0 = 1`
  expect system == pinned_chain()
  expect add(edit system, "move a", "a = 2").starts_with("redundant")
}

test "a redundant constraint is kept as it was given, and no reason uses it" {
  system = chain_with_shortcut()
  expect system.constraints().map(constraint => "{constraint}")
    == ["ab: a - b = 1", "bc: b - c = 1", "pin: c = 0", "ac: 2*a - 2*c = 4"]
  expect system.redundant() == ["ac"]
  expect why(system, "a = 2")
    == "1 * (ab: a - b = 1) + 1 * (bc: b - c = 1) + 1 * (pin: c = 0) gives a = 2"
  expect why(system, "a = 3") is none
}

test "removing a constraint leaves what the others say, and leaves a copy alone" {
  kept = chain_with_shortcut()
  var system = copy kept
  system.remove("ab")
  expect system.flat() == kept.flat() and system.redundant().is_empty()
  expect why(system, "a = b + 1")
    == "-1 * (bc: b - c = 1) + 1/2 * (ac: 2*a - 2*c = 4) gives a - b = 1"

  system.remove("pin")
  expect "{system.flat()}" == `{a, b, c | a - c = 2, b - c = 1}`
  var fresh = System<Rational>(abc)
  _ = add(edit fresh, "bc", "b = c + 1")
  _ = add(edit fresh, "ac", "2*a = 2*c + 4")
  expect system == fresh
  expect kept.constraints().size == 4 and kept == chain_with_shortcut()
}

test "a label is checked first, and then the variables" {
  var system = chain_with_shortcut()
  expect add(edit system, "pin", "d = 1") fails :in_use("pin")
  expect add(edit system, "ac", "a = 2") fails :in_use("ac")
  expect system.remove("nope") fails :not_in_use("nope")
  expect add(edit system, "e", "d = 1") fails :unknown("d")
  expect why(system, "d = 1") fails :unknown("d")
  expect system == chain_with_shortcut()

  system.add_variables(["d", "a"])
  expect system.variables() == ["a", "b", "c", "d"]
  expect add(edit system, "e", "d = 1") == "new"
}

test "an error prints its label as names are printed" {
  expect "{LabelError.in_use("pin")}" == "the label pin is already in use"
  expect "{LabelError.in_use("move a")}" == `the label "move a" is already in use`
  expect "{LabelError.not_in_use("")}" == `no constraint has the label ""`
}

test "an equation with no variables is refused or redundant by itself" {
  var system = each(chain_with_shortcut(), System<Rational>(["a"]))
  expect add(edit system, "bad", "0 = 2") == "refused: 1/2 * (bad: 0 = 2) gives 0 = 1"
  :redundant(reason) = system.add("", Equation.parse("a = a")) else never
  expect reason.multiples.is_empty() and "{reason}" == "nothing gives 0 = 0"
}

test "systems with the same set differ if their labels, equations, order or variables do" {
  var first = System<Rational>(xy)
  _ = add(edit first, "p", "x = 1")
  _ = add(edit first, "q", "y = 1")

  var second = System<Rational>(["y", "x", "y"])
  constraints = each(
    [("p", "x = 1"), ("r", "y = 1")],
    [("p", "x = 1"), ("q", "2*y = 2")],
    [("q", "y = 1"), ("p", "x = 1")],
  )
  for (label, equation) in constraints { _ = add(edit second, label, equation) }
  expect first.flat() == second.flat() and first != second
  expect System<Rational>(xy) == System(["y", "x", "y"]) and System<Rational>(xy) != System(abc)
}

test "a system works modulo 7" {
  var system = System<Modular<7>>(xy)
  expect add(edit system, "p", "x + y = 1") == "new"
  expect add(edit system, "q", "8*x + y = 1") == "redundant: 1 * (p: x + y = 1) gives x + y = 1"
  expect add(edit system, "r", "2*x + 2*y = 3")
    == "refused: 5 * (p: x + y = 1) + 1 * (r: 2*x + 2*y = 3) gives 0 = 1"
}

test "a system works over a caller's own field" {
  var system = System<Surd>(xy)
  expect add(edit system, "p", "x = 0") == "new"
  stretched = Expression<Surd>.variable("x").scaled(Surd { whole: Rational(1), roots: Rational(1) })
  expect "{try system.why(Equation { difference: stretched })}"
    == "(1 + 1√2) * (p: x = 0) gives (1 + 1√2)*x = 0"
}

test "a long chain's reasons quote every link, oldest first" {
  variables = List.filled_by(300, n => "v{n.zero_pad(3)}")
  labels = List.filled_by(299, n => "c{(n + 1).zero_pad(3)}")
  var system = System<Rational>(variables)
  for n, label in labels {
    expect add(edit system, label, "{variables[n + 1]} = {variables[n]} + 1") == "new"
  }

  reason = try system.why(Equation.parse("v299 = v000 + 299"))
  expect labeled_factors(reason) == labels.map(label => "{label}: 1")
  :refused(refusal) = system.add("far", Equation.parse("v299 = v000 + 300")) else never
  expect labeled_factors(refusal) == labels.map(label => "{label}: -1") + ["far: 1"]
}

test "a label may be a variable's name" {
  var system = System<Rational>(["x"])
  expect add(edit system, "x", "x = 1") == "new"
  expect why(system, "2*x = 2") == "2 * (x: x = 1) gives 2*x = 2"
  system.remove("x")
  expect system == System(["x"])
}

test "a refusal has the factors of the same equations' contradiction" {
  equations = Equation<Rational>.parse_list("x = y, 2*x = 2*y, y = 1, x = 3")
  contradiction = try Flat.solve(xy, equations).contradiction
  expect contradiction.multiples.map(multiple => Int(multiple.position)) == [0, 2, 3]
  expect "{contradiction}" == "-1/2 * (x - y = 0) + -1/2 * (y = 1) + 1/2 * (x = 3) gives 0 = 1"

  var system = System<Rational>(xy)
  expect add(edit system, "p", "x = y") == "new"
  expect add(edit system, "q", "2*x = 2*y").starts_with("redundant")
  expect add(edit system, "r", "y = 1") == "new"
  expect add(edit system, "s", "x = 3")
    == "refused: -1/2 * (p: x - y = 0) + -1/2 * (r: y = 1) + 1/2 * (s: x = 3) gives 0 = 1"
}
