// Takes generated steps on a system and on a plain list of labeled rows, and works out each answer
// from its definition, on lists of points.
import subspaces { Constraint, Equation, Modular, Reason, System }
import ./helpers { xyz }
import ./model { DrawnRow, Points, Row, plain, rows_of, satisfying, space, to_equations }

type Label = p | q | r | s | t | u
type Axis = x | y | z

type Step =
  | add(Label, DrawnRow)
  | add_sum(Label, Label, Label)
  | change(Label, DrawnRow)
  | change_to_sum(Label, Label, Label, u8)
  | remove(Label)
  | add_variable(Axis)

type Steps = List<(Step, DrawnRow)> where it.size <= 16

type Model { p: Int, variables: Set<Text>, listed: List<(Text, Row)> }

fn solutions(p: Int, listed: [(Text, Row)]) -> Points {
  satisfying(p, space(p), listed.map(each => each.1))
}

fn follows(p: Int, listed: [(Text, Row)], row: Row) -> Bool {
  points = solutions(p, listed)
  satisfying(p, points, [row]) == points
}

fn Model.row_of(self, label: Str) -> Row? { @listed.first_where(each => each.0 == label)?.1 }

// Adds two constraints' rows. The spare row stands in for a first label that isn't in use.
fn Model.sum_of(self, first: Label, second: Label, spare: Row) -> Row {
  a = @row_of(first.name) else spare
  b = @row_of(second.name) else [0, 0, 0, 0]
  [a[0] + b[0], a[1] + b[1], a[2] + b[2], a[3] + b[3]]
}

fn Model.redundant(self) -> List<Text> {
  List
    .filled_by(@listed.size, at => at)
    .filter(at => follows(@p, @listed[..at], @listed[at].1))
    .map(at => @listed[at].0)
}

fn Model.first_unknown(self, row: Row) -> Text? {
  xyz[try [0, 1, 2].first_where(i => row[i] % @p != 0 and not @variables.has(xyz[i]))]
}

fn to_equation<p>(row: Row) -> Equation<Modular<p>> { to_equations<p>([row])[0] }

// The model has to list every constraint that the reason may use.
fn expect_reason<p>(reason: Reason<Modular<p>>, model: Model, conclusion: Row) {
  expect reason.conclusion == to_equation<p>(conclusion)
  labels = reason.multiples.map(multiple => multiple.label)
  used = model.listed.filter(each => labels.has(each.0))
  expect labels == used.map(each => each.0)
  expect not model.redundant().any(label => labels.has(label))

  var total = [0, 0, 0, 0]
  for at, multiple in reason.multiples {
    expect multiple.equation == to_equation<p>(used[at].1) and multiple.factor.residue != 0
    expect not follows(p, used[..at] + used[at + 1..], conclusion)
    for i in 0..4 { total[i] += multiple.factor.residue * used[at].1[i] }
  }

  for i in 0..4 { expect (total[i] - conclusion[i]) % p == 0 }
}

fn add_to_both<p>(edit system: System<Modular<p>>, edit model: Model, label: Str, row: Row) {
  equation = to_equation<p>(row)
  if model.row_of(label) is not none {
    expect system.add(label, equation) fails :in_use(held) and held == label
    return
  }

  if model.first_unknown(row) is some(name) {
    expect system.add(label, equation) fails :unknown(held) and held == name
    return
  }

  before = solutions(p, model.listed)
  model.listed.push((label, row))
  after = solutions(p, model.listed)
  match system.add(label, equation) {
    :new => expect 0 < after.size < before.size
    :redundant(reason) => {
      expect after == before
      expect_reason(reason, model, row)
    }
    :refused(reason) => {
      expect after.is_empty() and reason.multiples.last()?.label == label
      expect_reason(reason, model, [0, 0, 0, -1])
      _ = model.listed.pop()
    }
  }
}

fn change_in_both<p>(edit system: System<Modular<p>>, edit model: Model, label: Str, row: Row) {
  equation = to_equation<p>(row)
  old_row = model.row_of(label) else {
    expect system.change(label, equation) fails :not_in_use(held) and held == label
    return
  }

  if model.first_unknown(row) is some(name) {
    expect system.change(label, equation) fails :unknown(held) and held == name
    return
  }

  before = copy system
  wanted = model.listed.map(each => (each.0, if each.0 == label { row } else { each.1 }))
  match system.change(label, equation) {
    :changed => {
      expect not solutions(p, wanted).is_empty()
      model.listed = wanted

      var restored = copy system
      expect restored.change(label, to_equation<p>(old_row)) is :changed and restored == before
    }
    :refused(reason) => {
      expect solutions(p, wanted).is_empty() and reason.multiples.last()?.label == label
      var tried = Model { ..model, listed: model.listed.filter(each => each.0 != label) }
      tried.listed.push((label, row))
      expect_reason(reason, tried, [0, 0, 0, -1])
    }
  }
}

fn expect_same<p>(system: System<Modular<p>>, model: Model, probe: Row) {
  expect system.variables() == model.variables.keys().sorted()
  expect system.constraints()
    == model.listed.map(((label, row)) => Constraint { label, equation: to_equation<p>(row) })
  expect satisfying(p, space(p), rows_of(system.flat())) == solutions(p, model.listed)
  expect not system.flat().is_empty()
  expect system.redundant() == model.redundant()

  var fresh = System<Modular<p>>(model.variables.keys())
  for (label, row) in model.listed { _ = fresh.add(label, to_equation<p>(row)) }
  expect system == fresh

  if model.first_unknown(probe) is not none {
    expect system.why(to_equation<p>(probe)) fails :unknown(_)
    return
  }

  answer = system.why(to_equation<p>(probe))
  expect (answer is not none) == follows(p, model.listed, probe)
  if answer is some(reason) { expect_reason(reason, model, probe) }
}

fn run_steps<p>(late: Axis?, steps: Steps) {
  names = xyz.filter(name => name != late?.name)
  var system = System<Modular<p>>(names), model = Model { p, variables: Set.of(names), listed: [] }
  for (step, probe) in steps {
    match step {
      :add(label, row) => add_to_both(edit system, edit model, label.name, plain(row))
      :add_sum(label, first, second) => {
        add_to_both(edit system, edit model, label.name, model.sum_of(first, second, plain(probe)))
      }
      :change(label, row) => change_in_both(edit system, edit model, label.name, plain(row))
      :change_to_sum(label, first, second, shift) => {
        var row = model.sum_of(first, second, plain(probe))
        row[3] += shift
        change_in_both(edit system, edit model, label.name, row)
      }
      :remove(label) => if model.row_of(label.name) is none {
        expect system.remove(label.name) fails :not_in_use(held) and held == label.name
      } else {
        system.remove(label.name)
        model.listed.retain(each => each.0 != label.name)
      }
      :add_variable(axis) => {
        system.add_variables([axis.name])
        model.variables.add(axis.name)
      }
    }

    expect_same(system, model, plain(probe))
  }
}

test "modulo 2, a system agrees with a list of rows" (late: Axis?, steps: Steps) {
  run_steps<2>(late, steps)
}

test "modulo 3, a system agrees with a list of rows" (late: Axis?, steps: Steps) {
  run_steps<3>(late, steps)
}
