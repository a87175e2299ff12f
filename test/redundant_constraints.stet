// A constraint that follows from a few others has to be quick to add, however large the system is.
import random
import subspaces { Constraint, Equation, Expression, Flat, Rational, Reason, System }
import ./support/answers { confirm }
import ./support/timing { measured, timed }

fn constraint(take label: Text, equation: Str) -> Constraint {
  Constraint { label, equation: Equation.parse(equation) }
}

// Returns the constraints of a square table of aligned boxes, row by row.
fn aligned_boxes(side: Size, gap: Str) -> List<Constraint> {
  var constraints = List<Constraint>()
  for row in 0..side {
    for column in 0..side {
      (box, beside, above) = ("r{row}c{column}", "r{row}c{column - 1}", "r{row - 1}c{column}")
      constraints.push(constraint("{box}.size", "{box}.width = {box}.right - {box}.left"))
      if column > 0 {
        constraints.push(constraint("{box}.gap", "{box}.left = {beside}.right + {gap}"))
      }

      if row > 0 {
        constraints.push(constraint("{box}.start", "{box}.left = {above}.left"))
        constraints.push(constraint("{box}.end", "{box}.right = {above}.right"))
      }
    }
  }

  constraints
}

// Returns the system, and the reason for each constraint that was redundant or refused.
fn build(constraints: [Constraint]) -> (System, Map<Text, Reason>) {
  terms = constraints.flat_map(each => each.equation.difference.terms)
  var system = System(terms.map(term => term.variable)), reasons = Map<Text, Reason>()
  for each in constraints {
    match system.add(each.label, each.equation) {
      :new => {}
      :redundant(reason) | :refused(reason) => reasons[each.label] = reason
    }
  }

  (system, reasons)
}

fn time_table() {
  constraints = aligned_boxes(70, "10")
  (built, reasons) = timed("build a table of 70 by 70", 15s, () => build(constraints))
  starts = constraints
    .map(each => each.label)
    .filter(label => label.ends_with(".start") and not label.ends_with("c0.start"))
  confirm(built.constraints().size == 19_390 and built.flat().dimension() == 71)
  confirm(starts.size == 4_761 and built.redundant() == starts and reasons.keys() == starts)
  confirm(reasons.all((_, reason) => reason.multiples.size == 3))
  confirm(
    "{reasons["r1c1.start"]}"
      == "-1 * (r0c1.gap: -r0c0.right + r0c1.left = 10)"
        + " + 1 * (r1c0.end: -r0c0.right + r1c0.right = 0)"
        + " + 1 * (r1c1.gap: -r1c0.right + r1c1.left = 10) gives -r0c1.left + r1c1.left = 0"
  )

  var system = copy built
  system.remove("r0c1.gap")
  confirm(system.flat() == built.flat() and system.redundant() == starts[1..])
  confirm(
    system.add("again", Equation.parse("r0c1.left = r0c0.right + 10")) is :redundant(reason)
      and "{reason}"
        == "1 * (r1c0.end: -r0c0.right + r1c0.right = 0)"
          + " + 1 * (r1c1.gap: -r1c0.right + r1c1.left = 10)"
          + " + -1 * (r1c1.start: -r0c1.left + r1c1.left = 0) gives -r0c0.right + r0c1.left = 10"
  )
}

// What makes a table's reasons harder to find.
type Twist = shuffled | shared_gap | pinned | mistakes

fn drawn_table(twist: Twist, edit rng: random.Rng) -> List<Constraint> {
  side = 40 + rng.below(10)
  var constraints = aligned_boxes(side, if twist == :shared_gap { "gap" } else { "10" })
  match twist {
    :shuffled | :shared_gap => rng.shuffle(edit constraints)
    :pinned => {
      constraints.insert(0, constraint("pin", "r0c0.left = 0"))
      for column in 0..side {
        width = "r{rng.below(side)}c{column}.width"
        constraints.insert(rng.below(constraints.size), constraint(width, "{width} = 20"))
      }
    }
    :mistakes => for at, each in aligned_boxes(side, "10") {
      wrong = Equation(each.equation.difference, Expression.number(Rational(1)))
      if rng.below(4) == 0 {
        constraints.push(Constraint { label: "mistake {at}", equation: wrong })
      }
    }
  }

  constraints
}

// On average, a reason has to cost far less than solving the whole system does.
fn time_drawn(twist: Twist, edit rng: random.Rng) {
  constraints = drawn_table(twist, edit rng)
  ((system, reasons), building) = measured(() => build(constraints))
  equations = system.constraints().map(each => each.equation)
  (solution, solving) = measured(() => Flat.solve(system.variables(), equations))
  Console.print("{twist}: {reasons.size} reasons in {building}, and one solution in {solving}")
  if building > solving * (reasons.size / 4) { panic("a benchmark took too long") }

  confirm(solution.flat == system.flat())
  redundant = Set.of(system.redundant())
  confirm(reasons.all((label, _) => redundant.has(label) != label.starts_with("mistake")))
  confirm(reasons.all((_, reason) => not reason.multiples.any(each => redundant.has(each.label))))
}

fn main() {
  var rng = random.new(1)
  for twist in Twist.all { time_drawn(twist, edit rng) }
  time_table()
}
