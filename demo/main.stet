// Two programs that use the package: an analyzer that finds a loop's invariants, and a drawing tool
// that says which constraints are in conflict.
import subspaces { Equation, Expression, Flat, LinearMap }

// Finds every linear relation that holds at the top of this loop, by Karr's algorithm.
//
//     i = 0; offset = 8; left = size
//     while … { i += 1; offset += 4; left -= 1 }
fn analyze_loop() {
  variables: List<Text> = ["i", "left", "offset", "size"]
  var state = Flat.solve(variables, Equation.parse_list("i = 0, offset = 8, left = size")).flat
  body = LinearMap.assignment(variables, [
    ("i", Expression.parse("i + 1")),
    ("offset", Expression.parse("offset + 4")),
    ("left", Expression.parse("left - 1")),
  ])

  Console.print("Before the loop: {state}")

  // This ends, since each pass that changes the state adds a dimension.
  loop {
    wider = state.span(state.image(body))
    if wider == state { break }
    state = wider
  }

  Console.print("On every pass:   {state}")
  at_exit = state.constrain([Equation.parse("left = 0")]).flat
  Console.print("Once left is 0:  {at_exit.project(["offset", "size"])}")
}

// Places a box across a page, one constraint at a time.
fn lay_out_box() {
  variables: List<Text> = ["center", "left", "right", "width"]
  var equations = Equation.parse_list("width = right - left, center = left/2 + right/2")
  var labels: List<Text> = ["width's definition", "center's definition"]
  for rule in ["center = 50", "width = 25", "left = 10"] {
    equations.push(Equation.parse(rule))
    solution = Flat.solve(variables, equations)
    if solution.contradiction is some(reason) {
      culprits = reason.multiples.filter_map(multiple => labels.get(multiple.position))
      Console.print("Refused {rule}, which conflicts with {culprits.join(", ")}:")
      for multiple in reason.multiples {
        Console.print("  {multiple.factor} * ({multiple.equation})")
      }

      Console.print("  adds up to 0 = 1")
      _ = equations.pop()
    } else {
      labels.push(rule)
      fixed = solution.flat.fixed().map((name, value) => "{name} at {value}").join(", ")
      freedom = solution.flat.dimension() else panic("a set with no contradiction has a point")
      Console.print(
        "With {rule}, there's {fixed}, and {freedom.with_noun("degree", "degrees")} of freedom"
      )
    }
  }
}

fn main() {
  analyze_loop()
  Console.print("")
  lay_out_box()
}
