// Two programs that use the package: an analyzer that finds a loop's invariants, and a drawing tool
// that keeps a box's constraints and drags it.
import subspaces { Equation, Expression, Flat, LinearMap, Rational, System, nearest, nearest_to }

// Finds every linear relation that holds at the top of this loop, by Karr's algorithm.
//
//     i = 0; offset = 8; left = size
//     while … { i += 1; offset += 4; left -= 1 }
fn analyze_loop() {
  variables: List<Text> = ["i", "left", "offset", "size"]
  var state = Flat.solve(variables, Equation.parse_list("i = 0, offset = 8, left = size")).flat
  body = LinearMap.assignment(variables, [
    ("i", Expression.parse("i + 1")),
    ("offset", Expression.parse("offset + 4")),
    ("left", Expression.parse("left - 1")),
  ])

  Console.print("Before the loop: {state}")

  // This ends, since each pass that changes the state adds a dimension.
  loop {
    wider = state.span(state.image(body))
    if wider == state { break }
    state = wider
  }

  Console.print("On every pass:   {state}")
  at_exit = state.constrain([Equation.parse("left = 0")]).flat
  Console.print("Once left is 0:  {at_exit.project(["offset", "size"])}")
}

fn add_constraint(edit drawing: System, label: Str, equation: Str) {
  match drawing.add(label, Equation.parse(equation)) {
    :new => Console.print("Added {label}: {drawing.flat()}")
    :redundant(reason) => Console.print("Kept {label}, which already held: {reason}")
    :refused(reason) => {
      Console.print("Refused {label}:")
      for multiple in reason.multiples {
        Console.print("  {multiple.factor} * ({multiple.equation}), from {multiple.label}")
      }

      Console.print("  adds up to {reason.conclusion}")
    }
  }
}

fn change_constraint(edit drawing: System, label: Str, equation: Str) {
  match drawing.change(label, Equation.parse(equation)) {
    :changed => Console.print("Changed {label}: {drawing.flat()}")
    :refused(reason) => Console.print("Refused to change {label}: {reason}")
  }
}

// Places a box across a page, one constraint at a time, and resizes it. Then it frees the box, and
// drags an edge.
fn draw_box() {
  var drawing = System<Rational>(["center", "left", "right", "width"])
  add_constraint(edit drawing, "edges", "width = right - left")
  add_constraint(edit drawing, "middle", "center = left/2 + right/2")
  add_constraint(edit drawing, "centered", "center = 50")
  add_constraint(edit drawing, "symmetric", "left + right = 100")
  add_constraint(edit drawing, "size", "width = 20")
  change_constraint(edit drawing, "size", "width = 25")
  add_constraint(edit drawing, "margin", "left = 10")
  old_point = drawing.flat().point() else panic("a system's set is never empty")

  for label in ["centered", "symmetric", "size"] {
    drawing.remove(label)
    freedom = drawing.flat().dimension() else panic("a system's set is never empty")
    Console.print(
      "Removed {label}, which leaves {freedom.with_noun("degree", "degrees")} of freedom"
    )
  }

  // The pointer outranks the old point, since it's asked first.
  following = nearest(drawing.flat(), [Equation.parse("left = 30")])
  Console.print("Dragged left to 30: {nearest_to(following, old_point)}")
}

fn main() {
  analyze_loop()
  Console.print("")
  draw_box()
}
