// Times a row of boxes with free widths and fixed gaps, and panics at a wrong or a slow answer.
// Elimination follows the order of the names, so the row is tried with several ways of naming.
import random
import subspaces {
  Constraint, Coordinates, Equation, Expression, Field, Flat, Rational, System, nearest, nearest_to,
}

const box_count = 200

type Naming = box_first | part_first | padded | backward | scattered

fn Naming.of(self, part: Str, box: Int) -> Text {
  match self {
    :box_first => "box{box}.{part}"
    :part_first => "{part}{box}"
    :padded => "{part}{box.zero_pad(4)}"
    :backward => "box{(box_count - box).zero_pad(4)}.{part}"
    :scattered => "{part}{box * 77 % box_count}"
  }
}

fn parts(naming: Naming, box: Int) -> List<Text> {
  ["center", "left", "right", "width"].map(part => naming.of(part, box))
}

fn constraints(naming: Naming, box: Int) -> List<Constraint> {
  [center, left, right, width] = parts(naming, box) else panic("a box has four variables")
  var rules: List<(Text, Text)> = [
    ("width {box}", "{width} = {right} - {left}"),
    ("center {box}", "{center} = {left}/2 + {right}/2"),
  ]

  if box > 0 {
    rules.push(("gap {box}", "{left} = {naming.of("right", box - 1)} + 10"))
  }

  rules.map(((label, text)) => Constraint { label, equation: Equation.parse(text) })
}

fn timed<E>(title: Str, is_right: fn() -> Bool fails E) {
  start = Clock.monotonic()
  if not is_right() { panic("a benchmark gave a wrong answer") }
  elapsed = Clock.monotonic() - start
  Console.print("{title.pad_end(44)}{elapsed.ms()} ms")
  if elapsed >= 1s { panic("a row of boxes has to take under a second") }
}

fn are_new(edit system: System, added: [Constraint]) -> Bool {
  added.all(constraint => system.add(constraint.label, constraint.equation) is :new)
}

fn time_building(naming: Naming) -> System {
  var system = System([])
  timed("  build, adding each box's variables", () => {
    for box in 0..box_count {
      system.add_variables(parts(naming, box))
      if not are_new(edit system, constraints(naming, box)) { return false }
    }

    system.flat().dimension() == box_count + 1
  })

  var shuffled = copy system.constraints(), rng = random.new(1)
  rng.shuffle(edit shuffled)
  for (order, added) in [("in order", system.constraints()), ("shuffled", shuffled[..])] {
    timed("  build {order}", () => {
      var other = System(system.variables())
      are_new(edit other, added) and other.flat() == system.flat()
    })
  }

  system
}

// Returns a point at which the boxes have uneven widths.
fn first_point(naming: Naming) -> Coordinates {
  var point = Coordinates<Rational>(), edge = 0
  for box in 0..box_count {
    width = 20 + box * box % 31
    point[naming.of("left", box)] = Rational(edge)
    point[naming.of("center", box)] = Rational(2 * edge + width, 2)
    point[naming.of("right", box)] = Rational(edge + width)
    point[naming.of("width", box)] = Rational(width)
    edge += width + 10
  }

  point
}

// Each drag starts where the last one ended, so its fractions are longer.
fn time_dragging(naming: Naming, row: Flat, title: Str) {
  var point = first_point(naming)
  for (part, box) in [("left", 0), ("center", box_count / 2), ("width", 7)] {
    name = naming.of(part, box)
    pointer = (point[name].to_float()?.to_int() else panic("the row is on the page")) + 6
    timed("  drag a {part}{title}", () => {
      following = nearest(row, [Equation.parse("{name} = {pointer}")])
      moved = nearest_to(following, point)
      point = moved.point() else return false
      moved.dimension() == 0 and point[name] == Rational(pointer)
    })
  }
}

fn gap_before(naming: Naming, box: Int, size: Int) -> Equation {
  Equation.parse("{naming.of("left", box)} = {naming.of("right", box - 1)} + {size}")
}

fn time_changing(naming: Naming, system: System) {
  for box in [1, box_count / 2, box_count - 1] {
    var changed = copy system
    wider = gap_before(naming, box, 25)
    timed("  change gap {box}", () => {
      changed.change("gap {box}", wider) is :changed and changed.flat().implies(wider)
    })

    timed("  change it back", () => {
      changed.change("gap {box}", gap_before(naming, box, 10)) is :changed and changed == system
    })
  }
}

fn time_editing(naming: Naming, take system: System) {
  first = naming.of("left", 0)
  last = naming.of("right", box_count - 1)
  widths = List.filled_by(box_count, box => naming.of("width", box)).join(" + ")
  length = Equation.parse("{last} - {first} = {widths} + {10 * (box_count - 1)}")
  timed("  add a redundant constraint", () => {
    system.add("length", length) is :redundant(reason)
      and reason.multiples.size == 2 * box_count - 1
  })

  timed("  list the redundant labels", () => system.redundant() == ["length"])
  timed("  refuse to change a gap", () => {
    system.change("gap 1", gap_before(naming, 1, 25)) is :refused(reason)
      and reason.multiples.size == 2 * box_count
  })

  timed("  remove a gap", () => {
    system.remove("gap 1")
    system.flat().dimension() == box_count + 1
  })
}

fn main() {
  for naming in Naming.all {
    Console.print("{box_count} boxes, with names such as {naming.of("left", 1)}")
    system = time_building(naming)
    time_dragging(naming, system.flat(), "")
    ends =
      Equation.parse_list("{naming.of("left", 1)} = 30, {naming.of("right", box_count - 1)} = 9000")
    time_dragging(naming, system.flat().constrain(ends).flat, ", between two pins")
    time_changing(naming, system)
    time_editing(naming, system)
  }
}
