// Times a row of boxes with free widths and fixed gaps, and panics at a wrong or a slow answer.
import random
import subspaces {
  Coordinates, Equation, Expression, Field, Flat, Rational, System, nearest, nearest_to,
}
import ./support/answers { confirm }
import ./support/boxes { Naming, Row, add_new }
import ./support/timing { confirm_timed, timed }

const box_count = 200
const limit = 1s

fn time_building(row: Row) -> System {
  system = timed("  build, adding each box's variables", limit, () => row.built_box_by_box())
  confirm(system.flat().dimension() == box_count + 1)

  var shuffled = copy system.constraints(), rng = random.new(1)
  rng.shuffle(edit shuffled)
  for (order, added) in [("in order", system.constraints()), ("shuffled", shuffled[..])] {
    confirm_timed("  build {order}", () => {
      var other = System(system.variables())
      add_new(edit other, added)
      other.flat() == system.flat()
    }, limit)
  }

  system
}

// Returns a point at which the boxes have uneven widths.
fn first_point(row: Row) -> Coordinates {
  var point = Coordinates<Rational>(), edge = 0
  for box in 0..box_count {
    width = 20 + box * box % 31
    point[row.name("left", box)] = Rational(edge)
    point[row.name("center", box)] = Rational(2 * edge + width, 2)
    point[row.name("right", box)] = Rational(edge + width)
    point[row.name("width", box)] = Rational(width)
    edge += width + 10
  }

  point
}

// Each drag starts where the last one ended, so its fractions are longer.
fn time_dragging(row: Row, set: Flat, title: Str) {
  var point = first_point(row)
  for (part, box) in [("left", 0), ("center", box_count / 2), ("width", 7)] {
    name = row.name(part, box)
    pointer = (point[name].to_float()?.to_int() else panic("the row is on the page")) + 6
    confirm_timed("  drag a {part}{title}", () => {
      following = nearest(set, [Equation.parse("{name} = {pointer}")])
      moved = nearest_to(following, point)
      point = moved.point() else return false
      moved.dimension() == 0 and point[name] == Rational(pointer)
    }, limit)
  }
}

fn time_changing(row: Row, system: System) {
  for box in [1, box_count / 2, box_count - 1] {
    var changed = copy system
    wider = row.gap_before(box, 25)
    confirm_timed("  change gap {box}", () => {
      changed.change("gap {box}", wider) is :changed and changed.flat().implies(wider)
    }, limit)

    confirm_timed("  change it back", () => {
      changed.change("gap {box}", row.gap_before(box, 10)) is :changed and changed == system
    }, limit)
  }
}

fn time_editing(row: Row, take system: System) {
  first = row.name("left", 0)
  last = row.name("right", box_count - 1)
  widths = List.filled_by(box_count, box => row.name("width", box)).join(" + ")
  length = Equation.parse("{last} - {first} = {widths} + {10 * (box_count - 1)}")
  confirm_timed("  add a redundant constraint", () => {
    system.add("length", length) is :redundant(reason)
      and reason.multiples.size == 2 * box_count - 1
  }, limit)

  confirm_timed("  list the redundant labels", () => system.redundant() == ["length"], limit)
  confirm_timed("  refuse to change a gap", () => {
    system.change("gap 1", row.gap_before(1, 25)) is :refused(reason)
      and reason.multiples.size == 2 * box_count
  }, limit)

  confirm_timed("  remove a gap", () => {
    system.remove("gap 1")
    system.flat().dimension() == box_count + 1
  }, limit)
}

fn main() {
  for naming in Naming.all {
    row = Row { naming, count: box_count }
    Console.print("{box_count} boxes, with names such as {row.name("left", 1)}")
    system = time_building(row)
    time_dragging(row, system.flat(), "")
    ends =
      Equation.parse_list("{row.name("left", 1)} = 30, {row.name("right", box_count - 1)} = 9000")
    time_dragging(row, system.flat().constrain(ends).flat, ", between two pins")
    time_changing(row, system)
    time_editing(row, system)
  }
}
