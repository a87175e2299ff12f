// A long row has to build in a second or two, one constraint at a time. The limits leave room for a
// slower machine.
import random
import subspaces { System }
import ./support/answers { confirm }
import ./support/boxes { Naming, Row, add_new }
import ./support/timing { timed }

fn time_in_order(row: Row) {
  Console.print("{row.count} boxes, with names such as {row.name("left", 5)}")
  var first = System(row.variables())
  timed(
    "  build with all of the variables first",
    3s,
    () => add_new(edit first, row.all_constraints()),
  )
  second = timed("  build, adding each box's variables", 8s, () => row.built_box_by_box())
  confirm(first == second and first.constraints().size == 2_999)
  confirm(first.flat().dimension() == 1_001 and first.flat() == row.solved())
}

// Starts at a drawn box and works outward, giving variables as the constraints come to need them.
fn time_drawn(edit rng: random.Rng) {
  row = Row { naming: Naming.all[rng.below(Naming.all.size)], count: 1_000 }
  start = rng.below(row.count)
  boxes = List.filled_by(row.count, box => box).sorted_by(box => (box - start).abs())
  var system = System([])
  timed("build outward from {row.name("left", start)}", 8s, () => {
    for box in boxes {
      var constraints = row.constraints(box)
      rng.shuffle(edit constraints)
      terms = constraints.flat_map(each => each.equation.difference.terms)
      system.add_variables(terms.map(term => term.variable))
      add_new(edit system, constraints)
    }
  })

  confirm(system.flat() == row.solved())
}

fn main() {
  var rng = random.new(1)
  for _ in 0..4 { time_drawn(edit rng) }
  for naming in Naming.all { time_in_order(Row { naming, count: 1_000 }) }
}
