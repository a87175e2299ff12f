// A small conflict with a large set has to cost little more than no conflict does.
import random
import subspaces { Equation, Flat, Rational }
import ./support/answers { confirm, outline }
import ./support/boxes { Naming, Row }
import ./support/timing { timed }

fn time_wrong_gap() {
  row = Row { naming: :box_first, count: 2_500 }
  set = row.solved()
  wrong = row.gap_before(1, 11)
  constrained = timed("constrain 2,500 boxes by a wrong gap", 10s, () => set.constrain([wrong]))
  confirm(outline(constrained) == "2: 1, 4: -1, 7499: 1")

  other = Flat.solve(["box0.right", "box1.left"], [wrong]).flat
  crossed = timed("intersect them with its set", 10s, () => set.intersect(other))
  confirm(outline(crossed) == "2: 1, 4: -1, 7499: -1")
}

// What a row is intersected with. Each has one wrong gap.
type Rival = gap | row | point

fn time_drawn(rival: Rival, edit rng: random.Rng) {
  // A point's contradiction isn't always small, since it may quote the width of every box.
  count = if rival == :point { 500 } else { 1_000 }
  row = Row { naming: Naming.all[rng.below(Naming.all.size)], count }
  box = 1 + rng.below(row.count - 1)
  others =
    row.all_constraints().filter(each => each.label != "gap {box}").map(each => each.equation)
  pinned = List.filled_by(row.count, each => row.name("width", each)) + [row.name("left", 0)]
  bystanders = match rival {
    :gap => List<Equation>()
    :row => others
    :point => others + pinned.map(name => Equation<Rational>.parse("{name} = {rng.below(50)}"))
  }

  set = row.solved()
  other = Flat.solve(set.variables(), bystanders + [row.gap_before(box, 11)]).flat
  timed("intersect both ways with a {rival} that's wrong at {row.name("left", box)}", 6s, () => {
    confirm(set.intersect(other).flat.is_empty() and other.intersect(set).flat.is_empty())
  })
}

fn main() {
  var rng = random.new(1)
  for rival in Rival.all {
    for _ in 0..2 { time_drawn(rival, edit rng) }
  }

  time_wrong_gap()
}
