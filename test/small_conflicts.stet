// A small conflict with a large set has to cost little more than no conflict does.
import subspaces { Flat, Solution }
import ./support/boxes { Row }
import ./support/timing { confirm, timed }

// Returns a contradiction's positions and factors.
fn outline(solution: Solution) -> Text {
  reason = solution.contradiction else return "none"
  reason.multiples.map(each => "{each.position}: {each.factor}").join(", ")
}

fn time_wrong_gap() {
  row = Row { naming: :box_first, count: 2_500 }
  set = row.solved()
  wrong = row.gap_before(1, 11)
  constrained = timed("constrain 2,500 boxes by a wrong gap", 10s, () => set.constrain([wrong]))
  confirm(outline(constrained) == "2: 1, 4: -1, 7499: 1")

  other = Flat.solve(["box0.right", "box1.left"], [wrong]).flat
  crossed = timed("intersect them with its set", 10s, () => set.intersect(other))
  confirm(outline(crossed) == "2: 1, 4: -1, 7499: -1")
}

fn main() { time_wrong_gap() }
