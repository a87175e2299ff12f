// Checks the answers that the scripts get.
import subspaces { Solution }

pub fn confirm(is_right: Bool) {
  if not is_right { panic("a benchmark gave a wrong answer") }
}

// Returns a contradiction's positions and factors.
pub fn outline(solution: Solution) -> Text {
  reason = solution.contradiction else return "none"
  reason.multiples.map(each => "{each.position}: {each.factor}").join(", ")
}
