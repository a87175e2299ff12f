// A wish about many variables has to take little more time and memory than solving it does.
import random
import subspaces { Equation, Flat, Rational, nearest }
import unix
import ./support/answers { confirm }
import ./support/timing { timed }

const max_memory = 200_000_000

fn unpadded_names(count: Size) -> List<Text> { List.filled_by(count, n => "x{n}") }

fn sum_is(variables: [Text], total: Int) -> Equation {
  Equation.parse("{variables.join(" + ")} = {total}")
}

fn timed_nearest(title: Str, set: Flat, wishes: [Equation]) -> Flat {
  part = timed(title, 1s, () => nearest(set, wishes))
  :ok(_, _, peak) = unix.Process.resource_usage() else panic("the peak memory can be read")
  if peak > max_memory { panic("a benchmark took too much memory") }
  part
}

fn time_sums() {
  variables = unpadded_names(10_000)
  space = Flat<Rational>.everything(variables)
  one = timed_nearest("wish for a sum of 10,000", space, [sum_is(variables, 7)])
  confirm(one == Flat.solve(variables, [sum_is(variables, 7)]).flat)

  two = timed_nearest("wish for two", space, [sum_is(variables, 7), sum_is(variables, 9)])
  confirm(two == Flat.solve(variables, [sum_is(variables, 8)]).flat)
}

// Draws a few long wishes, on a set that ties some variables together. Beside them there's a short
// wish for this many of the variables.
fn time_drawn(short_count: Size, edit rng: random.Rng) {
  variables = unpadded_names(10_000)
  ties =
    List.filled_by(rng.below(2_000), n => Equation<Rational>.parse("x{2 * n} = 2*x{2 * n + 1} + 1"))
  long = List.filled_by(
    1 + rng.below(4),
    _ => sum_is(variables.filter(_ => rng.below(4) > 0), rng.below(100)),
  )
  short = List.filled_by(short_count, n => Equation<Rational>.parse("x{n} = {rng.below(10)}"))
  set = Flat.solve(variables, ties).flat
  part = timed_nearest(
    "{long.size} long wishes and {short.size} short, with {ties.size} ties",
    set,
    long + short,
  )
  confirm(not part.is_empty() and set.contains(part))
}

fn main() {
  var rng = random.new(1)
  for short_count in [0, 0, 100, 5_000, 10_000, 10_000] { time_drawn(short_count, edit rng) }
  time_sums()
}
