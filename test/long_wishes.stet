// A wish about many variables has to take little more time and memory than solving it does.
import subspaces { Equation, Flat, Rational, nearest }
import unix
import ./support/timing { confirm, timed }

const max_memory = 200_000_000

fn names(count: Size) -> List<Text> { List.filled_by(count, n => "x{n}") }

fn sum_is(variables: [Text], total: Int) -> Equation {
  Equation.parse("{variables.join(" + ")} = {total}")
}

fn timed_nearest(title: Str, set: Flat, wishes: [Equation]) -> Flat {
  part = timed(title, 1s, () => nearest(set, wishes))
  :ok(_, _, peak) = unix.Process.resource_usage() else panic("the peak memory can be read")
  if peak > max_memory { panic("a benchmark took too much memory") }
  part
}

fn time_sums() {
  variables = names(10_000)
  space = Flat<Rational>.everything(variables)
  one = timed_nearest("wish for a sum of 10,000", space, [sum_is(variables, 7)])
  confirm(one == Flat.solve(variables, [sum_is(variables, 7)]).flat)

  two = timed_nearest("wish for two", space, [sum_is(variables, 7), sum_is(variables, 9)])
  confirm(two == Flat.solve(variables, [sum_is(variables, 8)]).flat)
}

fn main() { time_sums() }
