// Times work by the processor, since the scripts run side by side.
import unix
import ./answers { confirm }

pub fn measured<R, E>(work: fn() -> R fails E) -> (R, Duration) {
  start = unix.Process.read_clock(:thread)
  answer = work()
  (answer, Duration.from_ms((unix.Process.read_clock(:thread) - start) / 1_000_000))
}

// Prints how long the work took, and panics if there's a limit and it took that long.
pub fn timed<R, E>(title: Str, limit: Duration?, work: fn() -> R fails E) -> R {
  (answer, elapsed) = measured(work)
  Console.print("{title.pad_end(64)}{elapsed.ms()} ms")
  if limit is some(most) and elapsed >= most { panic("a benchmark took too long") }
  answer
}

// Times work that judges its own answer.
pub fn confirm_timed<E>(title: Str, is_right: fn() -> Bool fails E, limit: Duration? = none) {
  confirm(timed(title, limit, is_right))
}
