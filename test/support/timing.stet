// Times work by the processor, since the scripts run side by side.
import unix

pub fn measured<R, E>(work: fn() -> R fails E) -> (R, Duration) {
  start = unix.Process.read_clock(:thread)
  answer = work()
  (answer, Duration.from_ms((unix.Process.read_clock(:thread) - start) / 1_000_000))
}

// Prints how long the work took, and panics if that's over the limit.
pub fn timed<R, E>(title: Str, limit: Duration, work: fn() -> R fails E) -> R {
  (answer, elapsed) = measured(work)
  Console.print("{title.pad_end(64)}{elapsed.ms()} ms")
  if elapsed > limit { panic("a benchmark took too long") }
  answer
}

pub fn confirm(is_right: Bool) {
  if not is_right { panic("a benchmark gave a wrong answer") }
}
