// Times work by the processor, since the scripts run side by side.
import unix

// Prints how long the work took, and panics if that's over the limit.
pub fn timed<R, E>(title: Str, limit: Duration, work: fn() -> R fails E) -> R {
  start = unix.Process.read_clock(:thread)
  answer = work()
  elapsed = (unix.Process.read_clock(:thread) - start) / 1_000_000
  Console.print("{title.pad_end(64)}{elapsed} ms")
  if elapsed > limit.ms() { panic("a benchmark took too long") }
  answer
}

pub fn confirm(is_right: Bool) {
  if not is_right { panic("a benchmark gave a wrong answer") }
}
