// Times work by the processor, since the scripts run side by side.
//
// The fixed limits are for an optimized build on a machine like the owner's. `stet test` gives the
// scripts a development build, which takes about twice as long, on whatever machine it has. So work
// that's over its limit only fails if it's still over once that's allowed for.
import big { Integer }
import unix
import ./answers { confirm }

// What the arithmetic in `slowdown_percent` takes where the fixed limits apply as they're written.
const usual_arithmetic_ms = 350

pub fn measured<R, E>(work: fn() -> R fails E) -> (R, Duration) {
  start = unix.Process.read_clock(:thread)
  answer = work()
  (answer, Duration.from_ms((unix.Process.read_clock(:thread) - start) / 1_000_000))
}

// Prints how long the work took, and panics if there's a fixed limit and it took that long.
pub fn timed<R, E>(title: Str, limit: Duration?, work: fn() -> R fails E) -> R {
  (answer, elapsed) = reported(title, work)
  if limit is some(most) and elapsed >= most {
    percent = slowdown_percent()
    Console.print(
      "    That's over {most}, where plain arithmetic takes {percent}% of its usual time."
    )
    confirm_under(elapsed, most * percent / 100)
  }

  answer
}

// Does the same for a limit that was measured in this run, and so needs no allowance.
pub fn timed_against<R, E>(title: Str, limit: Duration, work: fn() -> R fails E) -> R {
  (answer, elapsed) = reported(title, work)
  confirm_under(elapsed, limit)
  answer
}

// Times work that judges its own answer.
pub fn confirm_timed<E>(title: Str, is_right: fn() -> Bool fails E, limit: Duration? = none) {
  confirm(timed(title, limit, is_right))
}

fn reported<R, E>(title: Str, work: fn() -> R fails E) -> (R, Duration) {
  (answer, elapsed) = measured(work)
  Console.print("{title.pad_end(64)}{elapsed.ms()} ms")
  (answer, elapsed)
}

fn confirm_under(elapsed: Duration, limit: Duration) {
  if elapsed >= limit { panic("a benchmark took too long") }
}

// This uses none of the package's code, so that a slower package can't excuse itself.
fn slowdown_percent() -> Int {
  (a, b) = (Integer.from_int(3).pow(400), Integer.from_int(7).pow(200))
  (_, elapsed) = measured(() => {
    for n in 0..1_000_000 {
      confirm(a.add_int(n).mul(b).div_rem_floor(b)?.remainder.is_zero() == true)
    }
  })

  100 * elapsed.ms() / usual_arithmetic_ms
}
