// How the scripts check their answers and their times.

import dither { Fraction }

pub data Wrong { what: Text }
pub data Missed { error: Fraction }
pub data TooSlow { what: Text, time: Duration, limit: Duration }

pub fn verify(what: Str, is_right: Bool) {
  if not is_right { fail Wrong { what } }
}

// Fails unless an error is less than `limit` away from 0.
pub fn verify_error(error: Fraction, limit: Fraction) {
  if error.abs().compare(limit) >= 0 { fail Missed { error } }
}

// Returns the work's answer, and prints how long it took. It fails if that's more than `limit`.
pub fn timed<T, E>(what: Str, work: fn() -> T fails E, limit: Duration? = none) -> T
    fails E | TooSlow {
  start = Clock.monotonic()
  answer = work()
  time = Clock.monotonic() - start
  Console.print("  {what}: {time}")
  if limit is some(longest) and time > longest { fail TooSlow { what, time, limit: longest } }
  answer
}

// Returns the first of three tries' times that keeps to the limit, which leaves out the pauses of a
// busy machine.
pub fn time_within<E>(what: Str, limit: Duration, work: fn() fails E) -> Duration
    fails E | TooSlow {
  var time = 0s
  for _ in 0..3 {
    start = Clock.monotonic()
    work()
    time = Clock.monotonic() - start
    if time <= limit { return time }
    Console.print("{what} took {time}")
  }

  fail TooSlow { what, time, limit }
}
