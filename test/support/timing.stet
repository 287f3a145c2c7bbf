// Timing and waiting, for the scripts in test/ and slow/.
import tasks

// Prints how long the work took, and panics if that's over the limit.
pub fn timed<T: Owned, E>(what: Str, limit: Duration = forever, work: fn() -> T fails E) -> T {
  began = Clock.monotonic()
  result = work()
  taken = Clock.monotonic() - began
  Console.print("{what} took {taken.ms()} ms")
  if taken > limit { panic("{what} took over {limit}") }
  result
}

pub fn wait_until<E>(
  what: Str,
  limit: Duration,
  pause: Duration = 100ms,
  is_done: fn() -> Bool fails E,
) {
  deadline = Clock.monotonic() + limit
  while not is_done() {
    if Clock.monotonic() > deadline { panic("gave up waiting until {what}") }
    _ = tasks.sleep(pause)
  }
}
