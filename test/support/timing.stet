// How the scripts time a change.

// Prints how long the work took, and fails the script if that reaches the limit.
pub fn finish_within<E>(limit: Duration, name: Str, work: fn() fails E) fails E {
  start = Clock.monotonic()
  work()
  elapsed = Clock.monotonic() - start
  Console.print("{name} took {elapsed}, and has to take less than {limit}")
  if elapsed >= limit { panic("the change took too long") }
}
