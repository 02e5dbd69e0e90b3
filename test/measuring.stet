// What the Stet scripts here share. It has no `main`, so it isn't run as one.

pub fn confirm(fact: Bool, what: Str) {
  if not fact { panic("expected that {what}") }
}

// Prints how long the work took, and returns its result and that time.
pub fn timed<Result, E>(label: Str, work: fn() -> Result fails E) -> (Result, Duration) fails E {
  start = Clock.monotonic()
  result = work()
  took = Clock.monotonic() - start
  Console.print("{label}: {took.ms()} ms")
  (result, took)
}
