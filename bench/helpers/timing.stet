// Times the benchmarks' work.

// Runs `work`, and adds the time that it took to `total`.
pub fn timed<T: Owned, E>(edit total: Duration, work: fn() -> T fails E) -> T fails E {
  start = Clock.monotonic()
  outcome = work()
  total += Clock.monotonic() - start
  outcome
}

// Runs `work`, and prints the time that it took.
pub fn print_time_of<T: Owned, E>(name: Str, work: fn() -> T fails E) -> T fails E {
  var time = 0s
  outcome = timed(edit time, work)
  Console.print("{name}: {time.ms()} ms")
  outcome
}
