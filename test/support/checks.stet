// What the programs in test/ share. Nothing in this folder is run as a script itself.

pub fn check(holds: Bool, what: Str) {
  if not holds { panic("expected that {what}") }
}

// The shortest of several runs, since a busy machine only ever adds time.
pub fn time_of(run: fn()) -> Duration {
  var shortest = 1h
  for _ in 0..9 {
    start = Clock.monotonic()
    run()
    shortest = min(shortest, Clock.monotonic() - start)
  }

  shortest
}
