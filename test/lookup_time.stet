// Checks that falling back from a long context doesn't cost a walk down the trie for each ending.
// Times are compared with that of one walk, so the machine's speed doesn't matter.

import context_counts { Counts }

const depth = 10_000

// A lookup needs about log2(depth) walks. One for each ending would take thousands of times as
// long.
const max_walks = 200

// The shortest of several runs, since a busy machine only ever adds time.
fn time_of(run: fn()) -> Duration {
  var shortest = 1h
  for _ in 0..9 {
    start = Clock.monotonic()
    run()
    shortest = min(shortest, Clock.monotonic() - start)
  }

  shortest
}

fn check(holds: Bool, what: Str) {
  if not holds { panic("expected that {what}") }
}

fn main() {
  sequence = List.filled(depth + 1, 7)
  var counts = Counts<Int>.new(depth)
  counts.add(sequence)
  walk = time_of(() => check(counts.count(sequence[..depth], 7) == 1, "the walk gets to the end"))

  history = sequence + [8]
  taken = time_of(() => check(counts.lookup(history)?.context_size == 0, "it falls back"))
  check(taken <= walk * max_walks, "a lookup is quick, but it took {taken} and a walk {walk}")
}
