// Checks that pruning to minimums doesn't look at every ending of a long context. Times are
// compared with that of pruning to a budget of the same size, so the machine's speed doesn't
// matter.

import context_counts { Counts }

const depth = 5_000

// The two take about as long. A step for each ending would take hundreds of times as long.
const max_ratio = 10

// The shortest of several runs, since a busy machine only ever adds time.
fn time_of(size: Int, prune: fn() -> Int) -> Duration {
  var shortest = 1h
  for _ in 0..9 {
    start = Clock.monotonic()
    if prune() != size { panic("a copy has the wrong size") }
    shortest = min(shortest, Clock.monotonic() - start)
  }

  shortest
}

fn check(what: Str, counts: Counts<Int>, minimums: [Int], size: Size) {
  taken = time_of(size, () => counts.pruned_to_minimums(minimums).entry_count())
  budget = time_of(size, () => counts.pruned(size).entry_count())
  Console.print("{what}: {taken}, where a budget takes {budget}")
  if taken > budget * max_ratio { panic("pruning was too slow") }
}

fn main() {
  // After `size` sevens come depth - size more of them, and a single eight.
  var counts = Counts<Int>.new(depth)
  counts.add(List.filled(depth, 7) + [8])
  check("no minimums", counts, [], 2 * depth + 1)
  check("the eight goes from every context", counts, [2, 1], depth)
  check("each minimum is lower", counts, List.filled_by(depth, size => depth - size), depth)
}
