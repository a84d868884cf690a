// Checks that falling back from a long context doesn't cost a walk down the trie for each ending.
// Times are compared with that of one walk, so the machine's speed doesn't matter.

import context_counts { Counts }

const depth = 10_000

// A lookup needs about log2(depth) walks. One for each ending would take thousands of times as
// long.
const max_walks = 200

// The shortest of several runs, since a busy machine only ever adds time.
fn time_of(run: fn()) -> Duration {
  var shortest = 1h
  for _ in 0..9 {
    start = Clock.monotonic()
    run()
    shortest = min(shortest, Clock.monotonic() - start)
  }

  shortest
}

// Panics unless a lookup falls back to the given size, and does so quickly.
fn check(what: Str, size: Int, walk: Duration, lookup: fn() -> Int?) {
  taken = time_of(() => {
    if lookup() != size { panic("a lookup used the wrong ending") }
  })

  Console.print("{what}, down to {size}: {taken}, where a walk takes {walk}")
  if taken > walk * max_walks { panic("a lookup was too slow") }
}

fn main() {
  // A context of `size` sevens has been followed depth + 1 - size times.
  sequence = List.filled(depth + 1, 7)
  var counts = Counts<Int>.new(depth)
  counts.add(sequence)
  walk = time_of(() => {
    if counts.count(sequence[..depth], 7) != 1 { panic("the walk didn't get to the end") }
  })

  // Each reason for falling back, to an ending that's empty, short, middling or nearly whole.
  for size in [0, 1, depth / 3, depth / 2, depth - 1_000, depth - 1] {
    history = List.filled_by(depth + 1 + size, at => if at == depth { 8 } else { 7 })
    check("an unseen symbol", size, walk, () => counts.lookup(history)?.context_size)

    evidence = depth + 1 - size
    check("thin evidence", size, walk, () => counts.lookup(sequence, evidence)?.context_size)

    small = counts.pruned(size + 1)
    check("dropped followers", size, walk, () => small.lookup(sequence)?.context_size)
  }
}
