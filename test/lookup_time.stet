// Checks that falling back from a long context doesn't cost a walk down the trie for each ending.
// Times are compared with that of one walk, so the machine's speed doesn't matter.

import context_counts { Counts }
import ./support/checks { check, time_of }

const depth = 10_000

// A lookup needs about log2(depth) walks. One for each ending would take thousands of times as
// long.
const max_walks = 200

// Panics unless a lookup falls back to the given size, and does so quickly.
fn check_fallback(what: Str, size: Int, walk: Duration, lookup: fn() -> Int?) {
  taken = time_of(() => check(lookup() == size, "a lookup uses the right ending"))

  Console.print("{what}, down to {size}: {taken}, where a walk takes {walk}")
  check(taken <= walk * max_walks, "a lookup takes few walks")
}

fn main() {
  // A context of `size` sevens has been followed depth + 1 - size times.
  sequence = List.filled(depth + 1, 7)
  var counts = Counts<Int>.new(depth)
  counts.add(sequence)
  walk = time_of(() => check(counts.count(sequence[..depth], 7) == 1, "the walk gets to the end"))

  // Each reason for falling back, to an ending that's empty, short, middling or nearly whole.
  for size in [0, 1, depth / 3, depth / 2, depth - 1_000, depth - 1] {
    history = List.filled_by(depth + 1 + size, at => if at == depth { 8 } else { 7 })
    check_fallback("an unseen symbol", size, walk, () => counts.lookup(history)?.context_size)

    evidence = depth + 1 - size
    check_fallback(
      "thin evidence",
      size,
      walk,
      () => counts.lookup(sequence, evidence)?.context_size,
    )

    small = counts.pruned(size + 1)
    check_fallback("dropped followers", size, walk, () => small.lookup(sequence)?.context_size)
  }
}
