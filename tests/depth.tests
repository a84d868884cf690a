// Makes every call on a context of 1,000 symbols. test/browser_depth.sh also runs this as
// JavaScript and as Wasm, whose stacks are far smaller than a native one.

import context_counts { Counts, Pruned }

const depth = 1_000

test "every call works at a depth of 1,000" {
  sequence = List.filled(depth + 1, 7)
  var counts = Counts<Int>.new(depth)
  counts.add(sequence)
  expect counts.lookup(sequence)?.context_size == depth
  expect counts.count(sequence[..depth], 7) == 1

  small = counts.pruned_to_minimums([2])
  expect small.entry_count() == depth
  expect counts.pruned(depth) == small and counts.pruned_by(depth, symbol => -symbol) == small
  expect Pruned<Int>.from_bytes(small.to_bytes()) == small

  counts.merge(Counts<Int>.from_bytes(counts.to_bytes()))
  for _ in 0..2 { counts.remove(sequence) }
  expect counts == Counts<Int>.new(depth)
}
