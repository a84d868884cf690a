// Runs every call on a context of 10,000 symbols. Calls recurse once for each symbol of a context,
// and running out of stack is a panic that the proofs leave out.

import context_counts { Counts, Pruned }
import ./support/checks { check }

const depth = 10_000

fn main() {
  // One repeated symbol makes a trie that's as deep as the sequence, with one node at each level.
  sequence = List.filled(depth + 1, 7)
  context = sequence[..depth]
  var counts = Counts<Int>.new(depth)
  counts.add(sequence)
  check(counts.entry_count() == depth + 1, "each level has an entry")
  check(counts.count(context, 7) == 1, "the longest context was followed once")
  next = counts.lookup(sequence) else panic("no answer")
  check(next.context_size == depth, "the longest context is used")
  check(next.best(2).map(follower => follower.symbol) == [7], "it has one follower")

  small = counts.pruned(depth)
  check(small.entry_count() == depth, "the budget is filled")
  check(small.lookup(sequence)?.context_size == depth - 1, "only the deepest entry is dropped")
  check(counts.pruned_to_minimums([3, 2]) == small, "a minimum of 2 drops the same one")

  check(Counts<Int>.from_bytes(counts.to_bytes()) == counts, "the trie loads")
  check(Pruned<Int>.from_bytes(small.to_bytes()) == small, "the copy loads")

  var merged = Counts<Int>.new(depth)
  merged.merge(counts)
  check(merged == counts, "a merge into an empty trie is a copy")

  counts.remove(sequence)
  check(counts == Counts<Int>.new(depth), "nothing is left")
}
