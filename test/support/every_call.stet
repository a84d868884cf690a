// Makes every call on one long context. Calls recurse once for each symbol of a context, and
// running out of stack is a panic that the proofs leave out.

import context_counts { Counts, Follower, Pruned }
import ./checks { check }

pub fn make_every_call(depth: Size) {
  // One repeated symbol makes a trie that's as deep as the sequence, with one node at each level.
  sequence = List.filled(depth + 1, 7)
  context = sequence[..depth]
  var counts = Counts<Int>.new(depth)
  counts.add(sequence)
  check(counts.times_held(sequence) == 1, "the sequence is held")
  check(counts.held_sequences() == Map.of_pairs([(sequence, 1)]), "it's listed")
  check(counts.symbol_count() == depth + 1, "each symbol is counted")
  check(counts.entry_count() == depth + 1, "each level has an entry")
  check(counts.count(context, 7) == 1, "the longest context was followed once")

  next = counts.lookup(sequence) else panic("no answer")
  check(next.context_size == depth, "the longest context is used")
  check(next.evidence() == 1 and next.count(7) == 1, "its evidence is one seven")
  check(next.followers() == Map.of_pairs([(7, 1)]), "it has one follower")
  check(next.best(2) == [Follower { symbol: 7, count: 1 }], "that's the best")
  check(next.best_by(2, symbol => ~symbol) == next.best(2), "a key gives the same")

  small = counts.pruned(depth)
  check(small.entry_count() == depth, "the budget is filled")
  check(small.lookup(sequence)?.context_size == depth - 1, "only the deepest entry is dropped")
  check(small.count(context[1..], 7) == 2, "the next deepest keeps its count")
  check(counts.pruned_by(depth, symbol => ~symbol) == small, "a key drops the same one")
  check(counts.pruned_to_minimums([2]) == small, "so does a minimum of 2")
  check(counts.pruned_to_minimums([3, 2]) == small, "so do minimums that fall to 2")

  loaded = Counts<Int>.from_bytes(counts.to_bytes())
  check(loaded == counts, "the trie loads")
  check(Pruned<Int>.from_bytes(small.to_bytes()) == small, "the copy loads")

  var merged = Counts<Int>.new(depth)
  merged.merge(counts)
  check(merged == counts, "a merge into an empty trie is a copy")

  counts.merge(loaded)
  for _ in 0..2 { counts.remove(sequence) }
  check(counts == Counts<Int>.new(depth), "nothing is left")
}
