// This file is only here for its proofs, and the package's users can't import it.

import ./context_counts { Counts, Pruned }

// Adds a sequence to just one of two equal tries, adds more to both, and then removes it again.
// That removal is never refused, and leaves the two equal.
pub fn removal_undoes_an_earlier_add(
  edit counts: Counts<Text>,
  edit twin: Counts<Text>,
  sequence: [Text],
  later: Counts<Text>,
) -> Bool {
  require counts == twin
  claim if succeeds { result }

  counts.add(sequence)
  counts.merge(later)
  twin.merge(later)
  counts.remove(sequence) catch _ { return false }
  proof context_counts.equal_if_they_hold_the_same(counts, twin)
  counts == twin
}

pub fn loading_undoes_saving(counts: Counts<Text>, small: Pruned<Text>) -> Bool {
  Counts<Text>.from_bytes(counts.to_bytes()) == counts
    and Pruned<Text>.from_bytes(small.to_bytes()) == small
}
