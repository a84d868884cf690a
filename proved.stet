// The promises that take ordinary code to state, because they make calls which edit or fail, or
// because they need a known symbol type. This file is only here for its proofs, and the package's
// users can't import it. A promise that they should be able to cite goes in promises.stet.

import ./context_counts { Counts, Follower, Prediction, Pruned }
import ./envelope

// Adds a sequence to just one of two equal tries, adds more to both, and then removes it again.
// That removal is never refused, and leaves the two equal.
pub fn removal_undoes_an_earlier_add(
  edit counts: Counts<Text>,
  edit twin: Counts<Text>,
  sequence: [Text],
  later: Counts<Text>,
) -> Bool {
  require counts == twin
  claim if succeeds { result }

  counts.add(sequence)
  counts.merge(later)
  twin.merge(later)
  counts.remove(sequence) catch _ { return false }
  proof context_counts.equal_if_they_hold_the_same(counts, twin)
  counts == twin
}

// A call's own claims don't cover making its arguments fit their types, so these two pass any Int.
pub fn no_budget_panics(
  counts: Counts<Int>,
  budget: Int,
  key: fn(Int) -> Int,
) -> (Pruned<Int>, Pruned<Int>) {
  claim never panics except ["deep recursion"]

  (counts.pruned(budget), counts.pruned_by(budget, key))
}

pub fn no_limit_panics(
  next: Prediction<Int>,
  limit: Int,
  key: fn(Int) -> Int,
) -> (List<Follower<Int>>, List<Follower<Int>>) {
  claim never panics

  (next.best(limit), next.best_by(limit, key))
}

// Whatever the later minimums are, they never cost a symbol its count after the empty context.
pub fn a_first_minimum_of_one_keeps_every_symbol(
  counts: Counts<Text>,
  minimums: [Int],
  symbol: Text,
) -> Bool {
  require minimums.is_empty() or minimums[0] <= 1
  claim result

  counts.pruned_to_minimums(minimums).count([], symbol) == counts.count([], symbol)
}

// `pruning_is_faithful` needs the trie that a copy came from. This needs none, so it's about any
// copy, even one that was loaded, or pruned to minimums that fall.
pub fn no_copy_puts_a_context_above_its_ending(
  small: Pruned<Text>,
  context: [Text],
  dropped: Size,
  symbol: Text,
) -> Bool {
  require dropped <= context.size
  claim result

  small.count(context, symbol) <= small.count(context[dropped..], symbol)
}

// A trie that was saved is never refused, and loads as an equal one.
pub fn loading_undoes_saving(counts: Counts<Text>) -> Bool {
  claim if succeeds { result }

  saved = counts.to_bytes()
  loaded = Counts<Text>.from_bytes(saved) catch _ { return false }
  loaded == counts
}

pub fn equal_tries_give_identical_bytes(counts: Counts<Text>, twin: Counts<Text>) -> Bool {
  require counts == twin
  claim if succeeds { result }

  (saved, saved_twin) = (counts.to_bytes(), twin.to_bytes())
  proof context_counts.equal_tries_are_saved_alike(counts, twin, saved, saved_twin)
  saved == saved_twin
}

pub fn a_copy_with_a_changed_byte_is_damaged(small: Pruned<Text>, at: Size, byte: u8) -> Bool {
  claim if succeeds { result }

  var saved = small.to_bytes()
  if at >= saved.size or saved[at] == byte { return true }
  proof envelope.a_changed_byte_shows(saved, at, byte)
  saved[at] = byte
  _ = Pruned<Text>.from_bytes(saved) catch e { return e == :damaged }
  false
}

// This can only be proved for a known symbol type, since a type may bring its own reader.
pub fn saving_or_loading_a_copy_never_panics(
  small: Pruned<Text>,
  saved: [u8],
  max_context: Size,
) -> (List<u8>, Pruned<Text>) {
  claim never panics except ["deep recursion"]

  (small.to_bytes(), Pruned<Text>.from_bytes(saved, max_context))
}
