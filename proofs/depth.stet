// Why a trie has a greatest depth, which is how the proofs know that a walk down it ends.

part of context_counts

// No prefix in a trie is longer than the sequence that it came from.
proof fn windows_are_shallow<Symbol: Key + Owned + Copy>(counts: Counts<Symbol>) {
  claim counts.windows.is_shallow(0)

  prove every context: List<Symbol> {
    if context.size == max_list_size { total_evidence(counts.sequences, context) == 0 }
  } by {
    prove every entry in counts.sequences.entry_list() {
      meaning.times_continued(entry.key, context, entry.key.size) == 0
    }
  }

  trie.ends_in_time(counts.windows, 0)
}
