// The public calls on a pruned copy. Those that make one are in context_counts.stet.

part of context_counts

// A read-only copy of some of a trie's entries. It doesn't hold the sequences, and later changes
// to the trie don't reach it.
pub type Pruned<Symbol: Key + Owned + Copy> {
  pub readonly max_context: Size,
  windows: Node<Symbol>,
}
  claim endings_have_more(@windows)
  claim @windows.stops_after(@max_context)

Pruned is Equal

// The trie's count when the copy was made, or 0 if that entry was dropped.
pub fn Pruned.count(self, context: [Symbol], symbol: Symbol) -> Int {
  claim never panics except ["deep recursion"]
  claim terminates

  @windows.count_after(context, symbol)
}

// Like Counts.lookup, but it also falls back from an ending whose followers were all dropped. The
// evidence still includes dropped followers, so pruning doesn't make the others look likelier.
pub fn Pruned.lookup(self, history: [Symbol], min_evidence: Int = 1) -> Prediction<Symbol>? {
  claim never panics except ["deep recursion"]
  claim terminates
  claim prediction.is_right(result, @windows, @max_context, history, min_evidence)

  prediction.lookup(@windows, @max_context, history, min_evidence)
}

// The number of entries that were kept. It visits them all.
pub fn Pruned.entry_count(self) -> Int {
  claim never panics except ["deep recursion", Node.descendant_count]
  claim terminates
  claim result == @windows.nodes_below()

  @windows.descendant_count()
}

// Returns bytes that `Pruned.from_bytes` loads. Equal copies give identical ones, which have no
// symbols but those of the entries that were kept.
pub fn Pruned.to_bytes<Symbol: Key + Owned + Copy + Bytes<Anywhere>>(self) -> List<u8>
    fails UnwritableSymbol {
  claim never panics except ["deep recursion"]
  claim terminates
  claim if succeeds { envelope.is_intact(result) }

  saving.pruned_bytes(@max_context, @windows)
}

// Loads a copy that was saved with a context length of at most max_context, and keeps that length.
pub fn Pruned.from_bytes<Symbol: Key + Owned + Copy + Bytes<Anywhere>>(
  saved: [u8],
  max_context: Size = Size.largest(),
) -> Pruned<Symbol> fails LoadError {
  claim never panics except ["deep recursion"]
  claim terminates
  claim if not envelope.is_intact(saved) { fails :damaged }
  claim if succeeds { result.max_context <= max_context }

  (saved_context, body) = saving.read<Symbol>(saved, max_context)
  :pruned(windows) = take body else fail :wrong_kind
  proof endings.endings_have_more_once_checked(windows)
  Pruned { max_context: saved_context, windows }
}
