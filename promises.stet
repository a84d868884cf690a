// The promises that an importer's own proofs can cite. Each is a public lemma for any symbol type,
// and relates calls that only read. A promise that has to make calls which edit or fail, or that
// needs a known symbol type, goes in proved.stet.

part of context_counts

// Tries that hold the same sequences have the same counts and evidence, however they came to hold
// them. So a removal undoes an add, whatever happened in between, and a merge is as good as adding.
pub proof fn history_is_forgotten<Symbol: Key + Owned + Copy>(
  a: Counts<Symbol>,
  b: Counts<Symbol>,
  context: [Symbol],
  symbol: Symbol,
) {
  require a.max_context == b.max_context
  require every sequence: List<Symbol> { a.times_held(sequence) == b.times_held(sequence) }
  claim a.count(context, symbol) == b.count(context, symbol)
  claim a.windows.going_past(context) == b.windows.going_past(context)

  permutation_of_equal_maps(a.sequences, b.sequences)
}

// Two tries are == just when they have the same max_context and hold the same sequences. So one
// that had a sequence removed is == to one that never had it.
pub proof fn equal_if_they_hold_the_same<Symbol: Key + Owned + Copy>(
  a: Counts<Symbol>,
  b: Counts<Symbol>,
) {
  claim (a == b)
    == (a.max_context == b.max_context
      and every sequence: List<Symbol> { a.times_held(sequence) == b.times_held(sequence) })

  if a.max_context == b.max_context
      and every sequence: List<Symbol> { a.times_held(sequence) == b.times_held(sequence) } {
    permutation_of_equal_maps(a.sequences, b.sequences)
    windows_are_shallow(a)
    windows_are_shallow(b)  // The next lemma needs this of both.
    trie.same_numbers_are_equal(a.windows, b.windows, 0)
  }
}

// Equal tries are saved as the same bytes, so a removed sequence leaves no trace in them.
pub proof fn equal_tries_are_saved_alike<Symbol: Key + Owned + Copy + Bytes<Anywhere>>(
  a: Counts<Symbol>,
  b: Counts<Symbol>,
  saved_a: [u8],
  saved_b: [u8],
) {
  require a == b, a.is_saved_as(saved_a), b.is_saved_as(saved_b)
  claim saved_a == saved_b

  saving.spelling_is_unique(saved_a, saved_b, a.max_context, a.sequences, b.sequences)
}

// entry_count is the size of a list that has each context and symbol with a count once, and nothing
// else.
pub proof fn each_entry_counts_once<Symbol: Key + Owned + Copy>(
  counts: Counts<Symbol>,
  context: [Symbol],
  symbol: Symbol,
) {
  spec entries = counts.windows.prefixes()
  claim counts.entry_count() == entries.size and every entry in entries { entry.symbols.size > 0 }
  claim entries.count(entry => entry.symbols == context + [symbol])
    == Int(counts.count(context, symbol) > 0)

  trie.a_prefix_for_each_node(counts.windows, counts.windows.children.size)
  trie.each_is_listed_once(counts.windows, context, symbol)
}

// The same goes for a pruned copy.
pub proof fn each_kept_entry_counts_once<Symbol: Key + Owned + Copy>(
  small: Pruned<Symbol>,
  context: [Symbol],
  symbol: Symbol,
) {
  spec entries = small.windows.prefixes()
  claim small.entry_count() == entries.size and every entry in entries { entry.symbols.size > 0 }
  claim entries.count(entry => entry.symbols == context + [symbol])
    == Int(small.count(context, symbol) > 0)

  trie.a_prefix_for_each_node(small.windows, small.windows.children.size)
  trie.each_is_listed_once(small.windows, context, symbol)
}

// A longer context never has a higher count for a symbol than its shorter ending does.
pub proof fn longer_is_never_higher<Symbol: Key + Owned + Copy>(
  counts: Counts<Symbol>,
  context: [Symbol],
  dropped: Size,
  symbol: Symbol,
) {
  require dropped <= context.size
  claim counts.count(context, symbol) <= counts.count(context[dropped..], symbol)

  meaning.ending_totals_more(counts.sequences, context, dropped, symbol)
}

// A pruned copy's counts are true or else 0, and a longer context's is never the higher there
// either.
pub proof fn pruning_is_faithful<Symbol: Key + Owned + Copy>(
  counts: Counts<Symbol>,
  small: Pruned<Symbol>,
  context: [Symbol],
  dropped: Size,
  symbol: Symbol,
) {
  require small.is_copy_of(counts), dropped <= context.size
  claim small.count(context, symbol) == counts.count(context, symbol)
    or small.count(context, symbol) == 0
  claim small.count(context, symbol) <= small.count(context[dropped..], symbol)
}

// A pruned copy's lookup uses the longest ending that has enough evidence in the whole trie and a
// follower left in the copy. It gives that evidence, and the copy's counts.
pub proof fn pruned_lookup_is_faithful<Symbol: Key + Owned + Copy>(
  counts: Counts<Symbol>,
  small: Pruned<Symbol>,
  history: [Symbol],
  min_evidence: Int,
  size: Size,
  symbol: Symbol,
) {
  require small.is_copy_of(counts), size <= min(counts.max_context, history.size)
  claim if small.lookup(history, min_evidence) is some(next) {
    next.context_size <= min(counts.max_context, history.size)
      and next.evidence() == total_evidence(counts.sequences, ending(history, next.context_size))
      and next.evidence() >= min_evidence
      and next.count(symbol) == small.count(ending(history, next.context_size), symbol)
      and any follower: Symbol { next.count(follower) > 0 }
  }

  claim if small.count(ending(history, size), symbol) > 0
      and total_evidence(counts.sequences, ending(history, size)) >= min_evidence {
    small.lookup(history, min_evidence) is some(next) and next.context_size >= size
  }

  context = history[history.size - size..]
  if small.count(ending(history, size), symbol) > 0 {
    prove small.windows.going_past(context)
      == total_evidence(counts.sequences, ending(history, size))
    prove if small.windows.going_past(context) >= min_evidence {
      prediction.is_usable(small.windows, context, min_evidence)
    }
  }
}
